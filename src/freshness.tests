// A model of the rule for fresh lines, which is written from the ticket. It keeps its own count of
// what a car has heard, from the words that were printed.
import ./aside { Occasion }
import ./ear
import ./feature { Feature }
import ./songbook { Line }

pub data Hearing {
  times: Map<Text, Int> = Map(),          // on all of the car's visits
  recent: Map<Text, List<Text>> = Map(),  // each sound's last three words on this one, latest first
}

// The car's next visit, on which the only recent word is one that it left hanging.
pub fn Hearing.on_return(self, hanging_line: Text?) -> Hearing {
  var next = Hearing { times: @times }
  if hanging_line is some(line) { next.note_end(line) }
  next
}

fn Hearing.note_end(edit self, line: Str) {
  word = ear.quoted_end(line)
  edit words = @recent.get_or_insert(ear.sound(line), [])
  words = [copy word] + words.filter(other => other != word).first_items(2)
}

fn Hearing.times_heard(self, words: Str) -> Int { @times.get(words) else 0 }

// The better of two lines that fit has the lower rank.
fn Hearing.rank(self, line: Line) -> (Int, Int) {
  place = @recent.get(line.rhyme.name)?.find(ear.quoted_end(line.words))
  (place.map(at => 3 - at) else 0, @times_heard(line.pattern else line.words))
}

const by_words: Map<Text, Line> = Map.of(songbook.lines, line => (copy line.words, copy line))

// An aside's opening, or nothing for a whole line, and the songbook's line that follows it.
fn halves(sung: Str) -> (Text, Line) {
  for at in 0..sung.size {
    if by_words.get(sung[at..]) is some(line) { return (sung[..at].trim(), line) }
  }

  panic("the songbook lacks the end of: {sung}")
}

const answers: List<List<Text>> = Occasion.all.map(occasion => occasion.aside().openings)

// Fails the test if another line, or another half of one, would have been a better choice.
pub fn Hearing.expect_freshest(edit self, sung: Str, features: [Feature]) {
  (opening, line) = halves(sung)
  rank = @rank(line)
  for other in songbook.lines {
    if other.topic != line.topic or other.rhyme != line.rhyme { continue }
    if other.praises is some(praised) and not features.has(praised) { continue }
    expect (sung, other.words, rank <= @rank(other)) == (sung, other.words, true)
  }

  for other in answers.first_where(openings => openings.has(opening)) else [] {
    expect (sung, other, @times_heard(opening) <= @times_heard(other)) == (sung, other, true)
  }

  @times.increment(opening)
  @times.increment(line.pattern else line.words)
  @note_end(sung)
}
