// Chooses rhymes and lines from the songbook, and repeats itself as little as it can.
import random
import ./aside { Aside }
import ./feature { Feature }
import ./scheme { Rhyme }
import ./songbook { Line, LooseEnd, Topic }
import ./visit { Visit }

// A rhyme is heard three times in a chain, and a fourth in some endings.
const last_words_kept = 3

// How many other rhymes are heard before one may come back.
const rhymes_rested = 4

pub type Muse {
  rng: random.Rng,
  times_sung: Map<Text, Int> = Map(),  // to this car, by a line's identity or an aside's opening
  times_praised: Map<Feature?, Int> = Map(),
  last_words: Map<Rhyme, List<Text>> = Map(),  // the latest is last
  heard: List<Rhyme> = [],                     // each rhyme once, and the latest is last
  pub readonly owed: Rhyme? = none,            // left unanswered on an earlier visit
  is_regular: Bool,                            // the car arrived with kept songs
}

// It counts the lines of the car's kept songs as it does those that it goes on to sing.
pub fn Muse.new(seed: u64, history: [Visit] = []) -> Muse {
  is_regular = history.any(earlier => not earlier.songs.is_empty())
  Muse { rng: random.new(seed), times_sung: count_lines(history), is_regular }
}

fn count_lines(history: [Visit]) -> Map<Text, Int> {
  var counts = Map<Text, Int>()
  for earlier in history {
    for song in earlier.songs {
      for words in song.lines {
        for part in songbook.parts_of(words) { counts.increment(part) }
      }
    }
  }

  counts
}

// Has the next song begin by answering this.
pub fn Muse.take_up(edit self, loose_end: LooseEnd) {
  @owed = loose_end.rhyme
  @last_words[loose_end.rhyme] = [loose_end.word]
}

// The word that has most recently carried this rhyme.
pub fn Muse.last_word(self, rhyme: Rhyme) -> Text? { @last_words.get(rhyme)?.last() }

// Picks a rhyme that hasn't been heard, or not lately. The topics are those of the lines that will
// take it.
pub fn Muse.open_rhyme(edit self, soon_praised: [Feature], topics: [Topic]) -> Rhyme {
  claim if old @owed is some(rhyme) { result == rhyme }

  if @owed.take() is some(rhyme) { return rhyme }

  resting = @heard.last_items(rhymes_rested)
  var choices = Rhyme.all.filter(rhyme => not resting.has(rhyme))
  @rng.shuffle(edit choices)

  // A regular would run out of fresh lines without the longer look ahead. That would do for any
  // car, but it picks other rhymes, and a seed has to give a car with no kept songs the song that
  // it always has. So the older way stays for those.
  if @is_regular {
    @roomiest(choices, topics, soon_praised)
  } else {
    @freshest(choices, soon_praised)
  }
}

// It prefers a rhyme that this visit hasn't heard, then one with an unsung line that was written
// for one of these features, and then the one that was heard longest ago.
fn Muse.freshest(self, choices: [Rhyme], features: [Feature]) -> Rhyme {
  unsung = songbook.lines.filter(
    line => line.is_tailored() and line.suits(features) and @times_used(line) == 0
  )
  choices.min_by(rhyme => {
    has_unsung = unsung.any(line => line.rhyme == rhyme)
    (@heard.has(rhyme), not has_unsung, @heard.find(rhyme) else 0)
  }) else panic("most rhymes are free")
}

// Of the rhymes that would bring the fewest repeats, it's one that would praise the most features
// that this visit hasn't yet.
fn Muse.roomiest(self, choices: [Rhyme], topics: [Topic], features: [Feature]) -> Rhyme {
  usable = songbook.lines.filter(line => line.suits(features) and topics.has(line.topic))
  choices.min_by(rhyme => {
    lines = @rehearse(topics, usable.filter(line => line.rhyme == rhyme))
    repeats = lines.count(line => @times_used(line) > 0)
    newly_praised = features.count(
      feature => not @times_praised.has(feature) and lines.any(line => line.praises == feature)
    )
    wear = lines.sum(line => @times_used(line))
    (repeats, -newly_praised, @heard.has(rhyme), wear, not lines.any(line => line.is_tailored()))
  }) else panic("most rhymes are free")
}

// The lines that it would be likely to compose on these topics, out of those in one rhyme.
fn Muse.rehearse(self, topics: [Topic], usable: [Line]) -> List<Line> {
  var lines = List<Line>(), ends = List<Text>()
  for topic in topics {
    choices = usable.filter(line => line.topic == topic)
    likely = choices.min_by(line => (ends.has(songbook.last_word(line.words)), @rank(line)))
      else panic("the songbook has every topic in every rhyme")
    ends.push(songbook.last_word(likely.words))
    lines.push(likely)
  }

  lines
}

pub fn Muse.compose(edit self, topic: Topic, rhyme: Rhyme, features: [Feature]) -> Line {
  claim result.topic == topic and result.rhyme == rhyme
  claim if result.praises is some(praised) { features.has(praised) }

  // No line that fits is less of an echo, and none that's as little of one has been heard less.
  claim every other in songbook.lines {
    if other.topic == topic and other.rhyme == rhyme and other.suits(features) {
      (old self).echo(result) < (old self).echo(other)
        or ((old self).echo(result) == (old self).echo(other)
          and (old self).times_used(result) <= (old self).times_used(other))
    }
  }

  var choices = songbook.lines.filter(
    line => line.topic == topic and line.rhyme == rhyme and line.suits(features)
  )
  @rng.shuffle(edit choices)
  chosen =
    choices.min_by(line => @rank(line)) else panic("the songbook has every topic in every rhyme")
  @note(chosen)
  chosen
}

pub fn Muse.exclaim(edit self, aside: Aside, rhyme: Rhyme) -> Line {
  claim result.topic != :goodbye and result.rhyme == rhyme and result.praises is none
  claim aside.openings.any(opening => result.words.starts_with(opening))

  // No other opening has been heard less.
  claim any used in aside.openings {
    result.words.starts_with(used) and every other in aside.openings {
      (old @times_sung.get(used) else 0) <= (old @times_sung.get(other) else 0)
    }
  }

  var openings = copy aside.openings
  @rng.shuffle(edit openings)
  opening =
    openings.min_by(words => @times_sung.get(words) else 0) else panic("an aside has an opening")
  @times_sung.increment(opening)
  cry = @compose(cry_for(aside), rhyme, [])
  Line { ..cry, words: "{opening} {cry.words}" }
}

pub fn cry_for(aside: Aside) -> Topic {
  if aside.is_glad { :joy } else { :woe }
}

// Of the lines that fit a place, the best has the lowest rank.
fn Muse.rank(self, line: Line) -> (Int, Int, Bool, (Int, Bool)) {
  (@echo(line), @times_used(line), not line.is_tailored(), @dwelling(line))
}

fn Muse.times_used(self, line: Line) -> Int { @times_sung.get(line.identity()) else 0 }

// How much has been made of the line's feature. Praise of the car in general takes its turn with
// the features, but after them.
fn Muse.dwelling(self, line: Line) -> (Int, Bool) {
  (@times_praised.get(line.praises) else 0, line.praises is none)
}

// How recently the line's last word carried its rhyme. It's 0 if that's been forgotten.
fn Muse.echo(self, line: Line) -> Int {
  words = @last_words.get(line.rhyme) else return 0
  position = words.find(songbook.last_word(line.words)) else return 0
  position + 1
}

fn Muse.note(edit self, line: Line) {
  @times_sung.increment(line.identity())
  if line.topic == :praise { @times_praised.increment(line.praises) }
  @heard.retain(rhyme => rhyme != line.rhyme)
  @heard.push(line.rhyme)

  word = songbook.last_word(line.words)
  edit words = @last_words.get_or_insert(line.rhyme, [])
  words.retain(earlier => earlier != word)
  words.push(word)
  if words.size > last_words_kept { _ = words.remove(0) }
}
