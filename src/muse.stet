// Chooses rhymes and lines from the songbook, and repeats itself as little as it can.
import random
import ./scheme { Rhyme }
import ./songbook { Line, Topic }

// A rhyme is heard three times in a chain, and a fourth in some endings.
const last_words_kept = 3

// How many other rhymes are heard before one may come back.
const rhymes_rested = 4

pub type Muse {
  rng: random.Rng,
  times_sung: Map<Text, Int> = Map(),          // by a line's words
  last_words: Map<Rhyme, List<Text>> = Map(),  // the latest is last
  heard: List<Rhyme> = [],                     // each rhyme once, and the latest is last
}

pub fn Muse.new(seed: u64) -> Muse { Muse { rng: random.new(seed) } }

// Picks a rhyme that hasn't been heard lately.
pub fn Muse.open_rhyme(edit self) -> Rhyme {
  resting = @heard.last_items(rhymes_rested)
  var choices = Rhyme.all.filter(rhyme => not resting.has(rhyme))
  @rng.shuffle(edit choices)
  choices.min_by(rhyme => @heard.find(rhyme) else -1) else panic("most rhymes are free")
}

pub fn Muse.compose(edit self, topic: Topic, rhyme: Rhyme) -> Line {
  claim result.topic == topic and result.rhyme == rhyme

  var choices = songbook.lines.filter(line => line.topic == topic and line.rhyme == rhyme)
  @rng.shuffle(edit choices)
  chosen = choices.min_by(line => (@echo(line), @times_sung.get(line.words) else 0))
    else panic("the songbook has every topic in every rhyme")
  @note(chosen)
  chosen
}

// How recently the line's last word carried its rhyme. It's 0 if that's been forgotten.
fn Muse.echo(self, line: Line) -> Int {
  words = @last_words.get(line.rhyme) else return 0
  position = words.find(songbook.last_word(line.words)) else return 0
  position + 1
}

fn Muse.note(edit self, line: Line) {
  @times_sung.increment(line.words)
  @heard.retain(rhyme => rhyme != line.rhyme)
  @heard.push(line.rhyme)

  word = songbook.last_word(line.words)
  edit words = @last_words.get_or_insert(line.rhyme, [])
  words.retain(earlier => earlier != word)
  words.push(word)
  if words.size > last_words_kept { _ = words.remove(0) }
}
