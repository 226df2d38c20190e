// The lines that the meter knows. They're kept in verse/, one to a row, as "rhyme | words".
//
// Each stands by itself as a line of iambic pentameter, so that any can follow any other. Each
// topic needs three different last words in every rhyme, or a word would have to rhyme with itself.
// Outside features.txt, a line has to be true of any car, even an electric one.
import ./feature { Feature }
import ./recollection { Recollection }
import ./scheme { Rhyme }

pub type Topic =
  | greeting
  | praise
  | jealousy
  | parting  // leads up to the goodbye
  | goodbye  // says farewell in so many words
  | joy      // two iambs, which finish an aside
  | woe      // the same

pub data Line {
  topic: Topic,
  rhyme: Rhyme,
  words: Text,
  praises: Feature? = none,
  pattern: Text? = none,  // the row that it was made from, if any feature could have filled it
  recalls: Recollection? = none,  // what it says of earlier visits
}

// Says whether the line can truthfully be sung to a car with these features.
pub fn Line.suits(self, features: [Feature]) -> Bool {
  if @praises is some(praised) { features.has(praised) } else { true }
}

// Says whether the line was written for its feature alone.
pub fn Line.is_tailored(self) -> Bool { @praises is not none and @pattern is none }

// What the line counts as when it's heard. With only its feature swapped, it's the same line.
pub fn Line.identity(self) -> Str { @pattern else @words }

const greeting_rows: [u8] = embed "verse/greeting.txt"
const devotion_rows: [u8] = embed "verse/devotion.txt"
const praise_rows: [u8] = embed "verse/praise.txt"
const feature_rows: [u8] = embed "verse/features.txt"
const jealousy_rows: [u8] = embed "verse/jealousy.txt"
const parting_rows: [u8] = embed "verse/parting.txt"
const goodbye_rows: [u8] = embed "verse/goodbye.txt"
const joy_rows: [u8] = embed "verse/joy.txt"
const woe_rows: [u8] = embed "verse/woe.txt"

pub const lines: List<Line> = read_lines(:greeting, greeting_rows)
  + read_lines(:praise, devotion_rows)
  + read_lines(:praise, praise_rows).flat_map(line => for_each_feature(line))
  + read_lines(:praise, feature_rows).map(line => for_its_feature(line))
  + read_lines(:jealousy, jealousy_rows)
  + read_lines(:parting, parting_rows)
  + read_lines(:goodbye, goodbye_rows)
  + read_lines(:joy, joy_rows)
  + read_lines(:woe, woe_rows)

const identities: Map<Text, Text> = Map.of(lines, line => (copy line.words, copy line.identity()))

const cries: List<Text> =
  lines.filter(line => line.topic is :joy | :woe).map(line => copy line.words)

// What a line that was sung counts as: its identity, or both halves of an aside. It's nothing if
// the line has since been taken out of the songbook.
pub fn parts_of(words: Str) -> List<Text> {
  if identities.get(words) is some(identity) { return [identity] }
  for cry in cries {
    if words.strip_suffix(cry) is some(opening) { return [opening.trim_end(), cry] }
  }

  []
}

// This runs when the program is built, so a bad row stops the build.
fn read_lines(topic: Topic, rows: [u8]) -> List<Line> {
  text = rows.utf8() else panic("verse is UTF-8")
  text.lines().map(row => {
    (name, some(words)) = row.cut('|') else panic("a row begins with its rhyme")
    rhyme = Rhyme.from_name(name.trim()) else panic("a row's rhyme is a known one")
    Line { topic, rhyme, words: words.trim() }
  })
}

// The line has a * where a feature goes.
fn for_each_feature(line: Line) -> List<Line> {
  Feature.all.map(praised => {
    filled = line.words.replace("*", praised.in_verse)
    words = "{filled[..1].upper_ascii()}{filled[1..]}"
    Line { ..line, words, praises: praised, pattern: line.words }
  })
}

// The line was read as "feature | words".
fn for_its_feature(line: Line) -> Line {
  (name, some(words)) = line.words.cut('|') else panic("the row names a feature")
  praised = Feature.from_name(name.trim()) else panic("the row's feature is a known one")
  Line { ..line, words: words.trim(), praises: praised }
}

// The end of a line that nothing has answered.
pub data LooseEnd { rhyme: Rhyme, word: Text }

const punctuation = ascii_set(".,;:!?")

// The word that carries a line's rhyme.
pub fn last_word(words: Str) -> Text {
  word = words.cut_last(' ').1 else panic("a line has several words")
  word.trim_chars(punctuation).lower_ascii()
}
