// The lines that the meter knows. They're kept in verse/, one to a row, as "rhyme | words".
//
// Each stands by itself as a line of iambic pentameter, so that any can follow any other. Each
// topic needs three different last words in every rhyme, or a word would have to rhyme with itself.
import ./scheme { Rhyme }

pub type Topic =
  | greeting
  | praise
  | jealousy
  | parting  // leads up to the goodbye
  | goodbye  // says farewell in so many words

pub data Line { topic: Topic, rhyme: Rhyme, words: Text }

const greeting_rows: [u8] = embed "verse/greeting.txt"
const devotion_rows: [u8] = embed "verse/devotion.txt"
const jealousy_rows: [u8] = embed "verse/jealousy.txt"
const parting_rows: [u8] = embed "verse/parting.txt"
const goodbye_rows: [u8] = embed "verse/goodbye.txt"

pub const lines: List<Line> = read_lines(:greeting, greeting_rows)
  + read_lines(:praise, devotion_rows)
  + read_lines(:jealousy, jealousy_rows)
  + read_lines(:parting, parting_rows)
  + read_lines(:goodbye, goodbye_rows)

// This runs when the program is built, so a bad row stops the build.
fn read_lines(topic: Topic, rows: [u8]) -> List<Line> {
  text = rows.utf8() else panic("verse is UTF-8")
  text.lines().map(row => {
    (name, some(words)) = row.cut('|') else panic("a row begins with its rhyme")
    rhyme = Rhyme.from_name(name.trim()) else panic("a row's rhyme is a known one")
    Line { topic, rhyme, words: words.trim() }
  })
}

const punctuation = ascii_set(".,;:!?")

// The word that carries a line's rhyme.
pub fn last_word(words: Str) -> Text {
  word = words.words().last() else panic("a line has words")
  word.trim_chars(punctuation).lower_ascii()
}
