// What's remembered of one visit.
import time
import unicode
import ./feature { Feature }
import ./songbook { LooseEnd }

// A license plate in a standard form, so that "abc 123" and "ABC-123" are the same car.
pub type Plate = Text where it.size > 0

pub fn read_plate(typed: Str) -> Plate? {
  Plate.of(unicode.name_key(unicode.split_where(typed, letter => is_spacing(letter)).join("")))
}

fn is_spacing(letter: Char) -> Bool {
  letter.is_space()
    or unicode.category(letter) == :dash_punctuation
    or letter == '\u{2212}'  // a minus sign
    or unicode.is_default_ignorable(letter)
}

pub table Ending | account: Str {
  paid_nothing   | "you paid nothing"
  heard_out      | "you heard the song out"
  left_early     | "you gave notice and left early"
  broke_off      | "you left in mid-song"
}

pub type Manner = kind | cruel

// Who came, and when.
pub data Arrival { id: Text, plate: Plate, date: time.Date }

// A plate that an earlier version saved may still have a dash in it, so it's read again.
pub fn Arrival.is_by(self, plate: Plate) -> Bool { @plate == plate or read_plate(@plate) == plate }

type Verses = List<Text> where it.size > 0

// One song, word for word, as far as it was sung.
pub data Transcript { lines: Verses, is_finished: Bool }

// Which song of which visit. A song's number can change while visits overlap, but this can't.
pub data SongId { arrival: Arrival, at: Size }

// The number is the one that the song had, which no other may have after it.
pub data Discard { song: SongId, number: Int }

pub data Visit {
  arrival: Arrival,
  features: List<Feature>,
  cents: Size,
  lines_sung: Size,
  ending: Ending,
  manner: Manner? = none,  // of the driver's last remark that was either
  loose_end: LooseEnd? = none,
  songs: List<Transcript> = [],  // Earlier versions kept none.
  // The songs that were discarded on this visit, whichever visit sang them. They aren't marked
  // where they're kept, since a visit that's still singing would write over the mark.
  discards: List<Discard> = [],
}

// What the car's last song left hanging. It waits through any visits on which nothing was sung.
pub fn saved_rhyme(history: [Visit]) -> LooseEnd? {
  history.last_where(each => each.lines_sung > 0)?.loose_end
}

expect read_plate(" abc 123") == read_plate("ABC-123")
  and read_plate("abc 124") != read_plate("abc 123")

expect read_plate(" - ") is none
