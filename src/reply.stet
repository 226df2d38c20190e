// What the player reads: the meter's verse, which is indented, and the narrator's notes around it.
import ./coin
import ./scheme
import ./songbook { Line }

pub data Reply {
  before: List<Text> = [],
  first_line: Size = 0,  // where the first of these verses comes in its song
  verses: List<Line> = [],
  after: List<Text> = [],
}

// The lines to print. A blank one sets off each stanza.
pub fn Reply.rows(self) -> List<Text> {
  var rows = copy @before
  for at, verse in @verses {
    if at == 0 or (@first_line + at) % scheme.stanza_size == 0 { rows.push("") }
    rows.push("    {verse.words}")
  }

  if not @verses.is_empty() { rows.push("") }
  rows + @after
}

pub fn plaque() -> List<Text> {
  [
    "SERENADE UNTIL TIME EXPIRES",
    coin.tariff(),
    "Leaving early? Give {scheme.notice} lines' notice. No refunds. For instructions, type \"help\".",
  ]
}

pub const too_little_notice: Text =
  "The meter needs {scheme.notice} lines to finish. Type \"leave\" to grant them, or \"drive off\"."

pub fn help() -> List<Text> {
  [
    "quarter, 2 dimes, ...   feed the meter a nickel, a dime, a quarter or a dollar",
    "(Enter)                 hear the next stanza",
    "listen 5, listen all    hear that many lines",
    "leave, leave in 7       give notice: {scheme.notice} lines, or as many more as you like",
    "stay                    take your notice back, as another coin also does",
    "drive off               go at once, whatever is left unsung",
  ]
}
