// The songs that have been kept for one car, and how they read.
import time
import ./reply
import ./scheme
import ./visit { Transcript, Visit }

pub data Page { date: time.Date, song: Transcript }

pub data Album {
  pages: List<Page>,  // Song 1 is the first.
  has_gaps: Bool,     // the car has heard lines whose words weren't kept
}

pub const no_such_song: Text = "There's no such song. See \"songs\"."

pub fn of(history: [Visit]) -> Album {
  // It has each song of these visits once, in order, and no other.
  claim result.pages.map(page => page.song) == history.flat_map(each => each.songs)
  claim every page in result.pages {
    any each in history { each.songs.has(page.song) and each.arrival.date == page.date }
  }

  Album {
    pages: history.flat_map(each => pages_of(each.songs, each.arrival.date)),
    has_gaps: history.any(each => each.lines_sung > each.songs.sum(song => song.lines.size)),
  }
}

pub fn pages_of(songs: [Transcript], date: time.Date) -> List<Page> {
  songs.map(song => Page { date, song })
}

// A row for each song.
pub fn Album.contents(self) -> List<Text> {
  var rows = List<Text>()
  for at, page in @pages { rows.push("{page.heading(at + 1)}: {page.song.lines[0]}") }
  rows + @apologies()
}

// With no number, it's the latest song.
pub fn Album.read(self, wanted: Size?) -> List<Text> {
  number = wanted else @pages.size
  page = @pages.get(number - 1) else return [no_such_song]
  page.rows(number)
}

// Every song, in order.
pub fn Album.in_full(self) -> List<Text> {
  var rows = List<Text>()
  for at, page in @pages { rows.append(page.rows(at + 1)) }
  rows + @apologies()
}

fn Album.apologies(self) -> List<Text> {
  var rows = List<Text>()
  if @pages.is_empty() { rows.push("The meter has kept no songs for this car.") }
  if @has_gaps { rows.push("Some earlier songs weren't kept.") }
  rows
}

fn Page.heading(self, number: Int) -> Text {
  state = if @song.is_finished { "" } else { ", unfinished" }
  "Song {number}, {@date}, {@song.lines.size} lines{state}"
}

fn Page.rows(self, number: Int) -> List<Text> {
  var rows: List<Text> = [@heading(number), ""]
  for stanza in @song.lines.chunks(scheme.stanza_size) {
    for words in stanza { rows.push(reply.indented(words)) }
    rows.push("")
  }

  rows
}
