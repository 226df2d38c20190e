// The songs that have been kept for one car, and how they read.
part album_rules

import ./reply
import ./scheme
import ./visit { Arrival, Discard, SongId, Transcript, Visit }

pub data Page { id: SongId, number: Int, song: Transcript }

pub data Album {
  pages: List<Page>,  // in order, without those that were discarded
  has_gaps: Bool,     // the car has heard lines whose words weren't kept
}

pub const no_such_song: Text = "There's no such song. See \"songs\"."

pub fn of(history: [Visit]) -> Album {
  // It has each song that wasn't discarded, in order, and no other.
  claim is_album_of(result.pages, history)
  claim result.has_gaps
    == any each in history { each.lines_sung > each.songs.sum(song => song.lines.size) }
  claim every page in result.pages { is_song_of(history, page.id, page.song) }

  discards = history.flat_map(each => each.discards)
  discarded = Set.of(discards.map(discard => discard.song))
  retired = Set.of(discards.map(discard => discard.number))
  var pages = List<Page>(), number = 0
  prove every id: SongId { discarded.has(id) == is_discarded(history, id) }
  prove every n: Int { retired.has(n) == is_retired(history, n) }
  for at, (id, song) in take songs_in(history) {
    invariant pages.map(page => (page.id, page.song))
      == songs_in(history)[..at].filter(((each, _)) => not is_discarded(history, each))
    invariant every page in pages { is_song_of(history, page.id, page.song) }
    invariant is_numbered(pages, history) and number == (pages.last()?.number else 0)

    if discarded.has(id) { continue }
    spec previous = number
    number += 1
    while retired.has(number) {
      invariant number > previous
        and every skipped in previous + 1..number { is_retired(history, skipped) }

      number += 1
    }

    pages.push(Page { id, number, song })
  }

  Album {
    pages,
    has_gaps: history.any(each => each.lines_sung > each.songs.sum(song => song.lines.size)),
  }
}

fn songs_in(history: [Visit]) -> List<(SongId, Transcript)> {
  claim result == all_songs(history)
  claim result.map(((_, song)) => song) == history.flat_map(each => each.songs)
  claim every entry in result { is_song_of(history, entry.0, entry.1) }

  history.flat_map(each => List.filled_by(each.songs.size, at => {
    (SongId { arrival: each.arrival, at }, copy each.songs[at])
  }))
}

pub fn Album.page(self, number: Int) -> read Page? {
  @pages.first_where(page => page.number == number)
}

// What it takes to discard those of these songs that it has.
pub fn Album.discards_of(self, songs: [SongId]) -> List<Discard> {
  claim are_discards_of(result, @pages, songs)

  unwanted = Set.of(songs)
  @pages
    .filter(page => unwanted.has(page.id))
    .map(page => Discard { song: page.id, number: page.number })
}

// A row for each song.
pub fn Album.contents(self) -> List<Text> {
  @pages.map(page => "{page.heading()}: {page.song.lines[0]}") + @apologies()
}

// With no number, it's the latest song.
pub fn Album.read(self, wanted: Size?) -> List<Text> {
  number = wanted else @pages.last()?.number else return [no_such_song]
  page = @page(number) else return [no_such_song]
  page.rows()
}

// Every song, in order.
pub fn Album.in_full(self) -> List<Text> { @pages.flat_map(page => page.rows()) + @apologies() }

fn Album.apologies(self) -> List<Text> {
  var rows = List<Text>()
  if @pages.is_empty() { rows.push("The meter has kept no songs for this car.") }
  if @has_gaps { rows.push("Some earlier songs weren't kept.") }
  rows
}

fn Page.heading(self) -> Text {
  state = if @song.is_finished { "" } else { ", unfinished" }
  "Song {@number}, {@id.arrival.date}, {@song.lines.size} lines{state}"
}

fn Page.rows(self) -> List<Text> {
  var rows: List<Text> = [@heading(), ""]
  for stanza in @song.lines.chunks(scheme.stanza_size) {
    for words in stanza { rows.push(reply.indented(words)) }
    rows.push("")
  }

  rows
}
