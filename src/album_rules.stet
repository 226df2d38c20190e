// What it means for an album to be right, and why a discard leaves the rest of it alone.
part of album

spec fn all_songs(history: [Visit]) -> [(SongId, Transcript)] {
  history.flat_map(each => songs_of(each.arrival, each.songs))
}

spec fn songs_of(arrival: Arrival, songs: [Transcript]) -> [(SongId, Transcript)] {
  range_list(0, songs.size).map(at => (SongId { arrival, at }, songs[at]))
}

spec fn is_discarded(history: [Visit], id: SongId) -> Bool {
  any each in history {
    any discard in each.discards { discard.song == id }
  }
}

spec fn is_retired(history: [Visit], number: Int) -> Bool {
  any each in history {
    any discard in each.discards { discard.number == number }
  }
}

spec fn is_song_of(history: [Visit], id: SongId, song: Transcript) -> Bool {
  any each in history { each.arrival == id.arrival and each.songs.get(id.at) == song }
}

// The pages count up from 1, and skip just the numbers of discarded songs.
spec fn is_numbered(pages: [Page], history: [Visit]) -> Bool {
  every at, page in pages {
    page.number > 0
      and not is_retired(history, page.number)
      and (every earlier in 0..at { pages[earlier].number < page.number })
      and every lower in 1..page.number {
        is_retired(history, lower) or any other in pages { other.number == lower }
      }
  }
}

pub spec fn has_discard(history: [Visit], discard: Discard) -> Bool {
  any each in history { each.discards.has(discard) }
}

pub spec fn have_same_songs(one: [Visit], other: [Visit]) -> Bool {
  one.size == other.size and every at, each in one {
    each.arrival == other[at].arrival and each.songs == other[at].songs
  }
}

// The pages are each song of these visits once, in order, and no other, but for those discarded.
pub spec fn is_album_of(pages: [Page], history: [Visit]) -> Bool {
  pages.map(page => (page.id, page.song))
      == all_songs(history).filter(((id, _)) => not is_discarded(history, id))
    and is_numbered(pages, history)
}

// There's a discard for each unwanted page, with its number, and for no other.
pub spec fn are_discards_of(discards: [Discard], pages: [Page], unwanted: [SongId]) -> Bool {
  (every discard in discards {
    unwanted.has(discard.song)
      and any page in pages { page.id == discard.song and page.number == discard.number }
  })
    and every page in pages {
      if unwanted.has(page.id) { discards.has(Discard { song: page.id, number: page.number }) }
    }
}

// Discarding songs, with the numbers that they have, leaves every other page exactly as it was.
pub proof fn keeps_the_rest(
  before: [Visit],
  after: [Visit],
  pages: [Page],
  added: [Discard],
  unwanted: [SongId],
) {
  require is_album_of(pages, before) and are_discards_of(added, pages, unwanted)
  require have_same_songs(before, after)
  require every discard: Discard {
    has_discard(after, discard) == (has_discard(before, discard) or added.has(discard))
  }

  claim every left: List<Page> {
    if is_album_of(left, after) { left == pages.filter(page => not unwanted.has(page.id)) }
  }

  spec rest = pages.filter(page => not unwanted.has(page.id))
  list_the_same_songs(before, after)
  stays_numbered(pages, before, after, unwanted)
  loses_only_unwanted(all_songs(before), pages, before, after, unwanted)
  prove every left: List<Page> {
    if is_album_of(left, after) { left == rest }
  } by {
    has_one_album(left, rest, after)
  }
}

// A history has only one album, so the pages that are left must be the next one.
proof fn has_one_album(one: [Page], other: [Page], history: [Visit]) {
  require is_album_of(one, history) and is_album_of(other, history)
  claim one == other

  has_one_numbering(one, other, history, one.size)
}

proof fn list_the_same_songs(one: [Visit], other: [Visit]) {
  require have_same_songs(one, other)
  claim all_songs(one) == all_songs(other)

  if one.size > 0 {
    list_the_same_songs(one[..one.size - 1], other[..one.size - 1])
  }
}

proof fn loses_only_unwanted(
  songs: [(SongId, Transcript)],
  pages: [Page],
  before: [Visit],
  after: [Visit],
  unwanted: [SongId],
) {
  require pages.map(page => (page.id, page.song))
    == songs.filter(((id, _)) => not is_discarded(before, id))
  require every id: SongId {
    is_discarded(after, id)
      == (is_discarded(before, id) or (unwanted.has(id) and any page in pages { page.id == id }))
  }

  claim pages.filter(page => not unwanted.has(page.id)).map(page => (page.id, page.song))
    == songs.filter(((id, _)) => not is_discarded(after, id))

  filter_twice(
    songs,
    ((id, _)) => not is_discarded(before, id),
    ((id, _)) => not unwanted.has(id),
    ((id, _)) => not is_discarded(after, id),
  )
}

proof fn filter_twice<T: Exact>(
  items: [T],
  first: fn(T) -> Bool,
  second: fn(T) -> Bool,
  both: fn(T) -> Bool,
) {
  require every item in items { both(item) == (first(item) and second(item)) }
  claim identical(items.filter(first).filter(second), items.filter(both))

  if items.size > 0 { filter_twice(items[..items.size - 1], first, second, both) }
}

proof fn stays_numbered(pages: [Page], before: [Visit], after: [Visit], unwanted: [SongId]) {
  require is_numbered(pages, before)
  require every n: Int {
    is_retired(after, n)
      == (is_retired(before, n) or any page in pages { unwanted.has(page.id) and page.number == n })
  }

  claim is_numbered(pages.filter(page => not unwanted.has(page.id)), after)
}

proof fn has_one_numbering(one: [Page], other: [Page], history: [Visit], count: Int) {
  require is_numbered(one, history) and is_numbered(other, history)
  require 0 <= count <= one.size and count <= other.size
  claim every at in 0..count { one[at].number == other[at].number }

  if count > 0 { has_one_numbering(one, other, history, count - 1) }
}
