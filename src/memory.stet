// The meter's memory of every visit, which is kept in a JSON file.
import io
import json { Json }
import ./album { Page }
import ./visit { Arrival, Discard, Plate, SongId, Visit }

// The visits are in the order that the cars arrived.
data Ledger { visits: List<Visit> }

Ledger is Json { is_saved = true }

// The plates are equal, as saved or once the saved one is read again. This is kept apart from
// Arrival.is_by, so that a slip there can't change the claims too.
spec fn is_same_car(saved: Plate, plate: Plate) -> Bool {
  saved == plate or visit.read_plate(saved) == plate
}

fn Ledger.visits_by(self, plate: Plate) -> List<Visit> {
  // A car is credited with all of its own visits, and nobody else's. They stay in order, so "last
  // time" is the latest.
  claim result == @visits.filter(each => is_same_car(each.arrival.plate, plate))

  @visits.filter(each => each.arrival.is_by(plate))
}

spec fn of_car(visits: [Visit], plate: Plate) -> [Visit] {
  visits.filter(each => is_same_car(each.arrival.plate, plate))
}

// The visits are alike in all but their discards.
spec fn is_record_of(saved: Visit, latest: Visit) -> Bool {
  Visit { ..saved, discards: latest.discards } == latest
}

// The visit is as it was, unless it's the latest, and even that has lost no discard.
spec fn is_intact(earlier: Visit, now: Visit, latest: Arrival) -> Bool {
  now == earlier
    or (earlier.arrival == latest
      and now.arrival == latest
      and every discard in earlier.discards { now.discards.has(discard) })
}

// A visit is recorded again after each turn, so that it's remembered however the program ends. Its
// discards are left as they were saved, for `discard` to add to.
fn Ledger.record(edit self, latest: Visit) {
  claim any each in @visits { is_record_of(each, latest) }

  // It's counted once, and every other visit stays as it was.
  claim @visits.size
    == old @visits.size
      + if (old @visits).any(each => each.arrival == latest.arrival) { 0 } else { 1 }
  claim every at, earlier in old @visits { is_intact(earlier, @visits[at], latest.arrival) }

  // It discards nothing.
  claim every at, each in @visits { each.discards == ((old @visits).get(at)?.discards else []) }

  if @visits.find_where(each => each.arrival == latest.arrival) is some(at) {
    discards = replace(edit @visits[at].discards, [])
    @visits[at] = Visit { ..latest, discards }
  } else {
    @visits.push(Visit { ..latest, discards: [] })
  }
}

// While visits overlap, a song may have another number here than in the visit that discards it. The
// one that it has here is retired, since the other may be another song's.
fn Ledger.discard(edit self, by: Arrival, unwanted: [SongId]) {
  // The car loses just those songs, and the rest keep their words and their numbers.
  claim album.of(@visits_by(by.plate)).pages
    == album.of((old self).visits_by(by.plate)).pages.filter(page => not unwanted.has(page.id))

  claim every left: List<Page> {
    if album.is_album_of(left, of_car(@visits, by.plate)) {
      every page in left { not unwanted.has(page.id) }
    }
  }

  // Each of them retires the number that it had.
  claim if (old self).visits_by(by.plate) returns visits and album.of(visits) returns songs {
    every page in songs.pages {
      if unwanted.has(page.id) {
        any each in @visits {
          each.arrival == by and each.discards.has(Discard { song: page.id, number: page.number })
        }
      }
    }
  }

  // No other car is touched, and no visit changes but for its discards.
  claim every other: Plate {
    if not is_same_car(by.plate, other) { @visits_by(other) == (old self).visits_by(other) }
  }

  claim @visits.size == old @visits.size
  claim every at, earlier in old @visits {
    is_intact(earlier, @visits[at], by) and is_record_of(@visits[at], earlier)
  }

  if unwanted.is_empty() { return }
  at = @visits.find_where(each => each.arrival == by) else panic("the visit was recorded first")
  songs = album.of(@visits_by(by.plate))
  added = songs.discards_of(unwanted)
  spec visits = @visits
  @visits[at].discards += added
  proof adds_to_one_car(visits, @visits, at, added, by.plate)
  proof album.keeps_the_rest(
    of_car(visits, by.plate),
    of_car(@visits, by.plate),
    songs.pages,
    added,
    unwanted,
  )
}

// Adding discards to one visit adds just those to its car's, and changes none of the car's songs.
proof fn adds_to_one_car(before: [Visit], after: [Visit], at: Int, added: [Discard], plate: Plate) {
  require 0 <= at < before.size and after.size == before.size and before[at].arrival.plate == plate
  require every other, each in before { other == at or after[other] == each }
  require is_record_of(after[at], before[at]) and after[at].discards == before[at].discards + added
  claim album.have_same_songs(of_car(before, plate), of_car(after, plate))
  claim every discard: Discard {
    album.has_discard(of_car(after, plate), discard)
      == (album.has_discard(of_car(before, plate), discard) or added.has(discard))
  }

  prove before == before[..at] + [before[at]] + before[at + 1..]
  prove after == before[..at] + [after[at]] + before[at + 1..]
}

// The car's earlier visits, with the latest last.
pub fn history(file: Path, plate: Plate) -> List<Visit> {
  // Only a missing file makes a stranger of every car.
  claim if succeeds {
    (io.read(file) failed io.Error { reason: :missing, .. } and result.is_empty())
      or any io.read(path, _) returned saved {
        path == file
          and json.decode_saved<Ledger>(saved) returns ledger
          and result == ledger.visits_by(plate)
      }
  }

  saved = io.read(file) catch io.Error { reason: :missing, .. } { return [] }
  json.decode_saved<Ledger>(saved).visits_by(plate)
}

// Fails, and leaves the file alone, if what's there can't be read.
pub fn save(file: Path, latest: Visit) {
  io.update(file, contents => "{json.encode(updated(contents, latest))}\n".into_bytes())
}

// What the file is to hold, given what it holds now.
fn updated(contents: [u8]?, latest: Visit) -> Ledger {
  claim if succeeds {
    any each in result.visits { is_record_of(each, latest) }
  }

  // Every other visit that was in the file keeps its place, and no discard is ever undone.
  claim if succeeds and contents is some(saved) {
    json.decode_saved<Ledger>(saved) returns before and every at, earlier in before.visits {
      result.visits.get(at) is some(now) and is_intact(earlier, now, latest.arrival)
    }
  }

  // The car has none of the songs that this visit has discarded, and no others are asked for.
  claim if succeeds
      and result.visits_by(latest.arrival.plate) returns visits
      and album.of(visits) returns songs {
    every page in songs.pages {
      every discard in latest.discards { page.id != discard.song }
    }
  }

  claim before Ledger.discard(_, _, unwanted) {
    unwanted == latest.discards.map(discard => discard.song)
  }

  var ledger = if contents is some(saved) {
    json.decode_saved<Ledger>(saved)
  } else {
    Ledger { visits: [] }
  }

  ledger.record(latest)
  ledger.discard(latest.arrival, latest.discards.map(discard => discard.song))
  ledger
}
