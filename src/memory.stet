// The meter's memory of every visit, which is kept in a JSON file.
import io
import json { Json }
import ./album
import ./visit { Plate, Visit }

// The visits are in the order that the cars arrived.
data Ledger { visits: List<Visit> }

Ledger is Json { is_saved = true }

// The plates are equal, as saved or once the saved one is read again. This is kept apart from
// Arrival.is_by, so that a slip there can't change the claims too.
spec fn is_same_car(saved: Plate, plate: Plate) -> Bool {
  saved == plate or visit.read_plate(saved) == plate
}

fn Ledger.visits_by(self, plate: Plate) -> List<Visit> {
  // A car is credited with all of its own visits, and nobody else's.
  claim every found in result {
    is_same_car(found.arrival.plate, plate) and @visits.has(found)
  }

  claim result.size == @visits.count(each => is_same_car(each.arrival.plate, plate))

  // They stay in order, so "last time" is the latest.
  claim result == @visits.filter(each => is_same_car(each.arrival.plate, plate))

  @visits.filter(each => each.arrival.is_by(plate))
}

// A visit is recorded again after each turn, so that it's remembered however the program ends.
fn Ledger.record(edit self, latest: Visit) {
  claim @visits.has(latest)

  // It's counted once, and every other visit stays as it was.
  claim @visits.size
    == old @visits.size
      + if (old @visits).any(each => each.arrival == latest.arrival) { 0 } else { 1 }
  claim every at, earlier in old @visits {
    @visits[at] == earlier or earlier.arrival == latest.arrival
  }

  if @visits.find_where(each => each.arrival == latest.arrival) is some(at) {
    @visits[at] = latest
  } else {
    @visits.push(latest)
  }
}

// While visits overlap, a song may have another number here than in the visit that discards it. So
// a discard is saved with the number that the song has here, and isn't changed after that.
fn Ledger.record_with_discards(edit self, latest: Visit) {
  saved = copy (@visits.first_where(each => each.arrival == latest.arrival)?.discards else [])
  @record(Visit { ..latest, discards: saved })
  if latest.discards == saved { return }

  songs = album.of(@visits_by(latest.arrival.plate))
  added = songs.discards_of(latest.discards.map(discard => discard.song))
  @record(Visit { ..latest, discards: saved + added })
}

// The car's earlier visits, with the latest last.
pub fn history(file: Path, plate: Plate) -> List<Visit> {
  // Only a missing file makes a stranger of every car.
  claim if succeeds {
    (io.read(file) failed io.Error { reason: :missing, .. } and result.is_empty())
      or any io.read(path, _) returned saved {
        path == file
          and json.decode_saved<Ledger>(saved) returns ledger
          and result == ledger.visits_by(plate)
      }
  }

  saved = io.read(file) catch io.Error { reason: :missing, .. } { return [] }
  json.decode_saved<Ledger>(saved).visits_by(plate)
}

// Fails, and leaves the file alone, if what's there can't be read.
pub fn save(file: Path, latest: Visit) {
  io.update(file, contents => "{json.encode(updated(contents, latest))}\n".into_bytes())
}

// What the file is to hold, given what it holds now.
fn updated(contents: [u8]?, latest: Visit) -> Ledger {
  claim if succeeds {
    result.visits.any(each => Visit { ..each, discards: latest.discards } == latest)
  }

  // Every other visit that was in the file keeps its place.
  claim if succeeds and contents is some(saved) {
    json.decode_saved<Ledger>(saved) returns before and every at, earlier in before.visits {
      result.visits.get(at) == earlier or earlier.arrival == latest.arrival
    }
  }

  var ledger = if contents is some(saved) {
    json.decode_saved<Ledger>(saved)
  } else {
    Ledger { visits: [] }
  }

  ledger.record_with_discards(latest)
  ledger
}
