// Several terminals share one memory, and take turns in any order.
import time
import ./meter { Meter }

type Terminal = Int where 0 <= it <= 3
type Number = Int where 1 <= it <= 6

type Move = park | couplet | quarter | listen | discard(Number)

data Turn { terminal: Terminal, move: Move, is_saved: Bool }

type Turns = List<Turn> where it.size <= 30

const plates: List<Plate> = ["van", "van", "van", "cab"]

fn Ledger.pages(self, plate: Plate) -> List<Page> { album.of(@visits_by(plate)).pages }

fn expect_safe_discards(turns: [Turn]) {
  var ledger = Ledger { visits: [] }, meters = Map<Terminal, Meter>(), gone = List<Page>()
  for id, turn in turns {
    plate = plates[turn.terminal]
    if turn.move == :park or not meters.has(turn.terminal) {
      arrival = Arrival { id: "{id}", plate, date: time.date(Moment.epoch()) }
      meters[turn.terminal] = Meter.new(1, ledger.visits_by(plate), arrival)
    }

    edit meter = meters.get(turn.terminal) else panic("it has parked")
    _ = meter.respond(match turn.move {
      :park => :describe([])
      :couplet => :feed([:nickel])
      :quarter => :feed([:quarter])
      :listen => :listen(:everything)
      :discard(number) => :discard(number)
    })

    if not turn.is_saved { continue }

    latest = meter.visit()
    saved = json.encode(ledger)
    ledger = updated(saved.bytes, latest)

    // This is what the save would have left if it had brought no new discards.
    spared = updated(saved.bytes, Visit { ..latest, discards: [] })

    unwanted = latest.discards.map(discard => discard.song)
    gone += spared.pages(plate).filter(page => unwanted.has(page.id))
    for car in plates {
      expect ledger.pages(car) == spared.pages(car).filter(page => not unwanted.has(page.id))
    }

    for lost in gone {
      left = ledger.pages(lost.id.arrival.plate)
      expect not left.any(page => page.id == lost.id or page.number == lost.number)
    }
  }
}

test "a discard takes just its own song and number, for good" (turns: Turns) {
  // They begin with songs to discard, from visits that overlap.
  opening = List.filled_by(8, at => Turn { terminal: at % 4, move: :couplet, is_saved: true })
  expect_safe_discards(opening + turns)
}
