// Several cars come and go, and a model checks every row that they see.
import server/scenarios
import ../details { Detail }
import ../driver { Action, Actions, Looks, Mention, Remark }
import ../main { on_a_machine, visit }
import ../regulars { PastVisit }

// Each car's plate can be typed in three ways, and is nearly another's.
table Car  | plates: Str {
  first    | "ABC 123/abc-123/ A b C 1-2-3"
  shorter  | "ABC 12/abc12/ABC--12"
  accented | "ÄBC 123/äbc123/Äbc-123"
}

table Gap  | days: Int {
  same_day | 0
  day      | 1
  few_days | 3
  week     | 7
  weeks    | 30
  months   | 200
  years    | 800
  backward | -5
}

// One run of the program.
data Trip {
  car: Car,
  spelling: u8 = 0,
  gap: Gap,              // since any car's last trip
  looks: Looks? = none,  // or Enter, for the same as last time
  pays_well: Bool,       // before the actions, so that there's room for every memory
  actions: Actions = [],
  drives_off: Bool,  // after the actions, or else the input ends
}

type Trips = List<Trip> where it.size <= 16

// Plays the trip, checks every row that's printed, and returns what should be remembered of it.
fn expect_true_trip(trip: Trip, past: [PastVisit], day: Int, seed: u64) -> PastVisit {
  var actions = copy trip.actions
  if trip.pays_well { actions.insert(0, :handful) }
  if trip.drives_off { actions.push(:drive_off) }

  plate = trip.car.plates.split('/').list()[trip.spelling % 3]
  described = trip.looks.map(looks => driver.description_of(looks)) else ""
  typed = actions.map(action => action.typed())
  printed = visit(typed, described, plate, options: "--seed {seed} --date {regulars.date_of(day)}")

  rows = printed.lines()[4..].map(row => copy row)
  var model = regulars.expect_recognized(rows, past, day)
  model.describe(trip.looks.map(looks => driver.stated_in(looks)) else regulars.last_features(past))
  for action in actions {
    if not model.is_gone { model.follow(action) }
  }

  if not model.is_gone and model.owed > 0 { model.follow(:listen_all) }
  expect model.unread.first() is none
  PastVisit { day, seen: model }
}

fn expect_true_trips(trips: [Trip], seed: u64) {
  on_a_machine(() => {
    var pasts = Car.all.map(_ => List<PastVisit>()), day = 0
    for number, trip in trips {
      day += trip.gap.days
      edit past = pasts[Int(trip.car)]
      past.push(expect_true_trip(trip, past, day, seed +% u64(number)))
    }
  })
}

test "cars that come and go each hear the truth about all their own visits" (
  trips: Trips,
  seed: u64,
) with scenarios {
  expect_true_trips(trips, seed)
}

// Generated trips seldom bring one car back ten times.
test "three regulars are remembered truly for a dozen visits each" with scenarios {
  endings: List<List<Action>> = [[], [:listen(1)], [:leave(2)], [:listen(2)], [:listen_all]]
  trips = List.filled_by(36, number => Trip {
    car: Car.all[number % 3],
    spelling: u8(number / 3),
    gap: Gap.all[number / 4 % Gap.all.size],
    looks: if number % 4 == 0 {
      none
    } else {
      some([Mention { detail: Detail.all[number], wording: 0, doubt: none }])
    },
    pays_well: true,
    actions: [Action.listen(3), :say(Remark.all[number % 7 % 6]), :songs, :read(number % 8)]
      + endings[number % 5],
    drives_off: number % 5 != 4,
  })

  expect_true_trips(trips, seed: 1)
}

// Generated trips seldom discard a song that's there, and then come back.
test "regulars who discard songs are remembered truly, and hear no more repeats" with scenarios {
  step = each(1, 3, 5)
  trips = List.filled_by(12, number => Trip {
    car: Car.all[number % 2],
    gap: :day,
    pays_well: false,
    actions: [Action.nickel, :dime, :discard(number * step % 8), :songs, :read(none)],
    drives_off: number % 3 != 0,
  })

  expect_true_trips(trips, seed: 1)
}

// Generated trips seldom leave a rhyme, and then stay unpaid for long.
test "any four visits that flee, pay nothing or hear the song out are remembered truly"
    with scenarios {
  kinds = [
    Trip { car: :first, gap: :day, pays_well: false, actions: [:dime], drives_off: true },
    Trip { car: :first, gap: :day, pays_well: false, drives_off: true },
    Trip { car: :first, gap: :day, pays_well: false, actions: [:nickel], drives_off: false },
  ]
  order = [each(0..3), each(0..3), each(0..3), each(0..3)]
  expect_true_trips(order.map(kind => kinds[kind]) + [kinds[2]], seed: 1)
}
