import ./visit { Arrival }

// This was a Saturday.
fn day(offset: Int) -> time.Date {
  time.Date.of(2027, 1, 9)?.plus_days(offset) else panic("that's a date")
}

fn visit_on(date: time.Date) -> Visit {
  arrival = Arrival { id: "", plate: "a", date }
  Visit { arrival, features: [], cents: 5, lines_sung: 2, ending: :heard_out }
}

fn sung(history: [Visit], today: time.Date) -> List<Text> {
  recall(history, today).flat_map(recalled => recalled.aside().openings)
}

test "a stranger is reminded of nothing" { expect sung([], day(0)) == [] }

test "the wait is told truly" {
  (days, words) = each(
    (0, "selfsame day"),
    (1, "yesterday"),
    (2, "Saturday"),
    (6, "Saturday"),
    (7, "long week"),
    (13, "long week"),
    (14, "weeks"),
    (61, "weeks"),
    (62, "months"),
    (730, "months"),
    (731, "years"),
    (900_000, "years"),
  )
  expect sung([visit_on(day(0))], day(days))[0].contains(words)
}

test "each weekday has its name" {
  for offset, name in ["Satur", "Sun", "Mon", "Tues", "Wednes", "Thurs", "Fri"] {
    expect sung([visit_on(day(offset))], day(offset + 3))[0].starts_with("Since {name}day")
  }
}

test "visits are counted, even if the calendar has gone backward" {
  for earlier, name in [
    "second", "third", "fourth", "fifth", "sixth", "seventh", "eighth", "ninth", "tenth",
    "and more",
  ] {
    openings = sung(List.filled(earlier + 1, visit_on(day(5))), day(0))
    expect openings.size == 2
      and openings[0].contains(name)
      and openings[1].contains("heard me out")
  }
}

test "the meter doesn't say that it pined through a day when the car came" {
  history = [visit_on(day(each(-999, -1, 0))), visit_on(day(-1000))]
  expect sung(history, day(0)) == ["Your third time at my curb!", "Last time you heard me out!"]

  // A visit that's dated outside the wait doesn't contradict it.
  outside = [visit_on(day(each(-1001, -1000, 1))), visit_on(day(-1000))]
  expect sung(outside, day(0))[0] == "For years you stayed away."
}

test "last time means the latest visit" {
  (ending, words) = each(
    (Ending.paid_nothing, "naught"),
    (Ending.left_early, "too soon"),
    (Ending.broke_off, "fled"),
  )
  history = [
    Visit { ..visit_on(day(0)), manner: :cruel },
    Visit { ..visit_on(day(1)), ending, manner: :kind },
  ]
  openings = sung(history, day(2))
  expect openings[0].contains(words)
    and openings[1].contains("kind")
    and openings[2].contains("yesterday")
}

test "only a happy memory is sung with joy" {
  for ending in Ending.all {
    expect Recollection.last_ending(ending).aside().is_glad == (ending == :heard_out)
  }

  for manner in Manner.all {
    expect Recollection.last_manner(manner).aside().is_glad == (manner == :kind)
  }
}
