// A model of what the meter should remember of a car, and of the words that are true of it.
import time
import ./details { Detail }
import ./ear
import ./witness { Witness }

// Days are counted from 2027-01-09, which was a Saturday.
pub data PastVisit { day: Int, seen: Witness }

pub fn date_of(day: Int) -> time.Date {
  time.Date.of(2027, 1, 9)?.plus_days(day) else panic("that's a date")
}

table Outcome | noted: Str                       | sung: Str {
  unpaid      | "you paid nothing"               | "Last time you paid me naught."
  fled        | "you left in mid-song"           | "Last time you fled mid-song."
  cut_short   | "you gave notice and left early" | "Last time you left too soon."
  complete    | "you heard the song out"         | "Last time you heard me out!"
}

fn outcome_of(seen: Witness) -> Outcome {
  if seen.cents == 0 { return :unpaid }
  if seen.lines_to_come() > 0 { return :fled }
  if seen.owed > 0 { :cut_short } else { :complete }
}

const weekdays: List<Text> = ["Satur", "Sun", "Mon", "Tues", "Wednes", "Thurs", "Fri"]

fn absence(past: [PastVisit], today: Int) -> Text? {
  since = (try past.last()).day
  days = today - since
  if days < 0 or past.any(each => since < each.day <= today) { return none }
  if days == 0 { return "Again, the selfsame day!" }
  if days == 1 { return "You came just yesterday!" }
  if days < 7 { return "Since {weekdays[since.floor_mod(7)]}day I" }
  if days < 14 { return "A whole long week" }

  // Any two months have gone by in 62 days, and any two years in 731.
  "For {if days < 62 { "weeks" } else if days < 731 { "months" } else { "years" }} you stayed away."
}

const ordinals: List<Text> = [
  "first", "second", "third", "fourth", "fifth", "sixth", "seventh", "eighth", "ninth", "tenth",
]

// How each line that recalls these visits begins, in the order that they're due.
fn memories(past: [PastVisit], today: Int) -> List<Text> {
  last = past.last() else return []
  outcome = outcome_of(last.seen)
  ending: Text = outcome.sung
  count = ordinals.get(past.size).map(nth => "Your {nth} ") else "Ten visits, love, and more!"
  others = [
    last.seen.manner.map(manner => "Last time your words were {manner}"),
    absence(past, today),
    some(count),
  ].filter_map(memory => memory)

  if outcome == :complete { others + [ending] } else { [ending] + others }
}

// A line hangs until the car hears another.
fn still_hanging(past: [PastVisit]) -> Text? {
  var hanging: Text? = none
  for each in past {
    if each.seen.heard() > 0 { hanging = each.seen.hanging_line() }
  }

  hanging
}

// Reads what the narrator says once the plate is known, and returns a witness for the rest.
pub fn expect_recognized(rows: [Text], past: [PastVisit], today: Int) -> Witness {
  var model = Witness {
    memories: memories(past, today),
    date: "{date_of(today)}",
    earlier_songs: past.last()?.seen.all_songs() else [],
    discarded: past.last()?.seen.discarded else [],
  }

  model.see(rows)
  if past.last() is some(last) {
    visits = if past.size == 1 { "1 earlier visit" } else { "{past.size} earlier visits" }
    paid = witness.dollars(past.sum(each => each.seen.cents))
    lines = past.sum(each => each.seen.heard())
    model.expect_row("The meter remembers you: {visits}, {paid} paid, {lines} lines sung.")
    model.expect_row("Last time, on {date_of(last.day)}, {outcome_of(last.seen).noted}.")
    model.left_hanging = still_hanging(past)
    model.hearing = last.seen.hearing.on_return(model.left_hanging)
    if model.left_hanging is some(line) {
      model.expect_row("It has been saving a rhyme for {ear.quoted_end(line)} ever since.")
    }
  } else {
    model.expect_row("The meter has never seen this car before, and is smitten.")
  }

  labels = last_features(past).map(detail => detail.label).join(", ")
  model.expect_row(
    if labels.is_empty() {
      "Describe your car, as in \"a rusty red hatchback with fuzzy dice\"."
    } else {
      "Describe your car, or press Enter if it still has: {labels}."
    }
  )
  model
}

pub fn last_features(past: [PastVisit]) -> List<Detail> {
  (past.last() else return []).seen.features
}
