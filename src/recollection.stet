// What the meter sings about a car's earlier visits.
import time
import ./aside { Aside }
import ./visit { Ending, Manner, Visit }

pub type Recollection =
  | last_ending(Ending)
  | last_manner(Manner)
  | absence(days: Size, since: time.Date)
  | visit_number(Int)  // counting this one

pub spec fn is_true(recalled: Recollection, history: [Visit], today: time.Date) -> Bool {
  last = history.last() else return false
  match recalled {
    :last_ending(ending) => last.ending == ending
    :last_manner(manner) => last.manner == manner
    :absence(days, since) =>
      since == last.arrival.date and since.day_number() + days == today.day_number()
    :visit_number(number) => number == history.size + 1
  }
}

// A short song has room for only the first few, so the most pointed come first.
pub fn recall(history: [Visit], today: time.Date) -> List<Recollection> {
  claim every recalled in result { is_true(recalled, history, today) }
  claim result.is_empty() == history.is_empty()

  // A returning car's visits are all counted, and its last ending and words are never left out.
  claim if history.last() is some(last) {
    result.has(:visit_number(history.size + 1))
      and result.has(:last_ending(last.ending))
      and if last.manner is some(manner) { result.has(:last_manner(manner)) }
  }

  // The car is never told that it stayed away on a day when it came.
  claim every recalled in result {
    if recalled is :absence(days, _) {
      every each in history {
        not (0 <= today.day_number() - each.arrival.date.day_number() < days)
      }
    }
  }

  var found = List<Recollection>()
  last = history.last() else return found
  if last.ending != :heard_out { found.push(:last_ending(last.ending)) }
  if last.manner is some(manner) { found.push(:last_manner(manner)) }

  // If the calendar has gone backward, there may be nothing true to say about the wait.
  since = last.arrival.date
  came_meanwhile = history.any(
    each => 0 < time.days_between(since, each.arrival.date)
      and 0 <= time.days_between(each.arrival.date, today)
  )
  if not came_meanwhile and Size.of(time.days_between(since, today)) is some(days) {
    found.push(:absence(days, since))
  }

  found.push(:visit_number(history.size + 1))
  if last.ending == :heard_out { found.push(:last_ending(:heard_out)) }
  found
}

pub fn Recollection.aside(self) -> Aside {
  match self {
    :last_ending(:paid_nothing) => sad("Last time you paid me naught.")
    :last_ending(:heard_out) => glad("Last time you heard me out!")
    :last_ending(:left_early) => sad("Last time you left too soon.")
    :last_ending(:broke_off) => sad("Last time you fled mid-song.")
    :last_manner(:kind) => glad("Last time your words were kind!")
    :last_manner(:cruel) => sad("Last time your words were cruel.")
    :absence(days, since) => absence(days, since)
    :visit_number(number) => glad(nth_visit(number))
  }
}

// Says whether a line begins with the words for this memory.
pub fn Recollection.is_told_by(self, line: Str) -> Bool {
  @aside().openings.any(opening => line.starts_with(opening))
}

fn glad(opening: Str) -> Aside { Aside { is_glad: true, openings: [opening] } }

fn sad(opening: Str) -> Aside { Aside { is_glad: false, openings: [opening] } }

// Few numbers scan, so a long absence is given roundly, and never overstated.
fn absence(days: Size, since: time.Date) -> Aside {
  match days {
    0 => glad("Again, the selfsame day!")
    1 => glad("You came just yesterday!")
    2..=6 => sad(pined_since(since.weekday()))
    7..=13 => sad("A whole long week I pined.")
    14..=61 => sad("For weeks you stayed away.")
    62..=730 => sad("For months you stayed away.")
    else => sad("For years you stayed away.")
  }
}

table pined_since(weekday: Int) -> Str {
  1    => "Since Monday I have pined."
  2    => "Since Tuesday I have pined."
  3    => "Since Wednesday I have pined."
  4    => "Since Thursday I have pined."
  5    => "Since Friday I have pined."
  6    => "Since Saturday I've pined."
  else => "Since Sunday I have pined."
}

table nth_visit(number: Int) -> Str {
  2    => "Your second visit, love!"
  3    => "Your third time at my curb!"
  4    => "Your fourth time at my curb!"
  5    => "Your fifth time at my curb!"
  6    => "Your sixth time at my curb!"
  7    => "Your seventh visit, love!"
  8    => "Your eighth time at my curb!"
  9    => "Your ninth time at my curb!"
  10   => "Your tenth time at my curb!"
  else => "Ten visits, love, and more!"
}
