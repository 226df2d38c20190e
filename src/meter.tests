// Plays generated visits, and compares what's printed with a model of the spec.

import time
import ./driver { Action, Actions, Looks, Remark }
import ./details
import ./ear
import ./songbook { Topic }
import ./witness { Witness }

fn new_meter(seed: u64) -> Meter {
  Meter.new(seed, [], Arrival { id: "", plate: "a", date: time.date(Moment.epoch()) })
}

// The lines that a row plans for, whether it's an announcement or the status in brackets.
fn lines_planned(row: Str) -> Int? {
  plan = if row.starts_with("[") { row.cut(':').1 } else { row.cut_text("It plans").1 }
  (try plan).words().filter_map(word => word.trim_chars(ascii_set(",.]")).to_int()).sum()
}

// Fails the test unless each plan in these rows adds up to the verse that follows it.
fn expect_true_plans(rows: [Text]) {
  for at, row in rows {
    if lines_planned(row) is some(lines) {
      expect (row, lines) == (row, ear.verse_in(rows[at..].join("\n")).size)
    }
  }
}

test "every plan adds up to what's heard if the driver does nothing more" (actions: Actions) {
  var meter = new_meter(1)
  for action in [Action.quarter] + actions {
    if meter.has_left { break }
    var rows = meter.respond(command.parse(action.typed())).rows()
    var left_alone = copy meter
    if not meter.has_left { rows += left_alone.respond(:listen(:everything)).rows() }
    expect_true_plans(rows)
  }
}

// Plays until the driver has gone or has nothing more to do, and then hears any song out.
fn expect_true_visit(actions: [Action], seed: u64) {
  var meter = new_meter(seed), model = Witness {}
  for action in actions + [Action.listen_all] {
    if model.is_gone { break }
    model.see(meter.respond(command.parse(action.typed())).rows())
    model.follow(action)
    expect model.unread.is_empty()
    expect meter.has_left == model.is_gone
    expect meter.sung == model.heard()
    expect meter.transcripts.size == model.songs.size
    for at, song in model.songs {
      expect meter.transcripts[at].lines == song
      expect meter.transcripts[at].is_finished == ear.says_farewell(song[song.size - 1])
    }
  }
}

test "any visit gets whole songs of the right lengths, about the right car, with true notes" (
  looks: Looks,
  actions: List<Action>,
  seed: u64,
) {
  expect_true_visit([Action.describe(looks)] + actions, seed)
}

test "reading after every turn changes no other reply, and nothing that's saved" (
  actions: Actions,
  seed: u64,
) {
  var plain = new_meter(seed), reader = new_meter(seed)
  for action in [Action.quarter] + actions + [Action.listen_all] {
    if plain.has_left { break }
    for line in ["songs", "read", "read 1", "read 99"] { _ = reader.respond(command.parse(line)) }
    next = command.parse(action.typed())
    expect reader.respond(next).rows() == plain.respond(next).rows()
    expect reader.visit() == plain.visit()
  }
}

// A generated visit seldom meets a song's last few lines in every way, so this tries them all.
test "any three actions can follow a short song's first stanza" {
  choices: List<Action> = [
    :nickel,
    :enter,
    :listen(1),
    :listen(5),
    :leave(1),
    :leave(2),
    :leave(4),
    :stay,
    :say(:flatter),
    :say(:insult),
    :drive_off,
  ]
  coin = each(Action.dime, :quarter)
  for first in choices {
    for second in choices {
      for third in choices { expect_true_visit([coin, first, second, third], seed: 1) }
    }
  }
}

// A generated visit is seldom cruel just as a long song's praise is running out.
test "cruel words or a rival can come after any line of a song" {
  coin = each(Action.quarter, :handful)
  remark = each(Remark.insult, :stray)
  for heard in 0..42 {
    expect_true_visit([coin] + List.filled(heard, Action.listen(1)) + [Action.say(remark)], seed: 1)
  }
}

// The reply to the last of these lines.
fn reply_after(typed: [Str]) -> Reply {
  var meter = new_meter(1), last = Reply {}
  for line in typed { last = meter.respond(command.parse(line)) }
  last
}

fn plan_after(typed: [Str]) -> Text { reply_after(typed).announcement?.plan.summary() else "" }

test "a mood outlasts a coin, and an apology undoes it" {
  expect plan_after(["dollar", "", "dime"]) == "praise 21, jealousy 14, farewell 3"
  expect plan_after(["dollar", "shut up", "dime"]) == "praise 7, jealousy 28, farewell 3"
  expect plan_after(["dollar", "shut up", "sorry"]) == "praise 19, jealousy 12, farewell 3"
}

test "cruel words or a rival bring no praise back, and are still taken to heart" {
  said = each("I hate you", "I prefer the garage")
  late = ["dollar", "", "", "", "", "", "", said]
  expect plan_after(late) == "praise 2, jealousy 14, farewell 3"
  expect plan_after(late + ["dollar"]) == "praise 11, jealousy 42, farewell 3"
  expect plan_after(["5 dollars", "listen 115", said]) == "praise 1, jealousy 78, farewell 3"
}

test "notice hurries the song on, and never takes it back" {
  expect plan_after(["dollar", "listen 25", "leave in 5"]) == "jealousy 4, farewell 1"
}

test "no remark changes a farewell that has begun" {
  expect plan_after(["dollar", "listen 34", each(Remark.all).typed]) == "farewell 3"
}

test "the meter rejoices at good news, and grieves at bad" {
  (said, cry) = each(
    ("dime", Topic.joy),
    ("I love you", Topic.joy),
    ("sorry", Topic.joy),
    ("leave", Topic.woe),
    ("shut up", Topic.woe),
    ("I love my garage", Topic.woe),
  )
  expect reply_after(["quarter", said]).verses[0].topic == cry
}

// The lines that a red van hears on each of ten visits for a quarter.
fn ten_quarter_visits(seed_of: fn(Int) -> u64, days_apart: Int) -> List<List<Text>> {
  var history = List<Visit>(), heard = List<List<Text>>()
  for number in 0..10 {
    date = time.date(Moment.epoch() + 24h * number * days_apart)
    arrival = Arrival { id: "{number}", plate: "van", date }
    var meter = Meter.new(seed_of(number), history, arrival), rows = List<Text>()
    for line in ["describe a red van", "quarter", "listen all"] {
      rows += meter.respond(command.parse(line)).rows()
    }

    heard.push(ear.verse_in(rows.join("\n")))
    history.push(meter.visit())
  }

  heard
}

test "in ten quarter visits a red van averages under 5 repeats, and is praised on each" {
  days_apart = each(0, 1, 7)
  seed_step = each(0, 1)  // With 0, every visit has the same seed.
  runs = 20
  var repeats = 0, praises = 0
  for run in 0..runs {
    visits = ten_quarter_visits(number => u64(run * 10 + number * seed_step), days_apart)
    for song in visits {
      ear.expect_whole_song(song)
      praised = song.count(line => not details.sung_of(line).is_empty())
      expect praised > 0
      praises += praised
    }

    // A line with only its feature swapped is a repeat too.
    lines = visits
      .flat_map(song => song)
      .map(line => line.lower_ascii().replace("coat of red", "*").replace("vanly build", "*"))
    expect lines.size == 100
    repeats += lines.size - Set.of(lines).size
  }

  expect repeats < 5 * runs
  expect praises >= 20 * runs
}
