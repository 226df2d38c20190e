// Plays generated visits, and compares what's printed with a model of the spec.

import ./ear

type Count = Int where 0 <= it <= 7

type Action =
  | nickel
  | dime
  | quarter
  | enter
  | listen(Count)
  | leave(Count)
  | stay
  | flatter
  | insult
  | chat

type Actions = List<Action> where it.size <= 12

fn Action.typed(self) -> Text {
  match self {
    :nickel => "nickel"
    :dime => "dime"
    :quarter => "quarter"
    :enter => ""
    :listen(lines) => "listen {lines}"
    :leave(lines) => "leave in {lines}"
    :stay => "stay"
    :flatter => "you're lovely"
    :insult => "shut up"
    :chat => "it's Tuesday"
  }
}

// Counts lines, and knows nothing of verse.
type Model { songs: List<Int> = [], owed: Int = 0, leaves_in: Int? = none, is_gone: Bool = false }

fn Model.hear(edit self, lines: Int) {
  for _ in 0..lines {
    if @owed == 0 or @is_gone { return }
    @songs[@songs.size - 1] += 1
    @owed -= 1
    if @leaves_in is some(left) {
      @leaves_in = left - 1
      @is_gone = left == 1 or @owed == 0
    }
  }
}

fn Model.hear_stanza(edit self) { @hear(3 - (@songs.last() else 0) % 3) }

fn Model.pay(edit self, lines: Int) {
  if @owed == 0 { @songs.push(0) }
  @owed += lines
  @leaves_in = none
  @hear_stanza()
}

fn Model.act(edit self, action: Action) {
  match action {
    :nickel => @pay(2)
    :dime => @pay(4)
    :quarter => @pay(10)
    :enter | :flatter | :insult | :chat => @hear_stanza()
    :listen(lines) => @hear(lines)
    :stay => if @leaves_in.take() is not none { @hear_stanza() }
    :leave(_) if @owed == 0 => @is_gone = true
    :leave(lines) => if lines >= min(2, min(@owed, @leaves_in else 2)) {
      @leaves_in = lines
      if lines <= 2 { @hear(lines) } else { @hear_stanza() }
    }
  }
}

// Each is a way to describe a feature, and a word that any praise of it would have.
const details: List<(Text, Text)> = [
  ("rusty", "rust"),
  ("a sunroof", "roof"),
  ("fuzzy dice", "dice"),
  ("chrome", "chrome"),
]

// The lines that a row plans for, whether it's an announcement or the status in brackets.
fn lines_planned(row: Str) -> Int? {
  plan = if row.starts_with("[") { row.cut(':').1 } else { row.cut_text("It plans").1 }
  (try plan).words().filter_map(word => word.trim_chars(ascii_set(",.]")).to_int()).sum()
}

// Fails the test unless each plan in these rows adds up to the verse that follows it.
fn expect_true_plans(rows: [Text]) {
  for at, row in rows {
    if lines_planned(row) is some(lines) {
      expect (row, lines) == (row, ear.verse_in(rows[at..].join("\n")).size)
    }
  }
}

test "every plan adds up to what's heard if the driver does nothing more" (actions: Actions) {
  var meter = Meter.new(1, [], time.date(Moment.epoch()))
  for action in [Action.quarter] + actions {
    if meter.has_left { break }
    var rows = meter.respond(command.parse(action.typed())).rows()
    var left_alone = copy meter
    if not meter.has_left { rows += left_alone.respond(:listen(:everything)).rows() }
    expect_true_plans(rows)
  }
}

test "any visit gets whole songs of the right lengths, about the right car" (
  actions: List<Action>,
  has_detail: [Bool; 4],
  seed: u64,
) {
  var described = "describe a car"
  for at, (detail, _) in details {
    described += if has_detail[at] { ". {detail}" } else { ". no {detail}" }
  }

  var meter = Meter.new(seed, [], time.date(Moment.epoch())), model = Model {}
  var printed = meter.respond(command.parse(described)).rows()
  for action in actions {
    if model.is_gone { break }
    printed += meter.respond(command.parse(action.typed())).rows()
    model.act(action)
    expect meter.has_left == model.is_gone
    expect meter.sung == model.songs.sum()
  }

  if not model.is_gone {
    printed += meter.respond(:listen(:everything)).rows()
    model.hear(model.owed)
  }

  verse = ear.verse_in(printed.join("\n"))
  expect verse.size == model.songs.sum()

  var start = 0
  for size in model.songs {
    ear.expect_whole_song(verse[start..start + size])
    start += size
  }

  for at, (_, word) in details {
    expect has_detail[at]
      or not verse.any(
        line => line.contains(" {word} ") or line.contains(" {word},") or line.contains(" {word}.")
      )
  }
}
