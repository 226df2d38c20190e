// A model of one visit, which is written from the spec. It's told what the driver did, and fails
// the test unless every row that the program printed is true.
import ./details { Detail }
import ./driver { Action, Remark }
import ./ear
import ./freshness { Hearing }
import ./songbook

pub data Witness {
  unread: Deque<Text> = Deque(),  // rows that the program has printed
  features: List<Detail> = [],
  cents: Int = 0,
  songs: List<List<Text>> = [],
  owed: Int = 0,
  leaves_in: Int? = none,
  plan: List<Text> = [],  // the movement that was promised for each line to come
  manner: Text? = none,
  is_gone: Bool = false,
  memories: List<Text> = [],   // how each line that's still due about earlier visits begins
  left_hanging: Text? = none,  // the line that the last song didn't answer
  date: Text = "1970-01-01",
  earlier_songs: List<(Text, List<Text>)> = [],  // each with the date of its visit
  discarded: List<Int> = [],                     // the songs' numbers
  hearing: Hearing = Hearing {},
}

pub fn Witness.see(edit self, rows: [Text]) {
  for row in rows { @unread.push_back(row) }
}

fn Witness.next_row(edit self) -> Text { @unread.pop_front() else "(nothing more was printed)" }

pub fn Witness.expect_row(edit self, row: Str) { expect @next_row() == row }

// Returns the rest of the row.
fn Witness.expect_start(edit self, start: Str) -> Text {
  row = @next_row()
  expect row.first_bytes(start.size) == start
  row[start.size..]
}

pub fn Witness.heard(self) -> Int { @songs.sum(song => song.size) }

// If the driver does nothing more.
pub fn Witness.lines_to_come(self) -> Int { min(@owed, @leaves_in else @owed) }

pub fn dollars(cents: Int) -> Text { "${(F64(cents) / 100.0).to_fixed(2)}" }

pub fn Witness.follow(edit self, action: Action) {
  match action {
    :nickel => @pay(5, lines: 2)
    :dime => @pay(10, lines: 4)
    :quarter => @pay(25, lines: 10)
    :handful => @pay(110, lines: 44)
    :penny => _ = @expect_start("No coin went in.")
    :enter => @hear(@rest_of_stanza())
    :listen(0) => _ = @expect_start("Listen to how many lines?")
    :listen(lines) => @hear(lines)
    :listen_all => @hear(@owed)
    :leave(lines) => @give_notice(lines)
    :stay => @stay()
    :say(remark) => @say(remark)
    :describe(looks) => @describe(driver.stated_in(looks))
    :drive_off => @drive_off()
    :songs => @list_songs()
    :read(number) => @read(number else @numbers_left().last() else 0)
    :discard(number) => @discard(number)
  }
}

// All that the car has heard, on this visit and before it.
pub fn Witness.all_songs(self) -> List<(Text, List<Text>)> {
  @earlier_songs + @songs.map(song => (copy @date, copy song))
}

fn heading(number: Int, date: Str, song: [Text]) -> Text {
  start = "Song {number}, {date}, {song.size} lines"
  if song.any(line => ear.says_farewell(line)) { start } else { "{start}, unfinished" }
}

fn Witness.numbers_left(self) -> List<Int> {
  List.filled_by(@all_songs().size, at => at + 1).filter(number => not @discarded.has(number))
}

const no_such_song = `There's no such song. See "songs".`

fn Witness.list_songs(edit self) {
  songs = @all_songs()
  if @numbers_left().is_empty() { @expect_row("The meter has kept no songs for this car.") }
  for number in @numbers_left() {
    (date, song) = songs[number - 1]
    @expect_row("{heading(number, date, song)}: {song[0]}")
  }
}

fn Witness.discard(edit self, number: Int) {
  if not @numbers_left().has(number) { return @expect_row(no_such_song) }
  if @owed > 0 and number == @all_songs().size {
    return @expect_row("The meter is still singing that one.")
  }

  @discarded.push(number)
  @expect_row("Song {number} is discarded.")
}

fn Witness.read(edit self, number: Int) {
  if not @numbers_left().has(number) { return @expect_row(no_such_song) }
  songs = @all_songs()
  (date, song) = songs[number - 1]
  @expect_row(heading(number, date, song))
  for at, line in song {
    if at % 3 == 0 { @expect_row("") }
    @expect_row("    {line}")
  }

  @expect_row("")
}

pub fn Witness.describe(edit self, features: [Detail]) {
  @features = features
  if features.is_empty() {
    _ = @expect_start("The meter makes out no details")
  } else {
    @expect_row("The meter takes in: {features.map(detail => detail.label).join(", ")}.")
  }

  @expect_status()
}

fn Witness.pay(edit self, cents: Int, lines: Int) {
  answers = if @owed > 0 {
    "Another coin/further time/More time"
  } else if @cents > 0 {
    "An encore/live again"
  } else {
    ""
  }

  if @owed == 0 { @songs.push([]) }
  @cents += cents
  @owed += lines
  @leaves_in = none
  @expect_plan("Clink! {dollars(cents)} buys {lines} lines.")
  expect @plan.has("praise") or @plan.size < 4

  // A dollar's greeting has room for every memory.
  if lines >= 40 and @heard() == 0 {
    expect @plan.count(movement => movement == "greeting") > @memories.size
  }

  @hear(@rest_of_stanza(), answers)
}

fn Witness.give_notice(edit self, lines: Int) {
  if @owed == 0 { return @drive_off() }
  if lines < min(2, @lines_to_come()) {
    _ = @expect_start("The meter needs 2 lines to finish.")
    return
  }

  @leaves_in = lines
  @expect_plan("You give notice.")
  @hear(if lines <= 2 { lines } else { @rest_of_stanza() }, "leaving me/have to go/my notice")
}

fn Witness.stay(edit self) {
  if @leaves_in.take() is none { return @expect_status() }
  @expect_plan("You'll stay.")
  @hear(@rest_of_stanza(), "mean to stay/Not leaving")
}

fn Witness.say(edit self, remark: Remark) {
  if remark.taken_as is some(manner) { @manner = manner }
  if @owed == 0 {
    @expect_row("The meter longs to answer, and has no lines to do it with.")
    return @expect_status()
  }

  before = copy @plan
  @expect_plan("The meter {remark.reaction}.")
  if before[0] == "farewell" or remark is :ask | :chat { expect @plan == before }
  if remark is :insult | :stray {
    expect @plan.count(each => each == "praise") <= before.count(each => each == "praise")
    expect @plan.count(each => each == "jealousy") >= before.count(each => each == "jealousy")
  }

  @hear(@rest_of_stanza(), remark.answers)
}

fn Witness.drive_off(edit self) {
  @is_gone = true
  if @hanging_line() is some(line) {
    @expect_row("The word {ear.quoted_end(line)} hangs in the air, unanswered.")
  }

  @expect_status()
}

pub fn Witness.hanging_line(self) -> Text? { ear.unanswered(try @songs.last()).last() }

fn Witness.rest_of_stanza(self) -> Int { 3 - (@songs.last()?.size else 0) % 3 }

// Reads "praise 2, farewell 1" as praise, praise, farewell.
fn read_plan(summary: Str) -> List<Text> {
  summary.split(',').list().flat_map(part => {
    (movement, count) = part.trim().cut(' ')
    List.filled(count?.to_int() else panic("not a plan: {summary}"), copy movement)
  })
}

fn Witness.expect_plan(edit self, news: Str) {
  @plan = read_plan(@expect_start("{news} It plans ").trim_suffix("."))
  expect @plan.size == @lines_to_come()
  expect @plan.last() == "farewell"
}

fn Witness.expect_status(edit self) {
  if @is_gone {
    how = if @lines_to_come() > 0 { "drive off in mid-song" } else { "drive away" }
    @expect_row("You {how}, having heard {@heard()} of the {@cents * 2 / 5} lines you paid for.")
  } else if @cents == 0 {
    _ = @expect_start("[EXPIRED] The meter is mute")
  } else if @owed == 0 {
    _ = @expect_start("[EXPIRED] Another coin buys an encore")
  } else {
    lines = if @lines_to_come() == 1 { "1 line" } else { "{@lines_to_come().with_commas()} lines" }
    until = if @leaves_in is none { "left" } else { "until you leave" }
    expect read_plan(@expect_start("[{lines} {until}: ").trim_suffix("]")) == @plan
  }
}

// Reads this many lines, or as many as are to come, and then the status. If there are `answers`,
// the first line has one of them, unless it's the goodbye.
fn Witness.hear(edit self, wanted: Int, answers: Str = "") {
  count = min(wanted, @lines_to_come())
  for at in 0..count {
    if at == 0 or @rest_of_stanza() == 3 { @expect_row("") }
    line = @expect_start("    ")
    movement = @plan.remove(0)
    if at == 0 and not answers.is_empty() and not @plan.is_empty() {
      expect (line, answers.split('/').any(words => line.contains(words))) == (line, true)
    } else if movement == "greeting" and @is_memory_due() {
      memory = @memories.remove(0)
      expect line.first_bytes(memory.size) == memory
    } else {
      expect (line, movement_of(line)) == (line, movement)
    }

    expect (line, details.sung_of(line).filter(detail => not @features.has(detail))) == (line, [])
    if @left_hanging.take() is some(hanging) {
      expect ear.sound(line) == ear.sound(hanging) and ear.end_word(line) != ear.end_word(hanging)
    }

    @hearing.expect_freshest(line, @features.map(detail => detail.feature()))
    @songs[@songs.size - 1].push(line)
    @owed -= 1
    @leaves_in = @leaves_in.map(lines => lines - 1)
  }

  if count > 0 {
    @expect_row("")
    if @lines_to_come() == 0 { ear.expect_whole_song(@songs[@songs.size - 1]) }
  }

  @is_gone = @leaves_in is not none and @lines_to_come() == 0
  @expect_status()
}

// Only a visit's first song recalls, and it says hello first if its greeting has room for both.
fn Witness.is_memory_due(self) -> Bool {
  is_hello = @heard() == 0 and @plan.has("greeting")
  @songs.size == 1 and not is_hello and not @memories.is_empty()
}

const topics: Map<Text, Text> =
  Map.of(songbook.lines, line => (copy line.words, copy line.topic.name))

fn movement_of(line: Str) -> Text {
  topic = topics.get(line) else return "an aside"
  if topic is "parting" | "goodbye" { "farewell" } else { topic }
}
