// Runs the real main on a simulated machine, with its memory in m.json. The tests that use these
// helpers are in scenes/, with a file for each subject.
import server/scenarios { CommandResult, HostProcess, read_file, run_command, start_command }

pub fn on_a_machine(scene: fn()) { scenarios.run(main, autostart: false, scene) }

// Types these lines, and then ends the input.
pub fn run(typed: [Str], options: Str = "", memory: Str = "m.json") -> CommandResult {
  run_command("--memory {memory} {options}", input: as_input(typed))
}

pub fn as_input(typed: [Str]) -> Text { typed.map(line => "{line}\n").join("") }

// Parks and describes a car, types these lines, and returns all that was printed. Fails the test if
// the program reports any trouble.
pub fn visit(
  typed: [Str],
  car: Str = "a red van",
  plate: Str = "LUV 123",
  options: Str = "--seed 1",
) -> Text {
  result = run([plate, car] + typed, options)
  expect (result.exit_code, result.stderr) == (0, "")
  result.stdout
}

// The options for a visit on this day of January 2027.
pub fn on_day(day: Int, seed: Int = 1) -> Text { "--date 2027-01-{day.zero_pad(2)} --seed {seed}" }

// What a visit printed after the car was first described.
pub fn replies_in(printed: Str) -> Text {
  printed.cut_text("Try \"quarter\".\n").1 else panic("the meter begins unfed")
}

// Leaves the program waiting for a plate.
pub fn start(options: Str = "") -> HostProcess { start_command("--memory m.json {options}") }

pub fn type_and_wait(process: HostProcess, typed: [Str]) {
  process.type_text(as_input(typed))
  expect process.wait_for_exit(1s) is none
}

// Types these lines and ends the input, without waiting for the program.
pub fn type_and_end(process: HostProcess, typed: [Str]) {
  process.type_text(as_input(typed))
  process.close_input()
}

// Parks LUV 123, which is red, and leaves its visit waiting for more input.
pub fn park_and_wait(typed: [Str], options: Str = "") -> HostProcess {
  process = start(options)
  type_and_wait(process, ["LUV 123", "red"] + typed)
  process
}

// What the meter says of a car, without parking it.
pub fn recognition(plate: Str) -> Text { run([plate]).stdout.lines()[4..].join("\n") }

// What --songs prints, given input that would park a car.
pub fn songs_of(plate: Str) -> Text {
  before = read_file("m.json")
  result = run(["LUV 123", "red", "dime"], "--songs '{plate}'")
  expect (result.exit_code, result.stderr) == (0, "")
  expect read_file("m.json") == before
  result.stdout
}

// The rows that `songs` printed, up to each one's first line.
pub fn headings_in(printed: Str) -> List<Text> {
  printed.lines().filter(row => row.starts_with("Song ")).map(row => copy row.cut(':').0)
}

// Leaves LUV 123 with a finished song, an unfinished encore and a rhyme for "air".
pub fn wagons_first_visit() -> Text {
  typed = "songs/read/dime/songs/read/dime/listen all/read 1/quarter/songs/read 3/read 0/drive off"
  replies_in(visit(typed.split('/').list(), car: "a green wagon with fins", options: on_day(9)))
}

pub const no_songs = "The meter has kept no songs for this car.\n"
pub const no_such_song = "There's no such song. See \"songs\".\n"
pub const not_all_kept = "Some earlier songs weren't kept.\n"
pub const left_unpaid = "You drive away, having heard 0 of the 0 lines you paid for.\n"
pub const leaving_when = "Leaving when? Try \"leave\", or \"leave in 5\" for five more lines.\n"

pub const no_coin =
  "No coin went in. Just name one. A nickel buys 2 lines, a dime 4, a quarter 10, a dollar 40.\n"
