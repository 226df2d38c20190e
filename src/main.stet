// A lovestruck parking meter that sings terza rima to your car.
import cli
import io
import settings
import system
import time
import uuid
import zone
import ./album
import ./command { Command }
import ./description
import ./feature { Feature }
import ./marks
import ./memory
import ./meter { Meter }
import ./reply
import ./visit { Arrival, Plate, Visit }

// A parking meter serenades your car. Type "help" once you've parked.
data Options {
  memory: cli.File?,  // where visits are remembered, in place of ~/.local/state/serenade
  date: time.Date?,   // park on this day, and not today
  seed: u64?,         // with the same seed, memory and input, it sings the same song
  songs: Text?,       // print all of this car's songs, and don't park
}

Options is cli.Cli {
  memory as "--memory FILE",
  date as "--date YYYY-MM-DD",
  seed as "--seed N",
  songs as "--songs PLATE"
}

// The narrator and the song are both given the whole of what the memory holds for this plate.
claim before memory.history(_, plate) {
  (last ask_plate returned some(typed) and typed == plate)
    or (last plate_in_option returned some(named) and named == plate)
}

claim before reply.recognition(history) { last memory.history returned found and found == history }
claim before Meter.new(_, history, _) { last memory.history returned found and found == history }

// The memory changes only by recording the meter's own account of this car's visit.
claim never uses files except [files.read, io.make_private_folders, memory.save]

claim before memory.save(_, saved) {
  last Meter.visit returned account
    and account == saved
    and last ask_plate returned some(plate)
    and saved.arrival.plate == plate
}

// Every turn goes through the one function that saves it.
claim never uses Meter.respond except [Session.take_turn]

fn state_folder() -> Path {
  settings.path("XDG_STATE_HOME/serenade")
    else settings.path("HOME/.local/state/serenade")
    else fail settings.invalid("HOME", "it isn't set, so name a file with --memory")
}

fn memory_file(options: Options) -> Path {
  if options.memory is some(named) { named.path() } else { "{state_folder()}/visits.json" }
}

// Returns the exit code.
fn report_unreadable(file: Path, reason: LogLine) -> u8 {
  io.report(1, "serenade: the meter's memory, {file}, can't be read: {reason}")
}

fn today() -> time.Date { zone.local(system.time_zone()).to_local(Clock.now()).date }

fn print_all(rows: [Text]) {
  for row in rows { Console.print(row) }
}

// What isn't UTF-8 is read as Latin-1, which keeps plates with different bytes apart.
fn decode(line: [u8]) -> Text { line.utf8() else line.map(byte => "{Char(byte)}").join("") }

// Returns none if the player gives up instead of answering.
fn ask(edit input: io.Reader, question: Str) -> Text? {
  loop {
    Console.print(question)
    answer = decode(try input.read_line())
    match marks.read_line(answer).words() {
      ["help"] => print_all(reply.help())
      ["features"] => print_all(reply.known_features())
      ["quit"] => return none
      else => return answer
    }
  }
}

fn ask_plate(edit input: io.Reader) -> Plate? {
  loop {
    if visit.read_plate(try ask(edit input, reply.ask_plate)) is some(plate) { return plate }
  }
}

fn ask_description(edit input: io.Reader, last: Visit?) -> Text? {
  // What would be done once the car is described is never taken for its description.
  claim if succeeds and result is some(typed) and command.parse(typed) returns meant {
    meant is not :list_songs | :read(_) | :discard(_) | :feed(_) | :leave(_) | :drive_off
  }

  loop {
    answer = try ask(edit input, reply.ask_description(last))
    if not command.needs_described_car(answer) { return answer }
    Console.print(reply.describe_first)
  }
}

fn ask_features(edit input: io.Reader, last: Visit?) -> List<Feature>? {
  answer = try ask_description(edit input, last)
  if last is some(known) and answer.is_blank() { return known.features }
  description.features_in(answer)
}

// A visit in progress, with the file that it's remembered in.
type Session { meter: Meter, file: Path, is_unsaved: Bool = false }

fn Session.take_turn(edit self, command: Command) {
  claim Meter.respond.calls.size == 1
  claim after Meter.respond(_, _) returned _ { Meter.visit called and memory.save called }

  rows = @meter.respond(command).rows()

  // However the program ends, a discard that was confirmed is kept, and a line that's kept was
  // heard.
  if command is :discard(_) {
    @save()
    print_all(rows)
  } else {
    print_all(rows)
    @save()
  }
}

// A failure to save doesn't stop a song that's been paid for. The next turn tries again.
fn Session.save(edit self) {
  memory.save(@file, @meter.visit()) catch e {
    if not @is_unsaved {
      io.print_error("serenade: this visit can't be remembered: {e}")
    }

    @is_unsaved = true
    return
  }

  @is_unsaved = false
}

// The end of the input isn't a departure, so the rest of the song is still owed.
fn Session.finish(edit self) {
  claim @meter.has_left == old @meter.has_left or old @meter.song.is_leaving
  claim @meter.has_left or @meter.song.is_over()

  if not @meter.has_left and not @meter.song.is_over() { @take_turn(:listen(:everything)) }
}

// Returns the exit code.
fn play(options: Options) -> u8 {
  claim if succeeds {
    after Meter.new(_, _, _) returned _ { Session.finish called }
  }

  file = memory_file(options)
  if options.memory is none { io.make_private_folders(state_folder()) }
  var input = io.stdin()
  print_all(reply.plaque())
  plate = ask_plate(edit input) else return 0
  arrival = Arrival { id: "{uuid.v4(Random.bytes(16))}", plate, date: options.date else today() }
  history = memory.history(file, plate) catch e { return report_unreadable(file, "{e}") }
  print_all(reply.recognition(history))
  features = ask_features(edit input, history.last()) else return 0

  meter = Meter.new(options.seed else Random.bytes(8).load_le64(0), history, arrival)
  var session = Session { meter, file }
  session.take_turn(:describe(features))
  while not session.meter.has_left and input.read_line() is some(line) {
    session.take_turn(command.parse(decode(line)))
  }

  session.finish()
  if session.is_unsaved { 1 } else { 0 }
}

// The plate is read from the bytes that were typed, as it is at the prompt.
fn plate_in_option(typed: Str) -> Plate? { visit.read_plate(decode(system.raw_name_bytes(typed))) }

// Returns the exit code.
fn print_songs(options: Options, typed: Str) -> u8 {
  // It writes nothing, and reads no input.
  claim never uses files except [files.read]
  claim never uses Stdin

  // The songs are those of the visits that the memory has for this plate.
  claim before album.of(history) { last memory.history returned found and found == history }

  plate = plate_in_option(typed)
    else return cli.report(cli.invalid("serenade", "--songs needs a license plate"))
  file = memory_file(options)
  history = memory.history(file, plate) catch e { return report_unreadable(file, "{e}") }
  print_all(album.of(history).in_full())
  0
}

fn main() -> u8 {
  options = cli.read<Options>("serenade") catch e { return cli.report(e) }
  {
    if options.songs is some(plate) { print_songs(options, plate) } else { play(options) }
  } catch e {
    io.report(1, "serenade: {e}")
  }
}
