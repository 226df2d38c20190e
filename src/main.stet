// A lovestruck parking meter that sings terza rima to your car.
import cli
import io
import ./command
import ./description
import ./meter { Meter }
import ./reply

// A parking meter serenades your car. Type "help" once you've parked.
data Options {
  seed: u64?,  // with the same seed and the same input, it sings the same song
}

Options is cli.Cli { seed as "--seed N" }

fn print_all(rows: [Text]) {
  for row in rows { Console.print(row) }
}

fn play(options: Options) {
  print_all(reply.plaque())
  var meter = Meter.new(options.seed else Random.bytes(8).load_le64(0))
  var input = io.stdin()
  Console.print(reply.ask_description)
  described = input.read_line() else return
  print_all(meter.respond(:describe(description.features_in(described.utf8_lossy()))).rows())

  while input.read_line() is some(line) {
    print_all(meter.respond(command.parse(line.utf8_lossy())).rows())
    if meter.has_left { return }
  }

  // The end of the input isn't a departure, so the rest of the song is still owed.
  if not meter.song.is_over() { print_all(meter.respond(:listen(:everything)).rows()) }
}

fn main() -> u8 {
  options = cli.read<Options>("serenade") catch e { return cli.report(e) }
  play(options) catch e { return io.report(1, "serenade: {e}") }
  0
}
