// The questions about the plate and the car, and help.
import server/scenarios { read_file, read_file_bytes, write_file }
import ../driver { Actions, Looks }
import ../main { left_unpaid, no_coin, on_a_machine, on_day, recognition, run, visit }
import ../typing { Style }
import ./memories

test "help, features and quit aren't a plate or a description" with scenarios {
  (help, features, quit) = each(
    ("help", "features", "quit"),
    ("Help", "Features", "Quit"),
    ("HELP!", " FEATURES? ", "QUIT."),
    ("\"help\"", "“features”", "'quit'"),
  )
  on_a_machine(() => {
    ways_to_give_up: List<List<Str>> = [[], [quit, "A", "red"], ["A"], ["A", quit, "red"]]
    for typed in ways_to_give_up {
      expect run(typed).exit_code == 0
      expect read_file("m.json") is none
    }

    printed = run([help, features, " - ", "A", help, features, "red", help, features]).stdout
    expect printed.count("take your notice back") == 3 and printed.count("knows these words") == 3
    expect printed.count("The meter takes in: red paint.") == 1
    expect recognition("A").contains("1 earlier visit, $0.00 paid, 0 lines sung")
  })
}

test "\"Quit\" at the description's prompt doesn't make the meter forget the car" with scenarios {
  on_a_machine(() => {
    _ = visit(["dime"])
    before = recognition("LUV 123")
    _ = visit([], car: "Quit")
    expect recognition("LUV 123") == before
  })
}

test "help tells how to read and discard" with scenarios {
  on_a_machine(() => {
    rows = visit(["help"]).lines().map(row => copy row)
    for start in ["songs ", "read, read 2 ", "discard 2 ", "--songs PLATE "] {
      expect rows.any(row => row.starts_with(start))
    }
  })
}

const describe_first = "Describe your car first, or type \"quit\".\n"

test "a command in place of a description doesn't make the meter forget the car" with scenarios {
  question = "Describe your car, or press Enter if it still has: red paint, a van's build, dice.\n"
  commands = "songs/read/read 1/discard/Discard one./quarter/2 dimes and a nickel/leave/drive off"
  on_a_machine(() => {
    _ = visit(["dollar", "leave"], car: "a red van with dice", options: on_day(9))
    saved = read_file("m.json")
    refused = run("LUV 123/{commands}/quit".split('/').list(), on_day(9))
    expect refused.stdout.ends_with("early.\n{question}" + "{describe_first}{question}".repeat(9))
    expect refused.exit_code == 0 and read_file("m.json") == saved

    expect run(["LUV 123", "songs", "", "songs", "leave"], on_day(9)).stdout.ends_with("""
      {question}{describe_first}{question}The meter takes in: red paint, a van's build, dice.
      [EXPIRED] The meter is mute until it's fed. Try "quarter".
      Song 1, 2027-01-09, 5 lines: A meter, humbly, begs to say hello.
      {left_unpaid}
      """)
  })
}

// What a driver may try before describing the car, with a # for any number.
const early_commands: List<Text> = """
  songs/Songs?/read/read #/read -#/read #.5/read #,000/read ten/discard/discard #/Discard -#.
  discard .#/discard #?/discard two/nickel/here's a dime, dear/99 dollars/leave/leave in #/exit
  I must go/goodbye/goodbye in # lines/ok bye/I want to leave/drive off/drive away/drive off now
  """.split_in(ascii_set("/\n"))
  .map(line => copy line)

type EarlyCommands = List<(u8, u64, Style)> where it.size <= 6

test "commands before the description are refused, and change nothing that follows or is saved" (
  early: EarlyCommands,
  looks: Looks?,
  actions: Actions,
) with scenarios {
  tried = early.map(((choice, number, style)) => {
    style.retype(early_commands[choice % early_commands.size].replace("#", "{number % 1000}"))
  })

  described = looks.map(each => driver.description_of(each)) else ""
  rest = [described] + actions.map(action => action.typed())
  question = "Describe your car, or press Enter if it still has: red paint, a van's build.\n"
  plate: List<Text> = ["LUV 123"]
  on_a_machine(() => {
    write_file("m.json", memories.two_collections)
    _ = run(plate + tried, on_day(9))
    expect read_file_bytes("m.json") == memories.two_collections

    hasty = run(plate + tried + rest, on_day(9)).stdout
    write_file("m.json", memories.two_collections)
    patient = run(plate + rest, on_day(9)).stdout
    expect hasty
      == patient.replace(question, question + "{describe_first}{question}".repeat(early.size))
  })
}

test "a command is still a plate, and a description can still name a coin" with scenarios {
  question = "Describe your car, as in \"a rusty red hatchback with fuzzy dice\".\n"
  typed = ["SONGS", "dollar", "A van with a quarter panel dent", "leave"]
  on_a_machine(() => {
    expect run(typed).stdout.ends_with("""
      The meter has never seen this car before, and is smitten.
      {question}{describe_first}{question}The meter takes in: a van's build, a dent.
      [EXPIRED] The meter is mute until it's fed. Try "quarter".
      {left_unpaid}
      """)
  })
}

const help_page = """
  quarter, 2 dimes, ...   feed the meter a nickel, a dime, a quarter or a dollar
  (Enter)                 hear the next stanza
  listen 5, listen all    hear that many lines
  you're so sweet         answer back in any words, after "say" if they're a command
  leave, leave in 7       give notice: 2 lines, or as many more as you like
  stay                    take your notice back, as another coin also does
  drive off               go at once, whatever is left unsung
  describe a red van      describe your car afresh
  features                list what the meter can praise
  songs                   list the songs that your car has heard
  read, read 2            read the latest song, or that one, for free
  discard 2               take that song out of your collection for good, for free
  --songs PLATE           start the program with this to print all of a car's songs
  """

const known_words = """
  The meter knows these words, and others like them:
  red, blue, green, yellow, white, black, silver, gray, gold, orange
  brown, pink, purple, beige, dirty, shiny, old, new, small, big
  electric, diesel, manual, loud, convertible, pickup, van, hatchback, wagon, sedan
  suv, rust, dent, scratch, sunroof, spoiler, chrome, leather, sticker, dice
  roof rack, hitch, radio, tinted, stripes, fins, alloy
  """

test "a driver who never gets a coin in is told what to type at every turn" with scenarios {
  typed = "Help/ - /HE-LP/features/a red van/features/describe/listen 0/penny/100 dimes/"
    + "is it a dollar?/twenty-five cents/50 yen/stay/leave"
  on_a_machine(() => {
    result = run(typed.split('/').list(), on_day(9))
    expect (result.exit_code, result.stderr) == (0, "")
    expect result.stdout == """
      SERENADE UNTIL TIME EXPIRES
      A nickel buys 2 lines, a dime 4, a quarter 10, a dollar 40.
      Leaving early? Give 2 lines' notice. No refunds. For instructions, type "help".
      You pull in to the curb. What's your license plate?
      {help_page}
      You pull in to the curb. What's your license plate?
      You pull in to the curb. What's your license plate?
      The meter has never seen this car before, and is smitten.
      Describe your car, as in "a rusty red hatchback with fuzzy dice".
      {known_words}
      Describe your car, as in "a rusty red hatchback with fuzzy dice".
      The meter takes in: red paint, a van's build.
      [EXPIRED] The meter is mute until it's fed. Try "quarter".
      {known_words}
      Describe it how? Try "describe a blue van with a dent".
      Listen to how many lines? Try "listen 2" or "listen all".
      {no_coin}A hand holds from 1 to 99 coins at a time.
      {no_coin.repeat(2)}The meter longs to answer, and has no lines to do it with.
      [EXPIRED] The meter is mute until it's fed. Try "quarter".
      [EXPIRED] The meter is mute until it's fed. Try "quarter".
      You drive away, having heard 0 of the 0 lines you paid for.

      """
  })
}
