// What the meter remembers of a car that comes back.
import server/scenarios { move_clock, write_file }
import ../ear
import ../main {
  on_a_machine, on_day, recognition, replies_in, start, type_and_end, type_and_wait, visit,
}
import ./memories

test "each car's own visits are remembered" with scenarios {
  on_a_machine(() => {
    _ = visit(["dime"], car: "red", plate: "abc-123", options: on_day(9))
    _ = visit(["dollar"], car: "blue", plate: "XYZ", options: on_day(10))
    _ = visit(["quarter", "leave"], car: "rusty", plate: "ABC 123", options: on_day(11))
    expect recognition("abc123") == """
      The meter remembers you: 2 earlier visits, $0.35 paid, 9 lines sung.
      Last time, on 2027-01-11, you gave notice and left early.
      Describe your car, or press Enter if it still has: rust.
      """
    expect recognition("abc12").starts_with("The meter has never seen this car")
    expect visit([], car: "", plate: "ABC 123").contains("The meter takes in: rust.")
    expect recognition("abc123").contains("you paid nothing")
  })
}

test "a plate that's only part of another, or has it as a part, is a stranger's" with scenarios {
  on_a_machine(() => {
    _ = visit(["dime"], plate: "ABC 123")
    for plate in ["BC 123", "ABC 12", "BC 12", "ZABC 123", "ABC 1234"] {
      expect (plate, recognition(plate).starts_with("The meter has never seen")) == (plate, true)
    }
  })
}

test "a plate is known with a phone's dash or a pasted space" with scenarios {
  on_a_machine(() => {
    _ = visit(["dime"], plate: "ABC 123")
    for plate in ["ABC–123", "ABC\u{2011}123", "ABC\u{a0}123"] {
      expect (plate, recognition(plate).contains("1 earlier visit, $0.10")) == (plate, true)
    }
  })
}

test "a plate that an earlier version saved with its dash is still that car's" with scenarios {
  on_a_machine(() => {
    write_file("m.json", memories.dashed_plate)
    for plate in ["ABC–123", "abc123"] { expect recognition(plate).contains("1 earlier visit") }
    expect recognition("abc12").starts_with("The meter has never seen this car")
  })
}

test "a memory that an earlier version saved is still read" with scenarios {
  on_a_machine(() => {
    write_file("m.json", memories.one_visit)
    expect recognition("ABC 123") == """
      The meter remembers you: 1 earlier visit, $0.25 paid, 3 lines sung.
      Last time, on 2027-01-05, you left in mid-song.
      It has been saving a rhyme for "sky" ever since.
      Describe your car, or press Enter if it still has: red paint.
      """
  })
}

test "the memory is read for the greeting once, when the plate is typed" with scenarios {
  on_a_machine(() => {
    process = start()
    type_and_wait(process, ["LUV 123"])
    expect process.stdout().contains("never seen this car")
    _ = visit(["dime"])

    type_and_end(process, ["red", "dollar"])
    expect process.wait_for_exit(1m) == 0
    expect not process.stdout().contains("Last time")
    expect recognition("LUV 123").contains("2 earlier visits")
  })
}

test "without --date, a visit is dated by the clock" with scenarios {
  on_a_machine(() => {
    _ = visit(["dime"])
    expect recognition("LUV 123").contains("Last time, on 2027-03-01,")
    move_clock(48h)
    expect ear.verse_in(visit(["dime"]))[0].starts_with("Since Monday I have pined.")
  })
}

test "a returning car hears of its last visit, in the first song only" with scenarios {
  on_a_machine(() => {
    _ = visit(["dollar", "shut up", "leave"], car: "red", options: on_day(5))
    verse = ear.verse_in(visit(["dollar", "all", "dollar"], car: "", options: on_day(9)))
    expect verse[1..5].map(line => line.split_in(ascii_set(".!")).first() else "") == [
      "Last time you left too soon",
      "Last time your words were cruel",
      "Since Tuesday I have pined",
      "Your second visit, love",
    ]
    expect verse.count(line => line.contains("Last time")) == 2
    ear.expect_whole_song(verse[..40])
    ear.expect_whole_song(verse[40..])

    brief = visit(["nickel"], car: "", options: on_day(10))
    expect ear.verse_in(brief)[0].starts_with("You came just yesterday!")
  })
}

test "a memory is worth a repeat" with scenarios {
  on_a_machine(() => {
    _ = visit(["nickel"], options: on_day(9))
    for day in 10..15 {
      verse = ear.verse_in(visit(["nickel"], car: "", options: on_day(day)))
      expect verse[0].starts_with("You came just yesterday!")
    }
  })
}

test "a rhyme that's left hanging is answered on the next visit" with scenarios {
  (heard, hanging_line) = each((1, none), (2, some(4)), (3, some(4)))
  on_a_machine(() => {
    printed = visit(["dollar", "listen {heard}", "drive off"])
    again = visit(["dime"])
    expect printed.contains("hangs in the air") == (hanging_line is not none)
    expect again.contains("saving a rhyme") == (hanging_line is not none)

    hanging = ear.verse_in(printed)[hanging_line else return]
    answer = ear.verse_in(again)[0]
    expect printed.contains("\"{ear.end_word(hanging)}\" hangs")
    expect ear.sound(answer) == ear.sound(hanging) and ear.end_word(answer) != ear.end_word(hanging)
  })
}

test "a hanging rhyme waits through unpaid visits, until a line is sung" with scenarios {
  saving = "It has been saving a rhyme for \"concrete\" ever since."
  on_a_machine(() => {
    fled = visit(["quarter", "drive off"], car: "a green wagon with fins")
    expect fled.contains("The word \"concrete\" hangs")
    for unpaid in ["leave", "drive off", "I love you"] {
      expect visit([unpaid]).lines().has(saving)
    }

    paid = visit(["dime"])
    expect paid.lines().has(saving)
    expect ear.sound(ear.verse_in(paid)[0]) == ear.sound("concrete")
    expect not recognition("LUV 123").contains("saving")
  })
}

test "a hanging rhyme waits through unpaid visits that were already saved" with scenarios {
  on_a_machine(() => {
    write_file("m.json", memories.unpaid_visits)
    back = visit(["dime"], car: "", options: on_day(9))
    expect back.lines()[4..7] == [
      "The meter remembers you: 3 earlier visits, $0.25 paid, 3 lines sung.",
      "Last time, on 2027-01-08, you paid nothing.",
      "It has been saving a rhyme for \"concrete\" ever since.",
    ]
    expect ear.verse_in(back)[0] == "Last time you paid me naught. O sore defeat!"

    again = visit(["time to go"], car: "", options: on_day(10))
    expect again.contains("you heard the song out.\nDescribe your car")
    expect again.ends_with("You drive away, having heard 0 of the 0 lines you paid for.\n")
  })
}

test "a driver who was cruel and left early is reminded of both" with scenarios {
  on_a_machine(() => {
    typed = ["quarter", "shut up", "leave"]
    first = visit(typed, car: "a silver SUV", plate: "OLD 1", options: on_day(5))
    expect replies_in(first) == """
      Clink! $0.25 buys 10 lines. It plans greeting 2, praise 4, jealousy 2, farewell 2.

          Hail, traveler! How good to have you here.
          You park, and all my purpose is made plain.
          So silver, you outshine a chandelier.

      [7 lines left: praise 3, jealousy 2, farewell 2]
      The meter flinches. It plans praise 2, jealousy 4, farewell 1.

          I'm only tin, you know. It looks like rain.
          You're silver as a dime, and twice as fine.
          I know about you and the passing lane.

      [4 lines left: jealousy 3, farewell 1]
      You give notice. It plans farewell 2.

          So that's my notice, then. What grief is mine!
          Adieu, my dear four-wheeling valentine.

      You drive away, having heard 8 of the 10 lines you paid for.

      """

    // None of these numbers finds a song, and some of the lines are remarks.
    again = "dollar/listen 3/read 1,000/read -1/read eleven/discard 1?/"
      + "discard 99999999999999999999/drive off"
    back = visit(again.split('/').list(), car: "", plate: "old-1", options: on_day(9, seed: 2))
    expect back.ends_with("""
      The meter remembers you: 1 earlier visit, $0.25 paid, 8 lines sung.
      Last time, on 2027-01-05, you gave notice and left early.
      Describe your car, or press Enter if it still has: silver paint, an SUV's height.
      The meter takes in: silver paint, an SUV's height.
      [EXPIRED] The meter is mute until it's fed. Try "quarter".
      Clink! $1.00 buys 40 lines. It plans greeting 5, praise 20, jealousy 12, farewell 3.

          Who parks before me? O, arresting sight!
          Last time you left too soon. I want to cry.
          Last time your words were cruel. O bitter spite!

      [37 lines left: greeting 2, praise 20, jealousy 12, farewell 3]

          Since Tuesday I have pined. O why, O why?
          Your second visit, love! O sweet refrain!
          O SUV, how gloriously high!

      [34 lines left: praise 19, jealousy 12, farewell 3]
      The meter listens. It plans praise 19, jealousy 12, farewell 3.

          Go on, I love your voice. Joy floods my brain!
          Your silver coat should daily be extolled.
          O SUV, I'd be your rough terrain.

      [31 lines left: praise 16, jealousy 12, farewell 3]
      There's no such song. See "songs".
      The meter listens. It plans praise 16, jealousy 12, farewell 3.

          You spoke! You spoke to me! I am consoled!
          You gild the whole unworthy avenue.
          Your silver coat could cure the common cold.

      [28 lines left: praise 13, jealousy 12, farewell 3]
      The meter ponders. It plans praise 13, jealousy 12, farewell 3.

          You ask? The answer's love. Can it be true?
          Your three-point turn is practically ballet.
          Your silver coat would calm a rush-hour queue.

      [25 lines left: praise 10, jealousy 12, farewell 3]
      There's no such song. See "songs".
      The word "ballet" hangs in the air, unanswered.
      You drive off in mid-song, having heard 15 of the 40 lines you paid for.

      """)
  })
}
