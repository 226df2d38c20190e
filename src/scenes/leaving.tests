// Giving notice, taking it back, and driving off.
import server/scenarios
import ../ear
import ../main { leaving_when, on_a_machine, visit }

test "with notice, the song is whole wherever the driver leaves it" with scenarios {
  heard = each(1..=6)
  notice = each(2..=5)
  on_a_machine(() => {
    verse = ear.verse_in(visit(["dollar", "listen {heard}", "leave {notice}"]))
    expect verse.size == 3 + heard + notice
    ear.expect_whole_song(verse)
  })
}

test "too little notice is refused, and driving off needs none" with scenarios {
  on_a_machine(() => {
    printed = visit(["quarter", "leave 1", "drive off", "quarter"])
    expect printed.contains("The meter needs 2 lines to finish.")
    expect printed.ends_with(
      "You drive off in mid-song, having heard 3 of the 10 lines you paid for.\n"
    )
  })
}

test "notice can be taken back, and never buys extra lines" with scenarios {
  on_a_machine(() => {
    expect ear.verse_in(visit(["dollar", "leave 5", "stay"])).size == 40
    expect ear.verse_in(visit(["dollar", "leave 5", "nickel"])).size == 42
    expect ear.verse_in(visit(["quarter", "leave 50"])).size == 10
    expect ear.verse_in(visit(["dime", "leave"])).size == 4
  })
}

test "a question or a musing doesn't end the song, or pay for more" with scenarios {
  said = each("Must I go?", "Farewell? Never!", "Farewell is such a sad word", "is it a dollar?")
  on_a_machine(() => { expect ear.verse_in(visit(["quarter", said])).size == 10 })
}

test "a goodbye gives the notice that it names" with scenarios {
  on_a_machine(() => {
    expect ear.verse_in(visit(["dollar", "goodbye in 7 lines"])).size == 10
  })
}

test "a vague goodbye or notice is asked about, and changes nothing" with scenarios {
  vague = [
    "goodbye after this song",
    "goodbye in an hour",
    "Goodbye in twelve.",
    "bye, just kidding",
    "farewell songs make me cry",
    "I have to leave soon",
    "I'll be leaving today",
    "I want to leave soon",
  ]
  plain = ["goodbye is a sad word", "goodbye in 9 lines", "Goodbye for now, my sweet meter!"]
  on_a_machine(() => {
    printed = visit(["dollar"] + vague + plain, car: "a red van with dice")
    expect printed.ends_with("""
      [37 lines left: praise 20, jealousy 14, farewell 3]
      {leaving_when.repeat(8)}The meter listens. It plans praise 20, jealousy 14, farewell 3.

          I hang on every word. Hip, hip, hooray!
          O van! O inner life! O room to spare!
          Your dice have hypnotized me with their sway.

      [34 lines left: praise 17, jealousy 14, farewell 3]
      You give notice. It plans praise 5, jealousy 2, farewell 2.

          You're leaving me so soon? O blank despair!
          Your coat of red would shame a beating heart.
          No vehicle on record is so fair.

      [6 lines until you leave: praise 2, jealousy 2, farewell 2]
      You give notice. It plans farewell 2.

          So that's my notice, then. O, how I smart!
          Goodbye. Release your brakes, and me. Depart.

      You drive away, having heard 11 of the 40 lines you paid for.

      """)
  })
}

test "a driver who says \"I will stay\" hears all that was paid for" with scenarios {
  on_a_machine(() => {
    printed = visit(["quarter", "leave in 5", "I will stay"], car: "a green wagon with fins")
    expect printed.contains("You'll stay. It plans praise 2, jealousy 1, farewell 1.")
    expect ear.verse_in(printed).size == 10
  })
}

test "a driver can change plans, and drive off, in whole sentences" with scenarios {
  typed = [
    "dollar",
    "I'm going to leave in 9",
    "I'm going to stay",
    "I've got to go in 9",
    "I want to stay",
    "drive off now",
  ]
  on_a_machine(() => {
    printed = visit(typed, car: "a green wagon with fins")
    expect printed.count("You give notice.") == 2 and printed.count("You'll stay.") == 2
    expect printed.ends_with("mid-song, having heard 15 of the 40 lines you paid for.\n")
  })
}

test "a denial or a question changes no notice, and \"ok bye\" does" with scenarios {
  typed = [
    "dollar",
    "leave in 20",
    "I will not stay",
    "I'm going to the garage",
    "I want to leave?",
    "ok bye",
  ]
  on_a_machine(() => {
    printed = visit(typed, car: "a green wagon with fins")
    for reaction in ["listens", "stiffens", "ponders"] {
      expect printed.contains("The meter {reaction}.")
    }

    expect printed.ends_with("You drive away, having heard 17 of the 40 lines you paid for.\n")
  })
}

test "the plan for a driver who stays covers the lines sung with it" with scenarios {
  (coins, notice, plan, lines) = each(
    ("quarter", "leave in 5", "praise 2, jealousy 1, farewell 1", 4),
    ("2 dimes", "leave in 4", "praise 1, farewell 1", 2),
  )
  on_a_machine(() => {
    printed = visit([coins, notice, "stay"], car: "a green wagon with fins")
    (_, rest) = printed.cut_text("\nYou'll stay. It plans {plan}.\n")
    expect rest is some(after) and ear.verse_in(after).size == lines
  })
}
