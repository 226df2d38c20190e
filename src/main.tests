// These tests run the real main on a simulated machine, and judge what it prints.
import server/scenarios { becomes_true, run_command, start_command }
import ./ear

fn on_a_machine(scene: fn()) { scenarios.run(main, autostart: false, scene) }

// Plays one visit, and returns what was printed.
fn visit(typed: [Str], car: Str = "a red van") -> Text {
  result = run_command("--seed 1", input: "{car}\n" + typed.map(line => "{line}\n").join(""))
  expect (result.exit_code, result.stderr) == (0, "")
  result.stdout
}

test "each coin buys its lines, which are sung even if the input ends" with scenarios {
  (coin, lines) = each(("nickel", 2), ("dime", 4), ("quarter", 10), ("dollar", 40))
  on_a_machine(() => {
    verse = ear.verse_in(visit([coin]))
    expect verse.size == lines
    ear.expect_whole_song(verse)
  })
}

test "nothing is sung for nothing" with scenarios {
  on_a_machine(() => {
    expect ear.verse_in(visit(["", "listen all", "penny", "help"])) == []
  })
}

test "a coin lengthens the song, or buys an encore if it's over" with scenarios {
  on_a_machine(() => {
    verse = ear.verse_in(visit(["dime", "dime", "listen all", "nickel"]))
    expect verse.size == 10
    ear.expect_whole_song(verse[..8])
    ear.expect_whole_song(verse[8..])
  })
}

test "with notice, the song is whole wherever the driver leaves it" with scenarios {
  heard = each(1..=6)
  notice = each(2..=5)
  on_a_machine(() => {
    verse = ear.verse_in(visit(["dollar", "listen {heard}", "leave {notice}"]))
    expect verse.size == 3 + heard + notice
    ear.expect_whole_song(verse)
  })
}

test "too little notice is refused, and driving off needs none" with scenarios {
  on_a_machine(() => {
    printed = visit(["quarter", "leave 1", "drive off", "quarter"])
    expect printed.contains("The meter needs 2 lines to finish.")
    expect printed.ends_with(
      "You drive off in mid-song, having heard 3 of the 10 lines you paid for.\n"
    )
  })
}

test "notice can be taken back, and never buys extra lines" with scenarios {
  on_a_machine(() => {
    expect ear.verse_in(visit(["dollar", "leave 5", "stay"])).size == 40
    expect ear.verse_in(visit(["dollar", "leave 5", "nickel"])).size == 42
    expect ear.verse_in(visit(["quarter", "leave 50"])).size == 10
    expect ear.verse_in(visit(["dime", "leave"])).size == 4
  })
}

test "the meter waits for the player between stanzas" with scenarios {
  on_a_machine(() => {
    process = start_command("")
    process.type_text("a van\nquarter\n")
    expect becomes_true(1s, () => process.stdout().contains("[7 lines left"))
    expect ear.verse_in(process.stdout()).size == 3

    process.type_text("listen 1\n\n")
    expect becomes_true(1s, () => process.stdout().contains("[4 lines left"))
    expect ear.verse_in(process.stdout()).size == 6

    process.close_input()
    expect process.wait_for_exit(1s) == 0
  })
}

test "praise follows the description, even if that's corrected in mid-song" with scenarios {
  on_a_machine(() => {
    typed = ["2 dollars", "listen 20", "describe green, with a sunroof"]
    verse = ear.verse_in(visit(typed, car: "rusty, with no sunroof"))
    (early, late) = (verse[..23].join(" "), verse[23..].join(" "))
    expect early.contains(" rust") and not early.contains("roof") and not early.contains("green")
    expect late.contains("roof") and late.contains("green") and not late.contains(" rust")
  })
}

test "the meter answers in its next line, and changes course" with scenarios {
  on_a_machine(() => {
    printed = visit(["2 quarters", "shut up", "I love you"])
    expect printed.contains("[17 lines left: praise 8, jealousy 6, farewell 3]")
    expect printed.contains("flinches. It plans praise 3, jealousy 11, farewell 3.")
    expect printed.contains("blushes. It plans praise 10, jealousy 2, farewell 2.")

    verse = ear.verse_in(printed)
    expect ["wound", "Such words", "only tin"].any(words => verse[3].contains(words))
    expect ["tender", "flatter", "again"].any(words => verse[6].contains(words))
    expect verse.size == 20
    ear.expect_whole_song(verse)
  })
}

test "an answer never takes the farewell's place" with scenarios {
  on_a_machine(() => ear.expect_whole_song(ear.verse_in(visit(["dime", "I hate you"]))))
}
