// Paying for lines, and hearing them.
import server/scenarios
import ../ear
import ../main {
  leaving_when, no_coin, no_such_song, on_a_machine, on_day, park_and_wait, replies_in,
  type_and_wait, visit,
}

test "each coin buys its lines, which are sung even if the input ends" with scenarios {
  (coin, lines) = each(("nickel", 2), ("dime", 4), ("quarter", 10), ("dollar", 40))
  on_a_machine(() => {
    verse = ear.verse_in(visit([coin]))
    expect verse.size == lines
    ear.expect_whole_song(verse)
  })
}

test "nothing is sung for nothing" with scenarios {
  on_a_machine(() => {
    expect ear.verse_in(visit(["", "listen all", "penny", "help"])) == []
  })
}

test "a coin lengthens the song, or buys an encore if it's over" with scenarios {
  on_a_machine(() => {
    verse = ear.verse_in(visit(["dime", "dime", "listen all", "nickel"]))
    expect verse.size == 10
    ear.expect_whole_song(verse[..8])
    ear.expect_whole_song(verse[8..])
  })
}

test "the meter waits for the player between stanzas" with scenarios {
  on_a_machine(() => {
    process = park_and_wait(["quarter"])
    expect process.stdout().contains("[7 lines left")
    expect ear.verse_in(process.stdout()).size == 3

    type_and_wait(process, ["listen 1", ""])
    expect process.stdout().contains("[4 lines left")
    expect ear.verse_in(process.stdout()).size == 6

    process.close_input()
    expect process.wait_for_exit(1s) == 0
  })
}

test "a sum of money or \"a quarter dollar\" costs neither money nor a stanza" with scenarios {
  sums: List<Str> = ["a quarter dollar", "quarter-dollar", "$1", "$0.25", "50c"]
  on_a_machine(() => {
    printed = visit(sums + ["quarter, dollar", "25¢", "thanks, bye"])
    expect printed.contains("{no_coin.repeat(sums.size)}Clink! $1.25 buys 50 lines.")
    expect printed.contains("farewell 3]\n{no_coin}You give notice.")
    expect printed.ends_with("You drive away, having heard 5 of the 50 lines you paid for.\n")
  })
}

test "a number with a leading point pays nothing, gives no notice and discards no song"
    with scenarios {
  typed = ".50 dollars/.5 dollar/nickel/discard .1/read .1/discard 1.5/songs/...2 dimes/"
    + "leave in .5/listen .5/discard 1./leave"
  on_a_machine(() => {
    expect replies_in(visit(typed.split('/').list(), car: "red", options: on_day(9))) == """
      {no_coin}{no_coin}Clink! $0.05 buys 2 lines. It plans greeting 1, farewell 1.

          A meter, humbly, begs to say hello.
          Farewell. Check both your mirrors, love, and go.

      [EXPIRED] Another coin buys an encore, or you can "leave".
      {no_such_song.repeat(3)}Song 1, 2027-01-09, 2 lines: A meter, humbly, begs to say hello.
      Clink! $0.20 buys 8 lines. It plans greeting 2, praise 3, jealousy 1, farewell 2.

          I died, and live again! Be still, my heart!
          The curb has brought us close. And so we meet.
          The Louvre should hang your coat of red as art.

      [5 lines left: praise 2, jealousy 1, farewell 2]
      {leaving_when}Listen to how many lines? Try "listen 2" or "listen all".
      Song 1 is discarded.
      You give notice. It plans farewell 2.

          You have to go, you say? O sore defeat!
          Goodbye, my love. This song is your receipt.

      You drive away, having heard 7 of the 10 lines you paid for.

      """
  })
}
