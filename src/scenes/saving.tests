// Saving the memory, through kills, disk failures and runs at the same time.
import json
import server/scenarios { read_file, read_file_bytes, set_disk_fault, write_file }
import ../ear
import ../main {
  on_a_machine, on_day, park_and_wait, recognition, replies_in, run, songs_of, start, type_and_end,
  type_and_wait, visit,
}
import ./memories

test "every line is saved after its turn, and only an encore begins another song" with scenarios {
  on_a_machine(() => {
    process = park_and_wait(["dime", "nickel", "quarter"])
    process.signal(:kill)

    verse = ear.verse_in(process.stdout())
    expect verse.size == 9
    (first, encore) = (json.encode(verse[..6]), json.encode(verse[6..]))
    songs = """
      "songs":[\{"lines":{first},"is_finished":true},\{"lines":{encore},"is_finished":false}]
      """
    expect read_file("m.json") is some(saved) and saved.contains(songs)
  })
}

test "a visit is remembered as far as it got, if the program is killed" with scenarios {
  on_a_machine(() => {
    park_and_wait(["quarter", ""]).signal(:kill)
    expect recognition("LUV 123").contains("1 earlier visit, $0.25 paid, 6 lines sung")
    expect recognition("LUV 123").contains("you left in mid-song")
  })
}

test "visits at the same time are all remembered" with scenarios {
  on_a_machine(() => {
    processes = ["A", "A", "B"].map(plate => {
      process = start()
      type_and_end(process, [plate, "red", "dime", "dime"])
      process
    })

    for process in processes { expect process.wait_for_exit(1m) == 0 }
    expect recognition("A").contains("2 earlier visits, $0.40 paid, 16 lines sung")
    expect recognition("B").contains("1 earlier visit, $0.20 paid, 8 lines sung")

    [one, other, third] =
      processes.map(process => ear.verse_in(process.stdout())) else panic("three were started")
    expect [one + other, other + one].has(ear.verse_in(songs_of("A")))
    expect ear.verse_in(songs_of("B")) == third
  })
}

test "a damaged memory is reported before any coin is taken, and is left alone" with scenarios {
  damaged = each(memories.cut_short, [])
  on_a_machine(() => {
    write_file("m.json", damaged)
    result = run(["A", "red", "dime"])
    expect result.exit_code == 1 and result.stderr.contains("can't be read")
    expect not result.stdout.contains("Clink")
    expect read_file_bytes("m.json") == damaged
  })
}

test "a memory that's damaged in mid-visit isn't written over" with scenarios {
  on_a_machine(() => {
    process = park_and_wait(["quarter"])
    write_file("m.json", memories.cut_short)
    process.close_input()
    expect process.wait_for_exit(1s) == 1
    expect ear.verse_in(process.stdout()).size == 10
    expect read_file_bytes("m.json") == memories.cut_short
  })
}

test "a song that's paid for is finished even if it can't be saved" with scenarios {
  on_a_machine(() => {
    result = run(["A", "red", "quarter"], memory: "missing/m.json")
    expect result.exit_code == 1 and result.stderr.count("can't be remembered") == 1
    expect ear.verse_in(result.stdout).size == 10
  })
}

test "a visit that can't be saved prints just what any other would" with scenarios {
  on_a_machine(() => {
    result = run(["LOST 1", "a pink convertible", "dime"], on_day(9), memory: "missing/m.json")
    expect result.exit_code == 1 and result.stderr.contains("can't be remembered")
    expect replies_in(result.stdout) == """
      Clink! $0.10 buys 4 lines. It plans greeting 1, praise 1, jealousy 1, farewell 1.

          A meter, humbly, begs to say hello.
          Your top comes down. I'm trying not to stare.
          The traffic light says stop, then winks you go.

      [1 line left: farewell 1]

          Farewell, my love, and do pull out with care.

      [EXPIRED] Another coin buys an encore, or you can "leave".

      """
  })
}

test "a save that fails is made good by a later one" with scenarios {
  on_a_machine(() => {
    process = start()
    set_disk_fault(:full)
    type_and_wait(process, ["A", "red", "quarter"])
    expect process.stderr().count("can't be remembered") == 1

    set_disk_fault(:ok)
    process.close_input()
    expect process.wait_for_exit(1s) == 0
    expect recognition("A").contains("1 earlier visit, $0.25 paid, 10 lines sung")
  })
}

test "no crash or disk failure loses an earlier visit" with scenarios {
  on_a_machine(() => {
    first_song = ear.verse_in(visit(["dime"]))
    simulate(() => { _ = run(["B", "blue", "dime"]) })
    expect recognition("LUV 123").contains("1 earlier visit, $0.10 paid, 4 lines sung")

    // The visit that was hit is remembered as it stood after one of its turns.
    remembered = recognition("B")
    expect [
      "The meter has never seen",
      "The meter remembers you: 1 earlier visit, $0.00 paid, 0 lines sung",
      "The meter remembers you: 1 earlier visit, $0.10 paid, 3 lines sung",
      "The meter remembers you: 1 earlier visit, $0.10 paid, 4 lines sung",
    ].any(account => remembered.starts_with(account))

    // Its words are kept as far as its lines are counted. One run shows both, since a later power
    // cut may still undo the turn that was being saved.
    back = run(["B", "", "read"]).stdout
    expect back.contains("never seen") or back.contains(" {ear.verse_in(back).size} lines sung")
    expect ear.verse_in(run([], "--songs LUV123").stdout) == first_song
  })
}
