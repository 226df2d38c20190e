// Taking songs out of a collection.
import server/scenarios { read_file, set_disk_fault, write_file }
import ../main {
  headings_in, left_unpaid, no_songs, no_such_song, not_all_kept, on_a_machine, on_day,
  park_and_wait, recognition, replies_in, run, songs_of, type_and_end, type_and_wait, visit,
  wagons_first_visit,
}
import ./memories

const vans_rows: List<Text> = [
  "Song 1, 2027-01-04, 4 lines: A meter, humbly, begs to say hello.\n",
  "Song 2, 2027-01-05, 3 lines, unfinished: Hail, sweetest thing to leave the outside lane!\n",
  "Song 3, 2027-01-06, 4 lines: Last time you fled mid-song. My springs run low.\n",
  "Song 4, 2027-01-06, 2 lines: An encore, love? For me? O bliss untold!\n",
]

// What `songs` prints if these are left.
fn vans_contents(numbers: [Int]) -> Text { numbers.map(number => vans_rows[number - 1]).join("") }

const vans_first_song = """
  Song 1, 2027-01-04, 4 lines

      A meter, humbly, begs to say hello.
      O van! O inner life! O room to spare!
      The traffic light says stop, then winks you go.

      Farewell, my love, and do pull out with care.
  """

const vans_third_song = """
  Song 3, 2027-01-06, 4 lines

      Last time you fled mid-song. My springs run low.
      Your coat of red would shame a beating heart.
      That warden chalks your tires a bit too slow.

      Adieu, and may you never fail to start.
  """

const cabs_songs = """
  Song 1, 2027-01-04, 2 lines

      Who parks before me? O, arresting sight!
      Farewell, my love, and signal left or right.

  Song 2, 2027-01-04, 2 lines

      An encore, love? For me? O Cupid's dart!
      Farewell: no change is given by my heart.
  """

fn saved_headings() -> List<Text> { headings_in(songs_of("LUV 123")) }

test "discarded songs stay out, and the others and their visits stay as they were" with scenarios {
  on_a_machine(() => {
    write_file("m.json", memories.two_collections)
    typed = "songs/discard 2/songs/read 2/read 3/Discard four./read/leave"
    expect replies_in(visit(typed.split('/').list(), car: "", options: on_day(9)))
      == "{vans_contents([1, 2, 3, 4])}Song 2 is discarded.\n{vans_contents([1, 3, 4])}"
        + "{no_such_song}{vans_third_song}\n\nSong 4 is discarded.\n{vans_third_song}\n\n"
        + left_unpaid
    expect songs_of("luv-123") == "{vans_first_song}\n\n{vans_third_song}\n\n"
    expect songs_of("CAB 7") == "{cabs_songs}\n\n"
    expect recognition("LUV 123").contains("4 earlier visits, $0.50 paid, 13 lines sung.")

    again = "songs/discard 2/discard 0/discard 5/discard -1/discard/discard 1?/discard your doubts/"
      + "songs/discard 1/discard 3/songs/read/leave"
    unanswered = "The meter longs to answer, and has no lines to do it with.\n"
      + "[EXPIRED] The meter is mute until it's fed. Try \"quarter\".\n"
    expect replies_in(visit(again.split('/').list(), car: "", options: on_day(10)))
      == "{vans_contents([1, 3])}{no_such_song.repeat(4)}Discard which? Try \"discard 2\".\n"
        + "{unanswered.repeat(2)}{vans_contents([1, 3])}Song 1 is discarded.\nSong 3 is discarded.\n"
        + "{no_songs}{no_such_song}{left_unpaid}"
    expect songs_of("LUV 123") == no_songs

    expect headings_in(visit(["nickel", "songs"], car: "", options: on_day(11)))
      == ["Song 5, 2027-01-11, 2 lines"]
  })
}

test "a song can be discarded only once this visit has finished it" with scenarios {
  typed = ["discard 1", "dime", "discard 1", "", "discard 1", "songs", "leave"]
  on_a_machine(() => {
    expect replies_in(visit(typed, car: "a blue pickup", options: on_day(9, seed: 3))) == """
      There's no such song. See "songs".
      Clink! $0.10 buys 4 lines. It plans greeting 1, praise 1, jealousy 1, farewell 1.

          Of all the curbs in town, you stop at mine!
          What worlds of mulch your pickup bed could hold!
          Go on, then, use the drive-through. I am fine.

      [1 line left: farewell 1]
      The meter is still singing that one.

          Adieu, and may your highways go untolled.

      [EXPIRED] Another coin buys an encore, or you can "leave".
      Song 1 is discarded.
      The meter has kept no songs for this car.
      You drive away, having heard 4 of the 4 lines you paid for.

      """
  })
}

test "discarding doesn't remove the row about songs that weren't kept" with scenarios {
  on_a_machine(() => {
    write_file("m.json", memories.one_song_kept)
    typed = ["songs", "discard 1", "songs", "leave"]
    expect replies_in(visit(typed, car: "", options: on_day(9)))
      == "Song 1, 2027-01-03, 2 lines: You came just yesterday! I love you so!\n{not_all_kept}"
        + "Song 1 is discarded.\n{no_songs}{not_all_kept}{left_unpaid}"
    expect songs_of("LUV 123") == "{no_songs}{not_all_kept}"
  })
}

test "discarding every song changes nothing that's heard, not even a saved rhyme" with scenarios {
  on_a_machine(() => {
    _ = wagons_first_visit()
    write_file("whole.json", read_file("m.json") else panic("the visit was saved"))
    _ = visit(["discard 1", "discard 2"], car: "", options: on_day(10))
    _ = run(["LUV 123", ""], on_day(10), memory: "whole.json")
    expect songs_of("LUV 123") == no_songs

    [discarded, whole] = ["m", "whole"].map(name => {
      run(["LUV 123", "", "dollar"], on_day(11), memory: "{name}.json")
    }) else panic("two were run")

    expect discarded == whole and whole.stdout.contains("saving a rhyme for \"air\"")
  })
}

test "a song that's still being sung elsewhere stays out, and its visit loses nothing"
    with scenarios {
  on_a_machine(() => {
    singer = park_and_wait(["quarter"], on_day(10))
    expect replies_in(visit(["discard 1"], car: "", options: on_day(11)))
      == "Song 1 is discarded.\n"
    type_and_wait(singer, ["listen all", "nickel"])
    expect saved_headings() == ["Song 2, 2027-01-10, 2 lines"]
    expect recognition("LUV 123").contains("2 earlier visits, $0.30 paid, 12 lines sung")
  })
}

test "a discard takes the song that was listed, though its number has since risen" with scenarios {
  on_a_machine(() => {
    first = park_and_wait(["nickel"], on_day(10))
    second = park_and_wait(["nickel", "dime", ""], on_day(11))
    type_and_wait(first, ["quarter", "listen all"])
    [one, two, _, four] = saved_headings() else panic("four were sung")

    type_and_wait(second, ["discard 2", "songs"])
    expect headings_in(second.stdout())
      == ["Song 2 is discarded.", "Song 1, 2027-01-10, 2 lines", "Song 3, 2027-01-11, 4 lines"]
    expect saved_headings() == [one, two, four]
  })
}

test "an earlier visit's encore isn't given a discarded song's number" with scenarios {
  on_a_machine(() => {
    first = park_and_wait(["nickel"], on_day(10))
    second = park_and_wait(["nickel", "discard 2"], on_day(11))
    type_and_wait(first, ["dime", ""])
    type_and_wait(second, ["nickel"])
    expect saved_headings() == [
      "Song 1, 2027-01-10, 2 lines",
      "Song 3, 2027-01-10, 4 lines",
      "Song 4, 2027-01-11, 2 lines",
    ]
  })
}

test "visits can discard the same songs, and others, at the same time" with scenarios {
  on_a_machine(() => {
    write_file("m.json", memories.two_collections)
    processes = [10, 11, 12].map(day => park_and_wait([], on_day(day)))
    for at, process in processes {
      type_and_end(process, ["discard 2", "discard {[1, 4, 1][at]}"])
    }

    for process in processes {
      expect process.wait_for_exit(1m) == 0 and process.stdout().count("is discarded.") == 2
    }

    expect songs_of("LUV 123") == "{vans_third_song}\n\n"
    expect songs_of("CAB 7") == "{cabs_songs}\n\n"
  })
}

test "no crash brings back a song once its discard is confirmed, or loses another" with scenarios {
  on_a_machine(() => {
    write_file("m.json", memories.two_collections)
    _ = visit(["discard 2"], car: "", options: on_day(9))
    var is_confirmed = false
    simulate(() => {
      result = run(["LUV 123", "", "discard 4", "songs"])
      is_confirmed = result.stdout.contains("Song 4 is discarded.") and result.stderr.is_empty()
    })

    left = run([], "--songs LUV123").stdout
    rest = left.strip_prefix("{vans_first_song}\n\n{vans_third_song}\n\n")
    expect rest == "" or (not is_confirmed and rest?.starts_with("Song 4,") == true)
    expect run([], "--songs CAB7").stdout == "{cabs_songs}\n\n"
  })
}

test "a discard that can't be saved is reported, and is made good by a later save" with scenarios {
  on_a_machine(() => {
    write_file("m.json", memories.two_collections)
    process = park_and_wait([], on_day(10))
    set_disk_fault(:full)
    type_and_wait(process, ["discard 2", "discard 4"])
    expect process.stderr().count("can't be remembered") == 1

    set_disk_fault(:ok)
    type_and_wait(process, ["songs"])
    expect process.stdout().ends_with(vans_contents([1, 3]))
    expect songs_of("LUV 123") == "{vans_first_song}\n\n{vans_third_song}\n\n"
  })
}
