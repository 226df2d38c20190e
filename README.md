# Serenade Until Time Expires

This is a game for the terminal, in which a lovestruck parking meter sings to your car. It sings in
terza rima, where the middle line of each three sets the rhyme for the next three. Each coin buys
lines, and the meter plans them from greeting through praise and jealousy to farewell. If you add
time, answer back or say that you're leaving, it plans again without dropping a rhyme. If you come
back another day, it remembers you.

## Hear a song

Build the program with `stet build`, and run `tmp/main` to play. It asks for your license plate and
a description of the car, and then waits for a coin. This example types five lines for you:

    stet build
    printf 'LUV 123\na rusty red hatchback with fuzzy dice\nquarter\nI met another meter\nleave\n' |
      tmp/main --memory tmp/demo.json --seed 3

After its questions, the program prints this:

    The meter takes in: rust, red paint, a hatchback, dice.
    [EXPIRED] The meter is mute until it's fed. Try "quarter".
    Clink! $0.25 buys 10 lines. It plans greeting 2, praise 4, jealousy 2, farewell 2.

        Hail, sweetest thing to leave the outside lane!
        Hello, my dear, if I may be so bold.
        Your rust records your romance with the rain.

    [7 lines left: praise 3, jealousy 2, farewell 2]
    The meter stiffens. It plans praise 2, jealousy 4, farewell 1.

        You speak of them to me? O grief untold!
        Your hatch goes up; my spirits rise as high.
        You have a home garage, or so I'm told.

    [4 lines left: jealousy 3, farewell 1]
    You give notice. It plans farewell 2.

        So that's my notice, then. O why, O why?
        Farewell, and honk if you are passing by.

    You drive away, having heard 8 of the 10 lines you paid for.

If you run it again, the meter knows the car and sings a different song. Remove tmp/demo.json to
hear this one again.

## What you can type

Time is counted in lines and not by the clock, so the meter waits for you between stanzas.

| If you type | This happens |
|-|-|
| `quarter`, `2 dimes and a nickel` | You pay. A nickel buys 2 lines, a dime 4, a quarter 10 and a dollar 40. |
| Enter, `listen 5`, `listen all` | You hear the next stanza, or that many lines. |
| `you're so sweet`, or any other words | The meter answers your remark. Put `say` before words that are a command. |
| `leave`, `goodbye`, `leave in 7` | You give the two lines' notice that the meter needs, or more. |
| `stay` | You take your notice back, as another coin also does. |
| `drive off` | You go at once. If a rhyme is left hanging, your car's next line answers it. |
| `describe a red van` | The meter forgets the old description, and takes this one. |
| `songs`, `read`, `read 2` | You see a list of your car's songs, the latest song, or that one. |
| `discard 2` | That song leaves your collection for good. |
| `features`, `help` | You see the features or the commands that the meter knows. |

Visits are kept in `~/.local/state/serenade/visits.json`, or under `$XDG_STATE_HOME` if that's set.
`--memory FILE` keeps them elsewhere, `--date 2027-02-14` parks on another day, and `--seed N` makes
a song repeatable. `tmp/main --songs 'LUV 123'` prints all of a car's songs without parking.

## What's proved

These hold for any sequence of commands, within the limits under "Where the proofs stop".

**The song**
- Every line that's paid for is sung or still owed, and none is sung for free. A song ends with
  lines owed only if you gave notice. At the end of the input, the meter sings what's still to come.
- Notice of two lines or more is always taken, and cuts the song to that many lines, or to what's
  paid for if that's fewer. After that, only a coin, `stay` or a new notice moves its end.
- The plan after "It plans" adds up to the lines in that reply and all that are left, and the plan
  in brackets to those that are left. When you go, the lines heard and paid for are counted truly.
- When the meter takes your words as cruel, or as talk of a rival, its new plan has no more praise
  and no less jealousy than the plan before.
- A stanza's outer lines share a rhyme, and its middle line sets the next stanza's. A finished song
  leaves no rhyme unanswered and ends on a goodbye. You can leave in mid-song only by driving off.
- A line about a feature is sung only if that feature was found in your latest description.
- Among lines of one topic and rhyme, the meter first avoids a recent rhyme word, and then takes one
  that's been heard least, by its own counts. An answer to you takes its least heard opening too.
- Once the car is described, a line with a `?` in it never pays, gives notice, drives off or
  discards. Before that, the answer that's accepted as a description is never a line that would pay,
  give notice, drive off, or list, read or discard a song.

**The memory**
- A visit is recorded under your plate, with the money paid, the lines sung, how it ended, any rhyme
  left hanging, and whether you were kind or cruel, by the latest remark that was taken as either.
- A save is tried after every turn. Recording a visit changes no other, and no other code writes a
  file.
- The meter is given all the visits that the file has for your plate, in order, and no other car's.
  A saved plate is yours exactly when it's the same, as it stands or when it's read as if typed.
- Each memory that's sung is true of those visits: how the latest ended, your words then, the days
  since, and how many there have been. The memories that are picked for a greeting never say that
  you stayed away on a day when you came.
- If the last visit on which your car heard a line left a rhyme hanging, the first line that you hear
  takes that rhyme. Visits that overlap count in the order that they began.

**The kept songs**
- Each line that's sung is added word for word to its own song, and no other song changes. That song
  is marked finished exactly when it's over.
- A car's collection has all of its kept songs that weren't discarded, in order, and no others.
  They're numbered from 1, skipping just the numbers that were discarded.
- `songs` and `read` sing nothing and leave the meter as it was. `--songs` writes no file and reads
  no input.
- `discard 2` takes out the song that this visit has as 2, unless it's still singing it. It sings
  nothing, and changes nothing else in the meter. Once it's saved, no later command or save from any
  terminal undoes it, and the number that the song had in the memory isn't used there again. Every
  other song keeps its words and its number, and no other car's visits change.

**Where the proofs stop**
- They go by what the meter took you to mean. But for the `?`, reading what you type is only tested,
  and a misread line can pay the wrong sum or end your visit.
- They end before a reply is printed, and they don't rule out a crash. They go by the rhyme, topic
  and feature that a line is filed under, and not by its words.
- They cover what's read from the memory file and what's to be saved, but not locking or writing it.
  If no save succeeds after a discard, the song comes back, though the meter confirmed it.
- A visit reads its car's past once, when you type the plate, and knows nothing that another
  terminal does after that. If two terminals sing to one car, a song's number in the memory can
  rise, so `discard 2` may not take the song that `--songs` shows as 2. Check with `songs` first.
- They assume that no two visits get the same random id.

## What's only tested

- Lists of words are used to test that the lines rhyme, say farewell, and speak of their own feature
  alone, and that a line for any car assumes no engine or other equipment. Nothing tests that they
  scan. That there's a line for every topic in every rhyme is tested, and checked as each is sung.
- All that's printed is only tested, including kept songs and discards. A model checks each row of
  generated visits, and follows three cars through one memory. It checks that the song follows its
  plan, that a middle line's rhyme is new, that no word rhymes with itself within two lines, that the
  memories do get sung and are worded truly, and that the meter's counts of lines and recent words
  are right.
- Tests cover how a coin, a remark or a notice shares out the plan, how rhymes are chosen, and
  today's date. A few fixed visits check that a seed gives a car with no kept songs the song that it
  always has.
- Tests cover saving, with crashes, a failing disk and runs at the same time. They check that a
  discard is saved before it's confirmed, and changes nothing that a later visit hears.
- Reading commands, money, remarks and plates is only tested. Generated lines try the words after a
  goodbye, numbers with a point, and each style of ellipsis, hyphen, dash and apostrophe. Tests also
  check that a command which is refused before the description changes nothing, and that any other
  answer gives the car its features.
- Finding features is only tested. Each of the meter's own words is tried alone, in pairs and in
  generated lists, and every word of doubt is tried on every feature.

## The finer rules

NOTES.md has the rules that must always hold, and some that are finer still.

**Plates.** Capitals, spaces and hyphens never tell plates apart, so M-AB 123 and MA-B 123 are one
car. Quotes, the style of an apostrophe and a Turkish dotless ı do tell them apart.

**Descriptions.** Until the car is described, the meter refuses `songs`, `read`, `discard` and any
line that would pay, give notice or drive off. It asks again, and nothing is done or saved.

A sentence is read by keywords, and what's in doubt is left out. A model's name or an odd sentence
can still fool the meter: "a sedan, my wife drives a van" gives a van too, and "the soft top, radio
and dice are missing" gives a folding top. So it says what it took in. To be exact, type only a list
of words that `features` shows or names that "The meter takes in" prints, with commas between.
`Red paint, convertible, a roar, red` gives just those features, once each and in that order. One
item is a list, and capitals and a final period don't matter.

**Money.** Name the coins, and not their worth. `$1` and `50c` are refused, and so is "a quarter
dollar", which could be one coin or two. "Quarter, dollar" pays both. A sum that the meter doesn't
know, such as `50 yen`, is a remark. A number with a point in it, such as `1.5` or `.5`, never pays,
gives notice or discards.

**Remarks.** These are read by keywords too, and can be misread. A denial stops at the end of its
clause, so "I don't love you" is cruel and "Don't worry, I love you" is kind.

**Leaving.** "I will stay", "I'm going to stay" and "I want to stay" act as `stay`, and "drive off
now" as `drive off`. "I'm going to leave", "I want to leave", "I've got to go", "time to go", "ok
bye" and "thanks, bye" act as `leave`, and each may end "in 5". With a denial or a question mark,
those are remarks. Other wordings, such as "I think I'll stay", may be taken as remarks too, which
use up a stanza and change no notice. When it matters, type the command itself.

A goodbye ("goodbye", "bye", "farewell" or "adieu") can name its notice, as in "goodbye in 5 lines".
One that doesn't gives notice only if any words after it are among these: bye, darling, dear, for,
love, meter, my, now, sweet, thanks. Otherwise, as with "goodbye after this song", the meter asks
"Leaving when?", and nothing changes. It asks the same of any other notice with "soon" or "today"
and no number. "Goodbye is a sad word" is a remark.

**Kept songs.** A coin in mid-song extends that song, and a coin after its end buys an encore, which
is a new one. `read 2` or `read two` prints a song as far as it has been sung. Reading and discarding
are free, and work on an expired meter. `--songs` honors `--memory`, isn't a visit, and exits with 1
if the memory can't be read.

A discard can't be undone, and you can't discard the song that this visit is still singing. The visit
is still remembered with its money and its lines, and the words stay in the memory file, so that the
meter still knows what your car has heard. A terminal that was already parked goes by the songs and
the numbers that it knew.

An earlier version's memory still opens. Songs from before they were kept have no words and no
numbers, and the meter says "Some earlier songs weren't kept." Once this version has saved to a
memory, an earlier one can't read it.

**Repeats.** For a car with kept songs, the meter picks rhymes that leave room for fresh lines, so
ten quarter visits by "a red van" bring less than one repeat on average. The songbook starts to run
out after that, and then an odd visit may praise the car without naming a feature. For any other
car, a seed gives the song that it always has. The verse is in src/verse/, one line to a row.
