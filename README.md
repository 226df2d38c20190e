# Serenade Until Time Expires

A lovestruck parking meter sings terza rima to your car. Each coin buys lines, and it plans them
from greeting through praise and jealousy to farewell. Add time, answer back or say that you're
leaving, and it plans again without dropping a rhyme. Come back another day, and it remembers.

    stet build
    tmp/main

It asks for your license plate and a description of the car. Then:

| Type | To |
|-|-|
| `quarter`, `2 dimes and a nickel` | feed it. A nickel buys 2 lines, a dime 4, a quarter 10 and a dollar 40 |
| Enter, `listen 5`, `listen all` | hear the next stanza, or that many lines |
| `you're so sweet`, `I prefer the garage` | answer back, in any words. `say` goes before words that are a command |
| `leave`, `leave in 7`, `goodbye` | give the two lines' notice that it asks for, or more |
| `stay` | take your notice back |
| `drive off` | go at once. A rhyme that you leave hanging is answered by the next line that your car hears, however many unpaid visits come between |
| `describe a red van`, `features`, `help` | describe the car afresh, or see what the meter knows |
| `songs` | list the songs that your car has heard |
| `read`, `read 2` | read the latest song, or that one |
| `discard 2` | take that song out of your collection for good |

Until the car is described, the meter refuses `songs`, `read`, `discard` and any line that would pay,
give notice or drive off. It asks again, and nothing is done or saved for that line.

Name the coins, and not their worth. `$1` and `50c` are refused, and so is "a quarter dollar", which
could be one coin or two. "Quarter, dollar" pays both. A sum that the meter doesn't know, such as
`50 yen`, is a remark. A number with a point in it, such as `1.5` or `.5`, never pays, gives notice
or discards.

Some sentences act as commands too:
- `stay`: "I will stay", "I'm going to stay" and "I want to stay".
- `leave`: "I'm going to leave", "I want to leave", "I've got to go", "time to go", "ok bye" and
  "thanks, bye". Each may end "in 5".
- `drive off`: "drive off now".

With a denial or a question mark, those are remarks. Other wordings, such as "I think I'll stay",
may be taken as remarks too, which use up a stanza and change no notice. When it matters, type the
command itself.

A goodbye ("goodbye", "bye", "farewell" or "adieu") can name its notice, as in "goodbye in 5 lines".
One that names no number of lines gives notice only if any words after it are among these: bye,
darling, dear, for, love, meter, my, now, sweet, thanks. Otherwise, as with "goodbye after this
song", the meter asks "Leaving when?", and nothing changes. It asks the same of any other notice
with "soon" or "today" and no number, such as "I have to leave soon". "Goodbye is a sad word" is a
remark.

A description that's a sentence is read by keywords, and can be misread: "a sedan, my wife drives a
van" gives a van too, and "the soft top, radio and dice are missing" gives a folding top. So the
meter says what it took in. To be exact, type only a list, with commas between, of words that
`features` shows or names that "The meter takes in" prints:

    describe Red paint, convertible, a roar, bulk, red
    The meter takes in: red paint, a folding top, a roar, bulk.

That gives just those features, once each, in the order typed. One item is a list, and capitals and
a final period don't matter. It works when you're first asked for a description, too.

Remarks are read by keywords, and can be misread. A denial stops at the end of its clause, so "I
don't love you" is cruel and "Don't worry, I love you" is kind.

A car is known by its plate. Capitals, spaces and hyphens never tell plates apart, so M-AB 123 and
MA-B 123 are one car to the meter. Quotes and the style of an apostrophe do tell them apart, and so
does a Turkish dotless ı.

Visits are kept in `~/.local/state/serenade/visits.json`, or under `$XDG_STATE_HOME` if that's set.
`--memory FILE` keeps them elsewhere, `--date 2027-02-14` parks on another day, and `--seed N` makes
a song repeatable. With a new memory file,

    printf 'LUV 123\na rusty red hatchback with fuzzy dice\nquarter\nI met another meter\nleave\n' |
      tmp/main --memory visits.json --seed 3

ends like this:

    Clink! $0.25 buys 10 lines. It plans greeting 2, praise 4, jealousy 2, farewell 2.

        Hail, sweetest thing to leave the outside lane!
        Hello, my dear, if I may be so bold.
        Your rust records your romance with the rain.

    [7 lines left: praise 3, jealousy 2, farewell 2]
    The meter stiffens. It plans praise 2, jealousy 4, farewell 1.

        You speak of them to me? O grief untold!
        Your hatch goes up; my spirits rise as high.
        You have a home garage, or so I'm told.

    [4 lines left: jealousy 3, farewell 1]
    You give notice. It plans farewell 2.

        So that's my notice, then. O why, O why?
        Farewell, and honk if you are passing by.

    You drive away, having heard 8 of the 10 lines you paid for.

The verse is in src/verse/, one line to a row.

## Your songs

Every line is kept with its visit, word for word. An encore is a new song, and a coin in mid-song
extends the same one. Once the car is described, `songs` lists them:

    Song 1, 2027-01-09, 8 lines: A meter, humbly, begs to say hello.
    Song 2, 2027-01-09, 3 lines, unfinished: I died, and live again! My springs take flight!

`read 2` or `read two` prints one as it was sung, and `read` prints the latest, as far as it has
got. Reading is free, works on an expired meter, and changes nothing. To print them all without
parking:

    tmp/main --songs 'LUV 123' > songs.txt

That honors `--memory`, writes nothing and isn't a visit. It exits with 1 if the memory can't be
read.

`discard 2` or `discard two` takes a song out of your collection, so that `songs`, `read` and
`--songs` leave it out from then on. There's no undo. The other songs keep their numbers, and its
number isn't used again. You can't discard the song that this visit is still singing. Discarding is
free, and works on an expired meter. The visit is still remembered with its money and its lines, and
the words stay in the memory file, so that the meter still knows what your car has heard. A terminal
that was already parked goes by the songs and the numbers that it knew.

An earlier version's memory still opens. Songs from before they were kept have no words and no
numbers, and the meter says "Some earlier songs weren't kept." Once this version has saved to a
memory, an earlier one can't read it.

The meter avoids echoing a recent rhyme word, and then sings the fitting line that your car has
heard least often. For a car with kept songs, it also picks rhymes that leave room for fresh lines,
so ten quarter visits by "a red van" bring less than one repeat on average. The songbook starts to
run out after that, and then an odd visit may praise the car without naming a feature.

## What's proved, and what's tested

These are proved for any sequence of commands, as far as "Where the proofs stop" allows.

**The song**
- Every line that's paid for is sung or still owed, and none is sung for free. A song ends with
  lines owed only if you said that you were leaving. At the end of the input, the meter sings what's
  still to come.
- Notice of two lines or more is always taken, and the song is cut to that many lines, or to what's
  paid for if that's fewer. After that, only a coin, `stay` or a new notice moves its end.
- The plan that follows "It plans" adds up to the lines sung in that reply and all that are left
  after it. The plan in brackets adds up to those that are left. When you go, the lines heard and
  paid for are counted truly.
- When the meter takes your words as cruel, or as talk of a rival, the plan that it announces has no
  more praise and no less jealousy than the plan before.
- A stanza's outer lines share a rhyme, and its middle line sets the next stanza's. A finished song
  leaves no rhyme unanswered and ends on a goodbye, and you can leave in mid-song only by driving
  off.
- A line that you type with a `?` in it is never read as a coin, a departure or a discard.
- A line about a feature is sung only if that feature was found in your latest description.

**The memory**
- A visit is recorded under your plate, with the money paid, the lines sung, how it ended and any
  rhyme left hanging. The record says whether your words were kind or cruel, by the latest remark
  that the meter took as either.
- The answer that the meter accepts, when it asks for a description, is never a line that would list,
  read or discard a song, pay, give notice or drive off.
- A save is tried after every turn. Recording a visit changes no other that was in the file, and no
  other code writes a file.
- The meter and the narrator are given all the visits that the file has for your plate, in order,
  and no other car's. A saved plate counts as yours exactly when it's the same, either as it stands
  or when it's read as if you had typed it.
- Each memory that's sung is true of those visits: how the latest ended, your words then, the days
  since, and how many there have been. You're never told that you stayed away on a day when you
  came.
- If the last visit on which your car heard a line left a rhyme hanging, the first line that you hear
  takes that rhyme, however many visits with no lines came between. Visits that overlap count in the
  order that they began.

**The kept songs**
- Each line that's sung is added word for word to its own song in the visit's record, and no other
  song changes. That song is marked finished exactly when it's over.
- The collection behind `songs`, `read` and `--songs` has all of that car's kept songs that weren't
  discarded, in order, and no others. They're numbered from 1, skipping just the numbers that were
  discarded.
- `discard 2` takes out the song that this visit has as 2, unless it's still singing it, and every
  other keeps its words and its number. It sings nothing, and changes nothing else in the meter.
- Once a discard is saved, that song is out of the memory's collection, and no song there gets the
  number that it had. The discard changes no other song or number, and no other car's visits. No
  later command or save undoes it, from any terminal.
- `songs` and `read` sing nothing, and leave the meter exactly as it was. `--songs` writes no file
  and reads no input.
- In choosing among lines of one topic and rhyme, the meter first avoids a recent rhyme word, and
  then takes one that's been heard least, by its own counts. An answer to you begins with its least
  heard opening too.

**Where the proofs stop**
- They go by what the meter took you to mean. But for the `?`, reading what you type is only tested,
  and a misread line can pay the wrong sum or end your visit.
- They end before a reply is printed. They go by the rhyme, topic and feature that a line is filed
  under, and not by its words.
- They cover what's read from the memory file and what's to be saved, but not locking or writing the
  file. If no save succeeds after a discard, the song comes back, though the meter confirmed it.
- A visit reads its car's past once, when you type the plate, and knows nothing that another
  terminal does after that. If two terminals sing to one car, a song's number in the memory can
  rise, so `discard 2` may not take the song that `--songs` shows as 2. Check with `songs` first.
- They assume that no two visits get the same random id.

**Checked as it runs.** That there's a line for every topic in every rhyme is checked as each is
sung, and is tested too.

**Only tested**
- The words of every line: that they rhyme, say farewell, and speak of their own feature and no
  other, and that a line for any car assumes no engine or other equipment. These tests go by lists
  of words. Whether the lines scan isn't tested.
- All that's printed. Generated visits mix coins, remarks, notice, new descriptions and driving
  off, and a model checks each row of verse and each of the narrator's notes. It also checks that
  the song follows its plan, that a middle line's rhyme is a new one, and that no word rhymes with
  itself.
- That a coin, a remark or a notice changes how the plan is shared among praise, jealousy and the
  rest. Only its total is proved, and that cruel words or a rival never add praise or cut jealousy.
- That the memories do get sung, their wording, the hanging word, today's date, and what the
  narrator says of earlier visits. Generated runs follow three cars through one memory file.
- What `songs`, `read` and `--songs` print: which song a number finds, its heading and its rows, and
  the row about songs that weren't kept.
- What `discard` prints, that it's saved before it's confirmed, and that a later visit hears the same
  as if nothing had been discarded.
- That the meter's counts are true of what your car has heard, and which rhyme words are recent. A
  model keeps its own counts from what's printed, and checks each line of the generated runs.
- How rhymes are chosen: the red van's repeats and praise, and that a car with no kept songs hears
  what its seed always gave, for a few fixed visits.
- That a command which is refused before the description changes nothing, and that any other answer
  is accepted and gives the car its features.
- Saving, including crashes, a failing disk and runs at the same time.
- Reading commands, sums of money and remarks, and reading a plate, which drops its capitals, spaces
  and dashes. Generated lines try the words after a goodbye, numbers with a point, and each style of
  ellipsis, hyphen, dash and apostrophe.
- That a list in the meter's own words is read exactly. Each word and each pair of them is tried,
  and so are longer lists that are generated.
- Finding features in a sentence. Every word of doubt that it knows is tried on every feature. It
  leaves out what's in doubt, but a model's name or an odd sentence can fool it.
