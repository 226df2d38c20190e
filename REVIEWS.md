# Reviews

## 2027-01-09, at 8470ea9
Four bugs, all in reading what's typed. None was found in the verse, the memory or discarding.

### Bugs, worst first
Each begins with a new memory, the plate `A` and the description `red`.

1. **A goodbye that says when is taken as "now", and the paid lines are lost.**
   - Input: `dollar`, then `goodbye after this song`. The same goes for `goodbye at the end of the
     song`, `goodbye in twelve`, `goodbye in a stanza`, `goodbye in an hour` and `goodbye later`.
   - Right: take the time that's given, or ask "Leaving when?", as it does for `leave in twelve` and
     `goodbye in two stanzas`. NOTES.md says that a goodbye gives two lines' notice "unless it says
     when".
   - Seen: it sings two lines and exits, with "having heard 5 of the 40 lines you paid for". There's
     no turn in which to type `stay`, and the next visit hears "Last time you left too soon."
2. **A sum with a leading point is paid as whole dollars.**
   - Input: `.50 dollars`. The same goes for `.25 dollar` and `.5 dollar`.
   - Right: "No coin went in", as for `0.50 dollars` and `$.25`. NOTES.md refuses a line that's only
     a sum.
   - Seen: "Clink! $50.00 buys 2000 lines." The next visit is told "$50.00 paid".
3. **Some dashes don't end a denial, so kind words are remembered as cruel.**
   - Input: `dollar`, then `No -I love you`, or `No‒I love you` with a figure dash (U+2012).
   - Right: kind, as `No - I love you` and `No—I love you` are. NOTES.md says that a denial reaches
     no further than the next dash, and has rule 7.
   - Seen: "The meter flinches", and on the next visit, "Last time your words were cruel."
4. **A sum in some currencies uses up paid lines.**
   - Input: `dollar`, then `50 yen`, `100 rupees`, `20 quid` or `0,50`.
   - Right: "No coin went in", as for `€5`. NOTES.md says that a line that's only a sum "is refused
     in any currency, and uses up no lines".
   - Seen: "The meter listens", and a stanza is sung.

### For the owner to decide
These were seen too. Most are gaps that README.md or NOTES.md names.
- **Should `discard` check its number against the memory?** Terminal 1 hears a nickel song. Terminal
  2 parks and hears a dime song, and then terminal 1 hears a quarter encore. `--songs` now lists the
  encore as 2, but `discard 2` in terminal 2 takes the dime song, which `--songs` lists as 3. It
  says only "Song 2 is discarded", and there's no undo. Likewise, a terminal that's already parked
  can read a song that was discarded elsewhere, and give a discarded number to its own encore.
- **Should a discard that wasn't saved be confirmed?** With the memory damaged in mid-visit,
  `discard 1` warns and then says "Song 1 is discarded". `discard 2` says so with no warning. With
  the file put back, the end of the input tries no further save. It exits with 1, and both songs
  are back.
- **Should parking just to discard count as a visit?** There's no other way to discard. After one,
  the meter sings "Last time you paid me naught", and no longer recalls the kind words or the year's
  wait before it.
- **Should `discard 1`, `songs` or `quarter` be taken as a description?** At that prompt they are.
  Nothing is discarded, and the next visit no longer offers the car's remembered features.
- **Should a sentence about coins pay them all?** `4 quarters for a dollar` pays $2.00, and
  `Is it a dollar`, with no question mark, pays $1.00.
- **Should any line that opens with a goodbye end the visit?** `farewell songs make me cry` and
  `bye, just kidding` do, and so does `bye？` with a full-width question mark. Each lost 35 of 40
  lines.
- **Should "but" end a denial?** `Maybe not but I love you` and `I can't help but love you` are
  taken as cruel.
- **Is it enough to say what was taken in?** Sentences still break rule 5: "a Chrysler New Yorker"
  is new, and "a Ford Escape, dent-less" has a dent. "A rust-free blue sedan" has nothing at all.
- **Should a memory that's removed in mid-visit bring a warning?** The next turn makes a new file
  with just this visit, and exits with 0.

### What was tried
- 1,500 random visits by two cars, against a model written for this review: lines paid for, rhymes,
  hanging rhymes, the narrator's totals, discards, numbers and `--songs`. All matched.
- 30,000 random descriptions and 6,000 random commands, with no panic. About 150 more by hand.
- Overlapping terminals, a killed run, and the program piped into itself.
- A memory that's cut short, replaced, removed, linked, a folder, or in an earlier version's form.
- Dates from year 0 to 9999, time zones, accented plates, and counts at the limits of an integer.
- Ten years of daily visits in one memory, where a turn takes under 20 ms.
