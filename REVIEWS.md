# Reviews

## 2027-01-09, at 8470ea9
Four bugs, all in reading what's typed. None was found in the verse, the memory or discarding.

### Bugs, worst first
Each begins with a new memory, the plate `A` and the description `red`.

1. **A goodbye that says when is taken as "now", and the paid lines are lost.**
   - Input: `dollar`, then `goodbye after this song`. The same goes for `goodbye at the end of the
     song`, `goodbye in twelve`, `goodbye in a stanza`, `goodbye in an hour` and `goodbye later`.
   - Right: take the time that's given, or ask "Leaving when?", as it does for `leave in twelve` and
     `goodbye in two stanzas`. NOTES.md says that a goodbye gives two lines' notice "unless it says
     when".
   - Seen: it sings two lines and exits, with "having heard 5 of the 40 lines you paid for". There's
     no turn in which to type `stay`, and the next visit hears "Last time you left too soon."
2. **A sum with a leading point is paid as whole dollars.**
   - Input: `.50 dollars`. The same goes for `.25 dollar` and `.5 dollar`.
   - Right: "No coin went in", as for `0.50 dollars` and `$.25`. NOTES.md refuses a line that's only
     a sum.
   - Seen: "Clink! $50.00 buys 2000 lines." The next visit is told "$50.00 paid".
3. **Some dashes don't end a denial, so kind words are remembered as cruel.**
   - Input: `dollar`, then `No -I love you`, or `No‒I love you` with a figure dash (U+2012).
   - Right: kind, as `No - I love you` and `No—I love you` are. NOTES.md says that a denial reaches
     no further than the next dash, and has rule 7.
   - Seen: "The meter flinches", and on the next visit, "Last time your words were cruel."
4. **A sum in some currencies uses up paid lines.**
   - Input: `dollar`, then `50 yen`, `100 rupees`, `20 quid` or `0,50`.
   - Right: "No coin went in", as for `€5`. NOTES.md says that a line that's only a sum "is refused
     in any currency, and uses up no lines".
   - Seen: "The meter listens", and a stanza is sung.

### For the owner to decide
These were seen too. Most are gaps that README.md or NOTES.md names.
- **Should `discard` check its number against the memory?** Terminal 1 hears a nickel song. Terminal
  2 parks and hears a dime song, and then terminal 1 hears a quarter encore. `--songs` now lists the
  encore as 2, but `discard 2` in terminal 2 takes the dime song, which `--songs` lists as 3. It
  says only "Song 2 is discarded", and there's no undo. Likewise, a terminal that's already parked
  can read a song that was discarded elsewhere, and give a discarded number to its own encore.
- **Should a discard that wasn't saved be confirmed?** With the memory damaged in mid-visit,
  `discard 1` warns and then says "Song 1 is discarded". `discard 2` says so with no warning. With
  the file put back, the end of the input tries no further save. It exits with 1, and both songs
  are back.
- **Should parking just to discard count as a visit?** There's no other way to discard. After one,
  the meter sings "Last time you paid me naught", and no longer recalls the kind words or the year's
  wait before it.
- **Should `discard 1`, `songs` or `quarter` be taken as a description?** At that prompt they are.
  Nothing is discarded, and the next visit no longer offers the car's remembered features.
- **Should a sentence about coins pay them all?** `4 quarters for a dollar` pays $2.00, and
  `Is it a dollar`, with no question mark, pays $1.00.
- **Should any line that opens with a goodbye end the visit?** `farewell songs make me cry` and
  `bye, just kidding` do, and so does `bye？` with a full-width question mark. Each lost 35 of 40
  lines.
- **Should "but" end a denial?** `Maybe not but I love you` and `I can't help but love you` are
  taken as cruel.
- **Is it enough to say what was taken in?** Sentences still break rule 5: "a Chrysler New Yorker"
  is new, and "a Ford Escape, dent-less" has a dent. "A rust-free blue sedan" has nothing at all.
- **Should a memory that's removed in mid-visit bring a warning?** The next turn makes a new file
  with just this visit, and exits with 0.

### What was tried
- 1,500 random visits by two cars, against a model written for this review: lines paid for, rhymes,
  hanging rhymes, the narrator's totals, discards, numbers and `--songs`. All matched.
- 30,000 random descriptions and 6,000 random commands, with no panic. About 150 more by hand.
- Overlapping terminals, a killed run, and the program piped into itself.
- A memory that's cut short, replaced, removed, linked, a folder, or in an earlier version's form.
- Dates from year 0 to 9999, time zones, accented plates, and counts at the limits of an integer.
- Ten years of daily visits in one memory, where a turn takes under 20 ms.

## 2027-01-09, at 6e33c1e
A second look at the same code, where the review above didn't go. It found five more bugs, and none
loses saved data. The four above weren't tried again, and the code hasn't changed since.

### Bugs, worst first
Each begins with a new memory and `--seed 1`, and with the plate `A` unless it gives another.

1. **Cruel words can bring more praise and less jealousy.**
   - Input: `red`, `dollar`, Enter six times, then `I hate you`. Talk of a rival, as in
     `I prefer the garage`, does it too.
   - Right: jealousy grows, or at least doesn't shrink. NOTES.md says that "cruel words or talk of a
     rival give more of it to jealousy".
   - Seen: the plan goes from "praise 2, jealousy 14" to "praise 4, jealousy 12". With `5 dollars`
     and `listen 115`, it goes from "praise 1, jealousy 78" to "praise 16, jealousy 63", and the
     meter follows its hurt reply with 15 lines of praise.
2. **The way that a mark is typed makes the meter praise what was denied.**
   - Input: the description `a red van with no . . . rust`, then `dollar`. The same goes for
     `a red van without rust.... dents.... or scratches`, `an ex–diesel van` with an en dash,
     `an *ex*-diesel van`, and `a van that hasn＇t any rust` with a full-width apostrophe.
   - Right: no rust, dent, scratch or diesel, as with `no... rust` and `ex-diesel`. NOTES.md has rule
     5, says that an ellipsis doesn't end a doubt, and says that emphasis and the style of an
     ellipsis, a hyphen or an apostrophe change nothing.
   - Seen: it takes them in, and sings "Your rust is autumn, glorious to behold" or "Your diesel is
     as incense on the air".
3. **A doubt that follows a list doesn't always cover all of it.**
   - Input: the description `a sedan. The soft top, radio and dice are missing`, then `dollar`. Also
     `a van. The Honda sticker, dice and radio are missing`, `a van. The radio, dice, spoiler are
     missing` and `a van. The radio, dice and spoiler, sadly, are missing`.
   - Right: just the sedan or the van. NOTES.md has rule 5, and says that a doubt "that follows a
     list ... covers all of it".
   - Seen: the first takes in a folding top, and sings "You fold your roof, and put on all the sky".
     The others take in the sticker, the radio and dice, and all three parts.
4. **Quotes, or the style of an apostrophe, make a known car a stranger.**
   - Input: a visit with the plate `O'NEIL`, `red` and `quarter`, and then one as `O’NEIL`. The same
     goes for `LUV 123`, and then `'LUV 123'`, `"LUV 123"` or `[LUV 123]` at the prompt.
   - Right: the same car. NOTES.md says that quotes, brackets and the style of an apostrophe "change
     nothing in what's typed", and makes no exception for plates.
   - Seen: "The meter has never seen this car before", and `--songs` with that spelling finds no
     songs. The first spelling still finds them.
5. **Some numbers in figures make `read` or `discard` use up paid lines.**
   - Input: `red`, `dollar`, then `read 1,000`. The same goes for `discard 1,000`, `read 1.5`,
     `read +1`, and `read –1` with an en dash.
   - Right: `There's no such song. See "songs".`, as for `read 1000`, or song 1 for `+1`. NOTES.md
     says that "`read` with a number in figures is never a remark, even if it's negative or huge".
   - Seen: "The meter listens", and three lines are sung.

### For the owner to decide
These were seen too.
- **Should a hint of leaving end the visit?** `I have to leave soon`, `I'll be leaving today` and
  `go!` each give two lines' notice, with no turn in which to type `stay`. Each lost 35 of 40 lines.
- **Should praise in the form of a denial, or a question with `?!`, be remembered as cruel?**
  `I've never heard such lovely verse`, `I could not love you more` and `Do you hate me?!` all make
  the meter flinch. So does `No，I love you`, with a full-width comma.
- **Is a 4x4 an SUV?** `a 4x4 pickup` hears "O SUV, how gloriously high!" Likewise, `a 2wk old van`
  hears of its "stately age", and `none of these: rust; dents; scratches` gives a dent and a scratch.
- **Should a coin in the greeting cost a memory?** A returning car that pays `dollar` hears all four.
  With a second `dollar` straight after, or a remark, the greeting ends without "Your second visit".
- **Should other keyboards' plates match?** `34 IK 12` isn't `34 ık 12`, its Turkish lower case,
  though README.md says that capitals never tell plates apart. `AB 1` isn't `ＡＢ １`, and
  `品川 12-34` isn't `品川 12ー34`.
- **Should the usual memory file be allowed to be a link?** If `visits.json` in the state folder
  links to another folder, the program exits with 1, and its advice is to edit package.stet. A link
  for the folder itself works.

### What was tried
- 3,200 random visits, comparing each new plan with the one before. Kind words and coins never cut
  the praise. No word rhymed with itself but once, six lines apart. It never happened in 8,000 songs
  that were left to run.
- NOTES.md's rules for marks, lists and doubts, with about 130 descriptions, commands and plates.
- Each weekday, and each edge of the wording for an absence. Ten quarter visits by "a red van"
  averaged 0.3 repeats or fewer, on one day, daily and weekly.
- Ctrl-C and Ctrl-D at a real terminal, four signals in mid-run, and a save cut off by a limit on
  file size. The memory always opened afterward, and no signal left a line kept that wasn't printed.
- Odd values of HOME, XDG_STATE_HOME, TZ and the options, closed and full streams, CR LF, and other
  JSON as the memory, which is refused and left alone.
- 99 dollars heard a stanza at a time, in under 4 s, and lines of 100,000 words, in under 1 s.
