# Notes

## Open questions about the spec
None.

## Rules that must always hold
1. I hear exactly the lines that I paid for, unless I leave early.
2. The song is terza rima: a stanza's outer lines rhyme, and its middle line sets the next stanza's
   rhyme.
3. If I stay to the end, or give the notice that the meter asks for, no rhyme is left unanswered.
4. If I stay to the end, or give that notice, the last line says farewell.
5. The meter never sings of something that my car doesn't have. A line that can be sung to any car
   is true of an electric one too, whether or not I say that it's electric.
6. What the meter says of my earlier visits is true, and it doesn't lose them or mix them up with
   another car's.
7. What the meter remembers of my words is what it made of them, and a denial in one clause never
   reverses the next.
8. Every plan that it announces adds up to the lines that I'll hear if I do nothing more, including
   those sung in the same reply.
9. If I list my car's features in the meter's own words, it takes in exactly those.
10. A rhyme that I leave hanging is answered by the next line that my car hears, unless its visits
    overlap.
11. My car is never given another's visits. A visit is a car's exactly when the plates are equal, as
    saved or once the saved one is read again.
12. The songs that I read are word for word what my car heard, and never another car's.
13. Reading costs nothing, and changes nothing that I hear afterward.
14. No line is repeated to my car while an unheard one fits as well. One that echoes a recent rhyme
    word fits less well than one that doesn't.
15. A song that I discard stays out of my collection.
16. Discarding a song never removes, alters or renumbers another, whether it's my car's or another
    car's.
17. A goodbye with words that the meter doesn't expect never ends my visit.
18. Cruel words or talk of a rival never bring more praise or less jealousy.
19. A number with a point in it never pays, gives notice or discards.

## Other rules
- Notice is two lines, the least that can close terza rima from any point. The meter states it on
  its plaque.
- A song of 3n + 1 lines ends `YZY Z`. With two spare lines it ends in a couplet, `YZY ZZ`, and with
  three in a mirrored stanza, `YZY ZYZ`.
- Time is counted in lines, not by the clock, so the meter waits for the player between stanzas.
- A coin, a remark or a change of plans makes the meter sing to the end of a stanza. Its first line
  answers what happened, and is one of the lines paid for. If only one is left, that's the goodbye.
- In a remark, a denial covers the next three words, and reaches no further than the next comma,
  period, semicolon, colon, exclamation mark, question mark or dash. So "Why not? I love you" and
  "No - I love you" are kind. An apology or a rival that's denied counts for nothing.
- Quotes, brackets and *emphasis* around words change nothing in a command, a remark or a description,
  and nor does the style of a space, a hyphen, an apostrophe or an ellipsis. Two or more periods in a
  row, spaced or not, are an ellipsis. Emphasis within a word, as in `*dent*less`, makes two of it.
  Full-width marks such as `？` and `，` aren't read as a question mark or a comma.
- A hyphen with a space before it and a word after it is a dash. An en dash or a figure dash is a
  hyphen in a description, as in "ex–diesel", and a dash anywhere else. An em dash is always a dash.
- More time or kind words take the song back to praise. Cruel words or talk of a rival give more of
  it to jealousy, and where a new plan would be warmer, the meter keeps the one before. It still
  answers, and its hurt still shapes the plan for a later coin or notice. Once the farewell has
  begun, only more time changes the course.
- Notice of less than two lines is refused, unless the song would be over by then anyway.
- A line with a question mark never pays or leaves. A remark that ends with one is neither kind nor
  cruel.
- After a goodbye, a mark or a symbol, as in "bye <3", isn't a word. What would be a remark, such as
  "goodbye soon?" or "ok bye for now", isn't asked about.
- A coin takes back a notice. A coin after the song has ended starts a new song.
- Lines that weren't sung aren't refunded or carried over to the next visit.
- "Quarter" that's joined to "dollar" or "dollars" by only a space or a hyphen may be one coin or
  two, so nothing in that line is paid. After `say`, `describe` or a goodbye, it's no coin at all.
- A line that's only a sum, such as `$1`, `50c`, `0.25` or "fifty cents", is refused, and uses up no
  lines. That goes for any currency's sign, but the only names that the meter knows are cents, bucks,
  dollars, USD, euros, pence and pounds. So `50 yen`, `20 quid` and `0,50` are remarks, as is a sum in
  a sentence, such as "here's $1".
- `.5` is read as `0.5`, in a description too. A period that touches the word before it, or ends an
  ellipsis, isn't a point.
- One command feeds at most 99 coins. Any number of commands can.
- The end of the input isn't a departure: the meter sings what it owes, up to any notice given.
- A car is known by its plate, ignoring case. No kind of space or dash ever tells plates apart. Quotes,
  brackets and the style of an apostrophe do, so `O’NEIL` isn't `O'NEIL`, and so do full-width letters
  and a Turkish dotless ı. A line that isn't UTF-8 is read as Latin-1. A visit counts once the car has
  been described, even if nothing is paid.
- `help`, `features` and `quit` aren't taken as a plate or a description, even in capitals. A plate
  that spells one can be typed with a hyphen, as in `HE-LP`.
- When the meter asks for a description, it refuses `read` and `discard` even with a question mark or
  a number that no song could have. Any other line that wouldn't pay, give notice or drive off, such
  as `$1`, `stay` or `leave later`, is a description. Any of these can be a plate.
- A description is read exactly only if every item is one of the meter's own words. With any other
  item, even an empty one or "scarlet" for "red", all of it is read as a sentence.
- A new description replaces the old one. After a word of doubt, such as "no" or "wish", the rest of
  that sentence is ignored, as far as any "but". "Everything but", "anything but" and "all but" are
  doubts themselves. An ellipsis, the period in "2.0" or "e.g." and the "but" in "a small but shiny
  van" don't end a doubt. One that follows a list, as in "the radio, dice and spoiler are missing",
  covers all of it only if the last item is joined on by "and" or "or" and the doubt comes next. Even
  then, it can miss an item that names a make or a kind of car, as "the soft top" does, and any before
  that. A doubt such as "never", "was" or "needs" also covers the phrase that it's in.
- A prefix or a suffix, as in "ex-diesel" or "scratch-resistant", undoes just its own word. "Two
  weeks old" isn't age, and "rust-red" isn't rust.
- In a description, "light" before a color is a shade, and off-white is white. A count of doors or
  of driven wheels describes the car, as does "off-road". A part's color isn't the car's, and nor
  is one that may be a part's, as in "a blue van, two doors, red" or "a red striped van".
- Commas between the adjectives that open a description are ignored if the meter knows the make or
  the kind of car that follows them, or if it knows the adjectives and they follow a word such as
  "a" or "my". An opening comma is kept where what follows may not be the car, so "big, red Rambler"
  and "a zippy, red Rambler" lose their color.
- A visit is saved after each turn, so one that's interrupted is remembered as left in mid-song. So
  is one that's still being sung in another terminal.
- The memory is read for the greeting once, when the plate is typed. A visit that begins after that,
  in another terminal, is saved but isn't counted in this greeting.
- A visit knows only its own songs and discards, and those that were saved when its plate was typed,
  for reading, discarding and choosing lines. So a terminal that's already parked can still read a
  song that another has since discarded, but it can't bring it back.
- Songs are numbered in the order that visits began, so a song's number can rise while an earlier
  visit is still singing in another terminal. `discard 2` takes the song that this visit lists as 2.
  The number that's never given again is the one that the song has in the memory when the discard is
  saved.
- A song that's still being sung in another terminal can be discarded by a later visit. It's sung to
  its end, and all of it stays out.
- If two terminals sing to one car at once, only the visit that began last can leave a rhyme
  waiting, even if the other ended later, and both can answer the same saved rhyme.
- "Last time" is the visit that began last, whatever its date. The wait isn't mentioned if another
  visit is dated between that one and today.
- A hanging rhyme waits through any number of unpaid visits, and the narrator says so on each return.
  The first line that's next sung to that car takes it, and then it's spent.
- The greeting recalls as much as it has room for: how the last visit ended, the driver's last kind
  or cruel words then, the time since, and the number of visits. Days are local calendar days, and
  if the last visit's date is in the future, the time since isn't mentioned.
  A last visit that was heard out is recalled after the rest. Only a visit's first song recalls.
- A memory is worth a repeat. The meter never drops one for an unheard hello, so a daily regular hears
  "You came just yesterday!" on each visit, with the cry after it that the car has heard least.
  Repeats are counted by whole lines, so such a line is one only when both halves match.
- Every line is kept as it was sung. An encore is a new song, and a coin in mid-song extends the
  same one. A song is unfinished until its last line, the goodbye, is sung. Songs from before the
  meter kept them have no words and no numbers.
- `read` with a number in figures isn't a remark, even if it's huge, or has a point or a minus sign.
  With a comma, a plus or a dash, as in `read 1,000`, `read +1` or `read –1`, it's a remark. Only
  "zero" to "ten" can be spelled out, so "read eleven" is one too, as is "read song 2". The same goes
  for `discard`, except that with a question mark it's always a remark.
- Parking just to read or discard is still an unpaid visit, and `--songs` isn't one.
- Discarding changes nothing that I hear. The song's words stay in the memory file and still count as
  heard, and a rhyme that it left hanging is still answered.
- A discard is saved before it's confirmed. If that save fails, the meter says so as for any other,
  and the song is out for this visit, and for good once a later save succeeds.
- `--songs` with a plate that's only spaces and dashes is a mistake in the command line, and exits
  with 2. With no memory file, there are no songs, and no file or folder is made.
- Of the lines that fit a place, the meter first avoids a recent rhyme word, and then takes one that
  the car has heard least often in all its kept songs, discarded or not. The recent words are this
  visit's, and the one that was left hanging. A line with only its feature swapped is the same line,
  and the halves of an answer or a memory count separately.
- For a car that arrives with kept songs, even discarded ones, the meter chooses rhymes that leave
  room for fresh lines and for praise of its features, though a saved rhyme comes first. Ten quarter
  visits by "a red van" average under 5 repeats. For any other car, a seed gives the song that it
  always has.
- A memory file that can't be read is left alone, and the program exits with 1 before taking a coin.
  An empty one is refused in that way too. If a save fails, it says so and sings on, and exits with
  1 unless a later save succeeds.
