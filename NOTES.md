# Notes

## Open questions about the spec
None.

## Rules that must always hold
1. I hear exactly the lines that I paid for, unless I leave early.
2. The song is terza rima: a stanza's outer lines rhyme, and its middle line sets the next stanza's
   rhyme.
3. If I stay to the end, or give the notice that the meter asks for, no rhyme is left unanswered and
   the last line says farewell.
4. The meter never sings of something that my car doesn't have. A line that can be sung to any car
   is true of an electric one too, whether or not I say that it's electric.
5. What the meter says of my earlier visits is true. It doesn't lose them, and never gives my car
   another's. A visit is a car's exactly when the plates are equal, as saved or once the saved one is
   read again.
6. What the meter remembers of my words is what it made of them, and a denial in one clause never
   reverses the next.
7. Every plan that it announces adds up to the lines that I'll hear if I do nothing more, including
   those sung in the same reply.
8. If I list my car's features in the meter's own words, it takes in exactly those.
9. A rhyme that I leave hanging is answered by the next line that my car hears, unless its visits
   overlap.
10. The songs that I read are word for word what my car heard, and never another car's.
11. Reading costs nothing, and changes nothing that I hear afterward.
12. No line is repeated to my car while an unheard one fits as well. One that echoes a recent rhyme
    word fits less well than one that doesn't.
13. A song that I discard stays out of my collection. Discarding it never removes, alters or
    renumbers another, whether it's my car's or another car's.
14. A goodbye with words that the meter doesn't expect never ends my visit.
15. Cruel words or talk of a rival never bring more praise or less jealousy.
16. A number with a point in it never pays, gives notice or discards.

## Other rules

### The song
- A song of 3n + 1 lines ends `YZY Z`. With two spare lines it ends in a couplet, `YZY ZZ`, and with
  three in a mirrored stanza, `YZY ZYZ`. It's unfinished until its last line is sung.
- A coin, a remark or a change of plans makes the meter sing to the end of a stanza. Its first line
  answers what happened, and is one of the lines paid for. If only one is left, that's the goodbye.
- More time or kind words take the song back to praise. Cruel words or a rival give more of it to
  jealousy. Where their plan would be warmer, the meter keeps the one before, but its hurt still
  shapes the plan for a later coin or notice. Once the farewell has begun, only more time changes it.
- Notice of less than two lines is refused, unless the song would be over by then anyway. Lines that
  weren't sung aren't refunded or carried over.
- The recent rhyme words are this visit's, and the one that was left hanging. Very rarely, in a song
  that's planned again, a word rhymes with itself six lines on.
- A line with only its feature swapped is the same line, and the halves of an answer or a memory
  count separately. Such a line is a repeat only when both halves match.
- For a car with kept songs, even discarded ones, the rhymes also leave room for praise of its
  features, though a saved rhyme comes first. Ten quarter visits by "a red van" have to average under
  5 repeats.

### Marks
- Quotes, brackets and *emphasis* around words change nothing in a command, a remark or a description,
  and nor does the style of a space, a hyphen, an apostrophe or an ellipsis. Two or more periods in a
  row, spaced or not, are an ellipsis. Emphasis within a word, as in `*dent*less`, makes two of it.
- Full-width marks aren't read as a question mark or a comma, so `bye？` ends the visit and
  `No，I love you` is cruel.
- A hyphen with a space before it and a word after it is a dash. An en dash or a figure dash is a
  hyphen in a description, as in "ex–diesel", and a dash anywhere else. An em dash is always a dash.
- `.5` is read as `0.5`, in a description too. A period that touches the word before it, or ends an
  ellipsis, isn't a point.

### Commands and remarks
- One command feeds at most 99 coins. A line of coins pays each one that it names, so
  `4 quarters for a dollar` pays $2.00, and `Is it a dollar` with no question mark pays $1.00.
- If only a space or a hyphen joins "quarter" to "dollar" or "dollars", nothing in that line is paid.
  After `say`, `describe` or a goodbye, it's no coin at all.
- A line that's only a sum, such as `0.25` or "fifty cents", is refused and uses up no lines. That
  goes for any currency's sign, but the only names that the meter knows are cents, bucks, dollars,
  USD, euros, pence and pounds. `20 quid`, `0,50` and "here's $1" are remarks.
- A bare `go!` gives notice, and so does `bye <3`, since a mark or a symbol isn't a word.
  "Goodbye soon?" and "ok bye for now" are remarks.
- `read` with a number in figures isn't a remark, even if it's huge, or has a point or a minus sign.
  With a comma, a plus or a dash, as in `read 1,000`, `read +1` or `read –1`, it's a remark. Only
  "zero" to "ten" can be spelled out, so "read eleven" is one too, as is "read song 2". The same goes
  for `discard`, except that with a question mark it's always a remark.
- A denial covers the next three words, and reaches no further than the next comma, period,
  semicolon, colon, exclamation mark, question mark or dash. An apology or a rival that's denied
  counts for nothing. "But" doesn't end a denial, and praise in the form of one is misread, so "I
  can't help but love you" and "I could not love you more" are cruel.
- A remark that ends with a question mark is neither kind nor cruel, but "Do you hate me?!" is cruel.

### Plates and descriptions
- No kind of space or dash tells plates apart. Brackets and full-width letters do, and so does the
  long vowel mark in `12ー34`. A line that isn't UTF-8 is read as Latin-1.
- `help`, `features` and `quit` aren't taken as a plate or a description, even in capitals. A plate
  that spells one can be typed with a hyphen, as in `HE-LP`. Any other command can be a plate.
- When the meter asks for a description, it refuses `read` and `discard` even with a question mark or
  a number that no song could have. `$1`, `stay` and `leave later` are taken as descriptions.
- A list with any item that isn't one of the meter's own words, even an empty one or "scarlet" for
  "red", is all read as a sentence.
- After a word of doubt, such as "no" or "wish", the rest of that sentence is ignored, as far as any
  "but". "Everything but", "anything but" and "all but" are doubts themselves. An ellipsis, the period
  in "2.0" or "e.g." and the "but" in "a small but shiny van" don't end a doubt. A semicolon does, so
  "none of these: rust; dents" gives a dent. A doubt such as "never", "was" or "free" also covers the
  phrase that it's in, so "a rust-free blue sedan" gives nothing.
- A doubt that follows a list, as in "the radio, dice and spoiler are missing", covers all of it only
  if the last item is joined on by "and" or "or" and the doubt comes next. Even then, it can miss an
  item that names a make or a kind of car, and any before that.
- A prefix or a suffix, as in "ex-diesel" or "scratch-resistant", undoes just its own word. "Two
  weeks old" isn't age, and "rust-red" isn't rust. But "dent-less" gives a dent, "2wk old" gives age,
  a Chrysler New Yorker is new, and any 4x4 is an SUV.
- "Light" before a color is a shade, and off-white is white. A count of doors or of driven wheels
  describes the car, as does "off-road". A part's color isn't the car's, and nor is one that may be a
  part's, as in "a blue van, two doors, red" or "a red striped van".
- Commas between the adjectives that open a description are ignored if the meter knows the make or
  the kind of car that follows them, or if it knows the adjectives and they follow a word such as
  "a" or "my". So "big, red Rambler" and "a zippy, red Rambler" lose their color.

### Coming back
- A visit counts once the car has been described, even if nothing is paid. So after parking just to
  read or discard, the next greeting recalls that unpaid visit, and not the words or the wait before.
- The greeting of a visit's first song recalls as much as it has room for: how the last visit ended,
  the driver's last kind or cruel words then, the time since, and the number of visits. A last visit
  that was heard out is recalled after the rest. A coin or a remark in the greeting can take a
  memory's line.
- "Last time" is the visit that began last, whatever its date. Days are local calendar days. The wait
  isn't mentioned if that visit is dated in the future, or another is dated between it and today.
- A memory is worth a repeat. The meter never drops one for an unheard hello, so a daily regular hears
  "You came just yesterday!" on each visit, with the cry after it that the car has heard least.
- A hanging rhyme waits through any number of unpaid visits, even if its song is discarded, and the
  narrator says so on each return. Once it's answered, it's spent.

### The memory file
- A visit that's interrupted, or is still being sung in another terminal, is remembered as left in
  mid-song.
- Songs are numbered in the order that visits began. A terminal that's already parked can read a song
  that another has since discarded, and show its number on an encore, but can't bring it back. A
  later visit can discard a song that's still being sung elsewhere. It's sung to its end, and all of
  it stays out.
- If two terminals sing to one car at once, only the visit that began last can leave a rhyme
  waiting, even if the other ended later, and both can answer the same saved rhyme.
- A memory file that's empty or can't be read is left alone, and the program exits with 1 before
  taking a coin. That goes for a visits.json in the state folder that links to another folder, though
  the folder itself can be a link. One that's removed in mid-visit is begun again with just this
  visit, and no warning.
- If a save fails, the meter says so once and sings on, and exits with 1 unless a later save succeeds.
  A discard that wasn't saved holds for this visit, and for good once a later save succeeds. The end
  of the input tries no further save, unless there are lines left to sing.
- `--songs` with a plate that's only spaces and dashes exits with 2. With no memory file, there are
  no songs, and no file or folder is made.
