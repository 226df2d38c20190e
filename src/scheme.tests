// Sings up to `lines` more lines, opening the rhymes in the order that they're declared.
fn Scheme.sing(edit self, lines: Int) {
  for _ in 0..min(lines, @lines_left) {
    opened = Set.of(@rhymes).size
    @add(@rhyme_due() else Rhyme.all[opened])
  }
}

fn Scheme.letters(self) -> Text {
  @rhymes.chunks(3)
    .map(stanza => stanza.map(rhyme => "{Char(u8(65 + Int(rhyme)))}").join(""))
    .join(" ")
}

// The scheme of a song that's planned at one length, and resized after some of it has been sung.
fn revised(planned: Size, sung: Size, lines_left: Size) -> Text {
  var scheme = Scheme.new(planned)
  scheme.sing(sung)
  scheme.resize(lines_left)
  scheme.sing(lines_left)
  scheme.letters()
}

fn unrevised(lines: Size) -> Text { revised(lines, 0, lines) }

test "every length has an ending" {
  expect unrevised(2) == "AA"
  expect unrevised(3) == "AAA"
  expect unrevised(4) == "ABA B"
  expect unrevised(8) == "ABA BCB CC"
  expect unrevised(9) == "ABA BCB CBC"
  expect unrevised(10) == "ABA BCB CDC D"
}

test "two lines close the song from anywhere in a stanza" {
  expect revised(40, 3, 2) == "ABA BB"
  expect revised(40, 4, 2) == "ABA BAB"
  expect revised(40, 5, 2) == "ABA BCB C"
}

test "the chain goes on from an ending that had already begun" {
  expect revised(4, 3, 4) == "ABA BCB C"
  expect revised(6, 5, 5) == "ABA BAB ACA C"
}

test "a new rhyme's chain is the lines that go on to take it" {
  var scheme = Scheme.new(each(2..=20)), chains = List<(Int, List<Int>)>()
  while scheme.lines_left > 0 {
    if scheme.rhyme_due() is none { chains.push((scheme.rhymes.size, scheme.chain())) }
    scheme.sing(1)
  }

  for (start, chain) in chains {
    ahead = List.filled_by(scheme.rhymes.size - start, at => at)
    expect chain == ahead.filter(at => scheme.rhymes[start + at] == scheme.rhymes[start])
  }
}
