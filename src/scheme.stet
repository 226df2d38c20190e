// The rhyme scheme of a song whose length can change while it's being sung.
//
// Terza rima runs ABA BCB CDC, so each middle line makes a promise that's kept two lines later.
// A middle line opens a new rhyme only if those two lines are still to come, which gives three
// endings: YZY Z, YZY ZZ and YZY ZYZ.

// A rhyming sound, named for a word that has it.
pub type Rhyme = night | day | you | air | street | mine | rain | glow | heart | sigh | cold | near

// No promise is ever more than this many lines from being kept.
pub const notice = 2

pub const stanza_size = 3

// Says whether a line rhymes with another that's close enough to be heard with it.
pub spec fn is_answered(rhymes: [Rhyme], line: Int) -> Bool {
  rhymes_with(rhymes, line, line - 2)
    or rhymes_with(rhymes, line, line - 1)
    or rhymes_with(rhymes, line, line + 1)
    or rhymes_with(rhymes, line, line + 2)
}

spec fn rhymes_with(rhymes: [Rhyme], a: Int, b: Int) -> Bool {
  0 <= a < rhymes.size and 0 <= b < rhymes.size and rhymes[a] == rhymes[b]
}

// Says whether the line that will answer this one is still to come, and there's room for it.
spec fn is_promised(line: Int, sung: Int, lines_left: Int) -> Bool {
  (line % 3 != 2 and sung <= line + 2 < sung + lines_left) or (sung == 1 and lines_left == 1)
}

pub type Scheme { pub readonly rhymes: List<Rhyme>, pub readonly lines_left: Size }
  // A stanza's last line rhymes with its first, and its first with the middle of the one before.
  claim every line in 2..@rhymes.size {
    if line % 3 != 1 { @rhymes[line] == @rhymes[line - 2] }
  }
  // A finished song leaves no rhyme unanswered.
  claim if @lines_left == 0 {
    every line in 0..@rhymes.size { is_answered(@rhymes, line) }
  }
  claim every line in 0..@rhymes.size {
    is_answered(@rhymes, line) or is_promised(line, @rhymes.size, @lines_left)
  }
  claim @rhymes.size + @lines_left != 1

pub fn Scheme.new(lines: Size) -> Scheme {
  require lines != 1  // It would have nothing to rhyme with.
  claim result.rhymes.is_empty() and result.lines_left == lines

  Scheme { rhymes: [], lines_left: lines }
}

// The rhyme that the next line has to take, or none if it opens a new one.
pub fn Scheme.rhyme_due(self) -> Rhyme? {
  // The first line opens a rhyme, and so does each middle line that another stanza will follow.
  claim (result is none) == (@rhymes.is_empty() or (@rhymes.size % 3 == 1 and @lines_left >= 3))

  line = @rhymes.size
  if line == 0 { return none }
  if line % stanza_size != 1 { return @rhymes[line - 2] }
  if @lines_left > notice { return none }
  if @lines_left == 2 and line > 1 { @rhymes[line - 2] } else { @rhymes[line - 1] }
}

// How far ahead each line is that will take the rhyme which the next line opens, if the song's end
// stays where it is. The next line itself is 0.
pub fn Scheme.chain(self) -> List<Int> {
  if @rhymes.is_empty() and @lines_left == stanza_size { return [0, 1, 2] }
  var places: List<Int> = if @rhymes.is_empty() { [0, 2] } else { [0, 2, 4] }

  // A mirrored ending has the rhyme once more, and a couplet has it a line sooner.
  last = places[places.size - 1]
  if @lines_left == last + 4 { places.push(last + 2) }
  if @lines_left == last { places.push(last - 1) }
  places.filter(ahead => ahead < @lines_left)
}

pub fn Scheme.add(edit self, rhyme: Rhyme) {
  require @lines_left > 0
  proved require @rhyme_due() is none or @rhyme_due() == rhyme
  claim @rhymes == old @rhymes + [rhyme] and @lines_left == old @lines_left - 1

  @rhymes.push(rhyme)
  @lines_left -= 1
}

// Moves the end of a song that's under way. It can always move later, and earlier with notice.
pub fn Scheme.resize(edit self, lines_left: Size) {
  require @lines_left > 0 and lines_left >= min(notice, @lines_left)
  claim @rhymes == old @rhymes and @lines_left == lines_left

  @lines_left = lines_left
}

// How many lines it takes to finish the stanza that's under way, or to sing the next.
pub fn Scheme.rest_of_stanza(self) -> Size {
  min(stanza_size - @rhymes.size % stanza_size, @lines_left)
}

// The rhyme that would be left hanging if the song stopped now. Two can be open only in the first
// stanza, and then this is the later one.
pub fn Scheme.unanswered(self) -> Rhyme? {
  claim (result is none) == every line in 0..@rhymes.size { is_answered(@rhymes, line) }
  claim if result is some(rhyme) {
    any line in 0..@rhymes.size { @rhymes[line] == rhyme and not is_answered(@rhymes, line) }
  }

  last = @rhymes.size - 1
  if last >= 0 and not @echoes_earlier(last) { return @rhymes[last] }
  if last >= 1 and not @echoes_earlier(last - 1) and @rhymes[last - 1] != @rhymes[last] {
    return @rhymes[last - 1]
  }

  none
}

fn Scheme.echoes_earlier(self, line: Size) -> Bool {
  (line >= 1 and @rhymes[line - 1] == @rhymes[line])
    or (line >= 2 and @rhymes[line - 2] == @rhymes[line])
}
