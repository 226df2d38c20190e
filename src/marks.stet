// What the marks in a typed line mean. Other modules get the words that the marks leave.
//
// Mark             In a command          In a remark      In a description
// hyphen (a-b)     joins two words       the same         is a space, except in a known compound
// dash (a - b)     is a word of its own  ends a clause    is a space
// en dash (a–b)    is a dash             is a dash        is a hyphen
// period (a. b)    is dropped            ends a clause    ends a sentence, unless it abbreviates
// point (1.5)      stays in its number   ends a clause    stays in its number
// ellipsis         is dropped            ends a clause    is a comma
// comma            is a space            ends a clause    is a word of its own
// colon            is dropped            ends a clause    is a space
// ; ! ?            are dropped           end a clause     end a sentence
//
// Money is an exception, since "quarter-dollar" and "twenty-five" have to be read word by word. See
// `runs` and `unhyphenated`.
import unicode
import ./wording { is_in }

const stops = ascii_set(",.;:!?")
const stops_and_spaces = ascii_set_where(mark => mark == ' ' or stops.has(mark))

// A command or a remark, in plain type. Its text is private, so that only this module reads marks.
pub type PlainLine { text: Text }

pub fn read_line(typed: Str) -> PlainLine {
  PlainLine { text: in_plain_type(typed, short_dash: " - ") }
}

// The words, without the stops around them. Any but a comma stays if it's within a word, as in
// "1.5" or "10:30". A dash or a symbol is a word of its own.
pub fn PlainLine.words(self) -> List<Text> {
  parted = @text.replace(",", " ")
  parted.words().map(word => copy word.trim_chars(stops)).filter(word => not word.is_empty())
}

// The words of each clause. Any stop ends one, even a point, and so does a dash.
pub fn PlainLine.clauses(self) -> List<List<Text>> {
  parted = @text.replace("--", ",").replace("- ", ",")
  parted.split_in(stops).map(clause => words_in(with_stray_hyphens_apart(clause)))
}

// The words between one stop and the next, where a hyphen or a dash is only a space.
pub fn PlainLine.runs(self) -> List<List<Text>> {
  @text.replace("-", " ").split_in(stops).map(run => words_in(run))
}

pub fn PlainLine.ends_in_question(self) -> Bool { @text.trim().ends_with("?") }

// Makes two words of "twenty-five".
pub fn unhyphenated(words: [Text]) -> List<Text> { words_in(words.join(" ").replace("-", " ")) }

// A mark or a symbol, such as a dash or a heart, is taken as a space.
pub fn without_symbols(words: [Text]) -> List<Text> {
  pieces = unicode.split_where(words.join(" "), letter => unicode.is_punctuation_or_symbol(letter))
  words_in(pieces.join(" "))
}

fn words_in(plain: Str) -> List<Text> { plain.words().map(word => copy word) }

// A description of the car, in plain type.
pub type PlainDescription { text: Text }

pub fn read_description(typed: Str) -> PlainDescription {
  PlainDescription { text: in_plain_type(typed, short_dash: "-") }
}

// Reads what follows the line's first word. A stop may join the two, as in "describe,no rust".
pub fn read_description_after(verb: Str, typed: Str) -> PlainDescription {
  whole = read_description(typed)
  rest = whole.text.cut_text(verb).1 else panic("the line begins with that word")
  start = rest.bytes.skip(0, stops_and_spaces)
  PlainDescription { text: with_stray_hyphens_apart(rest[start..]) }
}

// What's between the commas, with single spaces and no final period.
pub fn PlainDescription.items(self) -> List<Text> {
  @text.trim().trim_suffix(".").split(',').map(item => item.words().list().join(" "))
}

// The words, with "," for each pause, "." at each sentence's end, and "?" before that in a
// question. Each of the compounds is replaced by its meaning first, while it still has its hyphen.
pub fn PlainDescription.words(self, compounds: [(Text, Text)]) -> List<Text> {
  var plain = copy @text
  for (compound, meaning) in compounds { plain = plain.replace(compound, meaning) }

  letters = plain.replace("...", ",").char_list()
  var spaced = ""
  for at, letter in letters {
    match letter {
      // A point is written as _, so that it ends no sentence.
      '.' if [at - 1, at + 1].all(side => letters.get(side) is some('0'..='9')) => spaced.add("_")
      ';' | '!' => spaced.add(" . ")
      '?' => spaced.add(" ? . ")
      ',' => spaced.add(" , ")
      '&' => spaced.add(" and ")
      '-' | ':' | '/' => spaced.add(" ")
      else => spaced.push_char(letter)
    }
  }

  with_full_stops_apart(spaced.words().list())
}

const abbreviations = "approx. esp. incl. vs."

// Makes a word of each period, but for those in "e.g.", "incl." and "2 in.", which end no sentence.
fn with_full_stops_apart(words: [Str]) -> List<Text> {
  var parted = List<Text>()
  for at, word in words {
    is_initials = word.count(".") > 1 and word.split('.').all(piece => piece.size <= 1)
    is_inches = word == "in." and at > 0 and words[at - 1].bytes.any(byte => byte.is_digit())
    period = if is_initials or is_inches or is_in(abbreviations, word) { "" } else { " . " }
    for piece in word.replace(".", period).words() { parted.push(piece) }
  }

  parted
}

// The line in lower case, with one way to write each mark. Quotes, brackets and emphasis are
// dropped, and a symbol is set apart, so that neither can hide the word that it touches.
fn in_plain_type(line: Str, short_dash: Str) -> Text {
  lower = line.lower_ascii().replace("<3", "♥")  // Set apart, its 3 would be a number.
  letters = lower.char_list().filter(letter => not unicode.is_default_ignorable(letter))
  var plain = ""  // with a * for each quote, bracket or mark of emphasis
  for at, letter in letters {
    match letter {
      '\'' | '’' | '‘' | '‛' | '´' | '`' | 'ʼ' | 'ʻ' | '′' | 'ʹ' | '＇' | '\u{ff40}' =>
        plain.add(if is_inside_word(letters, at) { "'" } else { "*" })
      _ if is_stop(letter) => plain.push_char(letter)
      '-' | '\u{2010}' | '\u{2011}' | '\u{2212}' | '\u{fe63}' | '\u{ff0d}' => plain.add("-")
      '—' | '―' | '⸺' | '⸻' => plain.add(" - ")
      '…' | '‥' | '⋯' => plain.add("...")
      _ if unicode.category(letter) == :dash_punctuation => plain.add(short_dash)
      _ if letter.is_space() => plain.add(" ")
      _ if is_wrapper(letter) => plain.add("*")
      _ if unicode.is_punctuation_or_symbol(letter) => plain.add(" {letter} ")
      else => plain.push_char(letter)
    }
  }

  with_periods_read(with_hyphens_read(plain).replace("*", " "))
}

// A hyphen joins a word to the one before it, even through emphasis, as in "*ex*-diesel". After a
// space it's a dash, as in "no -I love you".
fn with_hyphens_read(plain: Str) -> Text {
  pieces = plain.split('-').list()
  var written = copy pieces[0]
  for piece in pieces[1..] {
    word = piece[piece.bytes.skip(0, "*")..]
    if word.get(0) is some('a'..='z') {
      while written.ends_with("*") { _ = written.pop() }
      written.add(if written.ends_with(" ") { "- {word}" } else { "-{word}" })
    } else {
      written.add("-{piece}")
    }
  }

  written
}

// In ". .-love", the ellipsis is written with a space after it, which leaves the hyphen between a
// space and a word. It's parted from that word in a remark and after "describe", though not in
// another command or in the first description.
fn with_stray_hyphens_apart(plain: Str) -> Text {
  if plain.contains(" -") { with_hyphens_read(plain) } else { plain }
}

const periods_and_spaces = ascii_set(". ")

// Writes any ellipsis as "...", and ".5" as "0.5", so that neither can be taken for a period.
fn with_periods_read(plain: Str) -> Text {
  var written = "", rest = plain
  while rest.find('.') is some(start) {
    written.add(rest[..start])
    end = rest.bytes.skip(start, periods_and_spaces)
    run = rest[start..end]
    rest = rest[end..]
    has_point = rest.get(0) is some('0'..='9') and can_end_in_point(written, run)
    periods = if has_point { run.trim_suffix(".") } else { run }
    ellipsis = if periods.has(' ') { "... " } else { "..." }
    written.add(if periods.count(".") > 1 { ellipsis } else { periods })
    if has_point { written.add("0.") }
  }

  written + rest
}

// Says whether the last of these periods stands apart from any word, number or ellipsis.
fn can_end_in_point(before: Str, run: Str) -> Bool {
  // Three spaced periods are how an ellipsis is often typed, so ". . .5" is a pause and then 5. Two
  // or four are taken as a period or an ellipsis, and then a point.
  if run != "." { return run.ends_with(" .") and run != ". . ." }

  last = before.bytes.last() else return true
  last == '-' or stops_and_spaces.has(last)
}

fn is_stop(mark: Char) -> Bool { u8.of(Int(mark)) is some(byte) and stops.has(byte) }

fn is_inside_word(letters: [Char], at: Size) -> Bool {
  [at - 1, at + 1].all(side => letters.get(side) is some('a'..='z' | '0'..='9'))
}

fn is_wrapper(mark: Char) -> Bool {
  mark is '"' | '*' | '_'
    or unicode.category(mark) is :open_punctuation | :close_punctuation | :initial_punctuation
      | :final_punctuation
}
