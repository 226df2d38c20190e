// For the modules that read what the player types.
import unicode

// Says whether the word is one of those in the list, which has spaces between them.
pub fn is_in(list: Str, word: Str) -> Bool { list.words().has(word) }

const denials = """
  no not never cannot aint arent cant couldnt didnt doesnt dont hadnt hasnt havent isnt mustnt neednt
  shouldnt wasnt werent wont wouldnt
  """

pub fn is_denial(word: Str) -> Bool { is_in(denials, word) or word.ends_with("n't") }

// The line in lower case, with one way to write each mark. Quotes, brackets and emphasis are
// dropped, and a symbol is set apart, so that neither can hide the word that it touches.
//
// A short dash, such as an en dash, is typed for both a dash and a hyphen. The caller says which.
pub fn in_plain_type(line: Str, short_dash: Str = " - ") -> Text {
  lower = line.lower_ascii().replace("<3", "♥")  // Set apart, its 3 would be a number.
  letters = lower.char_list().filter(letter => not unicode.is_default_ignorable(letter))
  var plain = ""  // with a * for each quote, bracket or mark of emphasis
  for at, letter in letters {
    match letter {
      '\'' | '’' | '‘' | '‛' | '´' | '`' | 'ʼ' | 'ʻ' | '′' | 'ʹ' | '＇' | '\u{ff40}' =>
        plain.add(if is_inside_word(letters, at) { "'" } else { "*" })
      '.' | ',' | ';' | ':' | '!' | '?' => plain.push_char(letter)
      '-' | '\u{2010}' | '\u{2011}' | '\u{2212}' | '\u{fe63}' | '\u{ff0d}' => plain.add("-")
      '—' | '―' | '⸺' | '⸻' => plain.add(" - ")
      '…' | '‥' | '⋯' => plain.add("...")
      _ if unicode.category(letter) == :dash_punctuation => plain.add(short_dash)
      _ if letter.is_space() => plain.add(" ")
      _ if is_wrapper(letter) => plain.add("*")
      _ if unicode.is_punctuation_or_symbol(letter) => plain.add(" {letter} ")
      else => plain.push_char(letter)
    }
  }

  with_periods_read(with_hyphens_read(plain).replace("*", " "))
}

// A hyphen joins a word to the one before it, even through emphasis, as in "*ex*-diesel". After a
// space it's a dash, as in "no -I love you".
fn with_hyphens_read(plain: Str) -> Text {
  pieces = plain.split('-').list()
  var written = copy pieces[0]
  for piece in pieces[1..] {
    word = piece[piece.bytes.skip(0, "*")..]
    if word.get(0) is some('a'..='z') {
      while written.ends_with("*") { _ = written.pop() }
      written.add(if written.ends_with(" ") { "- {word}" } else { "-{word}" })
    } else {
      written.add("-{piece}")
    }
  }

  written
}

const periods_and_spaces = ascii_set(". ")

// Writes any ellipsis as "...", and ".5" as "0.5", so that neither can be taken for a period.
fn with_periods_read(plain: Str) -> Text {
  var written = "", rest = plain
  while rest.find('.') is some(start) {
    written.add(rest[..start])
    end = rest.bytes.skip(start, periods_and_spaces)
    run = rest[start..end]
    rest = rest[end..]
    has_point = rest.get(0) is some('0'..='9') and can_end_in_point(written, run)
    stops = if has_point { run.trim_suffix(".") } else { run }
    ellipsis = if stops.has(' ') { "... " } else { "..." }
    written.add(if stops.count(".") > 1 { ellipsis } else { stops })
    if has_point { written.add("0.") }
  }

  written + rest
}

// Says whether the last of these periods stands apart from any word, number or ellipsis.
fn can_end_in_point(before: Str, run: Str) -> Bool {
  if run != "." { return run.ends_with(" .") and run != ". . ." }
  before.bytes.last() is none | some(' ' | ',' | ';' | ':' | '!' | '?' | '-')
}

fn is_inside_word(letters: [Char], at: Size) -> Bool {
  [at - 1, at + 1].all(side => letters.get(side) is some('a'..='z' | '0'..='9'))
}

fn is_wrapper(mark: Char) -> Bool {
  mark is '"' | '*' | '_'
    or unicode.category(mark) is :open_punctuation | :close_punctuation | :initial_punctuation
      | :final_punctuation
}

pub const clause_ends = ascii_set(",.;:!?")

const marks = ascii_set(".;:!?")

// The line's words in lower case, without the punctuation around them.
pub fn split_words(line: Str) -> List<Text> {
  plain = in_plain_type(line).replace(",", " ")
  plain.words().map(word => copy word.trim_chars(marks)).filter(word => not word.is_empty())
}
