// For the modules that read what the player types.
import unicode

// Says whether the word is one of those in the list, which has spaces between them.
pub fn is_in(list: Str, word: Str) -> Bool { list.words().has(word) }

const denials = """
  no not never cannot aint arent cant couldnt didnt doesnt dont hadnt hasnt havent isnt mustnt neednt
  shouldnt wasnt werent wont wouldnt
  """

pub fn is_denial(word: Str) -> Bool { is_in(denials, word) or word.ends_with("n't") }

// The line in lower case, with one way to write each mark. Quotes, brackets and emphasis are
// dropped, and a symbol is set apart, so that neither can hide the word that it touches.
pub fn in_plain_type(line: Str) -> Text {
  lower = line.lower_ascii().replace("<3", "♥")  // Set apart, its 3 would be a number.
  letters = lower.char_list().filter(letter => not unicode.is_default_ignorable(letter))
  var plain = ""
  for at, letter in letters {
    match letter {
      '\'' | '’' | '‘' | '´' | '`' | 'ʼ' =>
        plain.add(if is_inside_word(letters, at) { "'" } else { " " })
      '.' | ',' | ';' | ':' | '!' | '?' => plain.push_char(letter)
      '-' | '\u{2010}' | '\u{2011}' | '\u{2212}' => plain.add("-")
      '–' | '—' | '―' => plain.add(" - ")
      '…' => plain.add("...")
      _ if letter.is_space() or is_wrapper(letter) => plain.add(" ")
      _ if unicode.is_punctuation_or_symbol(letter) => plain.add(" {letter} ")
      else => plain.push_char(letter)
    }
  }

  with_periods_read(plain)
}

const periods_and_spaces = ascii_set(". ")

// Writes ".5" as "0.5", so that its point can't be taken for a period and dropped.
fn with_periods_read(plain: Str) -> Text {
  var written = "", rest = plain
  while rest.find('.') is some(start) {
    written.add(rest[..start])
    end = rest.bytes.skip(start, periods_and_spaces)
    run = rest[start..end]
    rest = rest[end..]
    has_point = rest.get(0) is some('0'..='9') and can_end_in_point(written, run)
    written.add(if has_point { "{run.trim_suffix(".")}0." } else { copy run })
  }

  written + rest
}

// Says whether the last of these periods stands apart from any word, number or ellipsis.
fn can_end_in_point(before: Str, run: Str) -> Bool {
  if run != "." { return run.ends_with(" .") and run != ". . ." }
  before.bytes.last() is none | some(' ' | ',' | ';' | ':' | '!' | '?' | '-')
}

fn is_inside_word(letters: [Char], at: Size) -> Bool {
  [at - 1, at + 1].all(side => letters.get(side) is some('a'..='z' | '0'..='9'))
}

fn is_wrapper(mark: Char) -> Bool {
  mark is '"' | '*' | '_'
    or unicode.category(mark) is :open_punctuation | :close_punctuation | :initial_punctuation
      | :final_punctuation
}

pub const clause_ends = ascii_set(",.;:!?")

const marks = ascii_set(".;:!?")

// The line's words in lower case, without the punctuation around them.
pub fn split_words(line: Str) -> List<Text> {
  plain = in_plain_type(line).replace(",", " ")
  plain.words().map(word => copy word.trim_chars(marks)).filter(word => not word.is_empty())
}
