// Reads a word as a number.

pub type Number =
  | count(Size)
  | other  // in figures, but negative, with a point, or too large for a count

const names: List<Text> = [
  "zero", "one", "two", "three", "four", "five", "six", "seven", "eight", "nine", "ten",
]

pub fn read(word: Str) -> Number? {
  if read_count(word) is some(count) { return :count(count) }
  if is_in_figures(word) { :other } else { none }
}

pub fn read_count(word: Str) -> Size? {
  if names.find_where(name => name == word) is some(count) { return count }
  Size.of(try word.to_int())
}

fn is_in_figures(word: Str) -> Bool {
  (whole, fraction) = word.trim_prefix("-").cut('.')
  digits = "{whole}{fraction else ""}"
  not digits.is_empty() and digits.bytes.all(byte => byte.is_digit())
}
