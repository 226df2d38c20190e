// Reads a line that gives notice, such as "I must go in 5 lines" or "goodbye, my love".
import ./marks
import ./number
import ./scheme
import ./wording { is_in }

pub type Departure =
  | after(lines: Size)
  | vague          // it names no delay, and may not mean now
  | unknown_delay  // it says when, but not as a number of lines

// The kind of words that a departure opens with. After one that `is_sure`, any delay is asked
// about. After another, words that aren't understood make a remark of the line, such as "go away"
// or "I want to leave you for a valet".
table Opening | is_goodbye: Bool | takes_a_count: Bool | is_sure: Bool {
  leave       | false            | true                | true
  go          | false            | true                | false
  quit        | false            | false               | false
  goodbye     | true             | true                | true
  ok_bye      | true             | true                | false
}

const phrases: List<(List<Text>, Opening)> = [
  ("I'm going to leave", Opening.go),
  ("I want to leave", Opening.go),
  ("I've got to go", Opening.go),
  ("time to go", Opening.go),
  ("ok bye", Opening.ok_bye),
  ("thanks, bye", Opening.ok_bye),
].map(((phrase, opening)) => (marks.read_line(phrase).words(), opening))

const words_before_leaving = "am be better got gotta have i i'd i'll i'm must need sorry to will"
const words_after_leaving = "after darling dear early in line lines love my now soon today"
const words_after_goodbye = "bye darling dear for love meter my now sweet thanks"

// Returns none if the line is about something else.
pub fn read(words: [Text]) -> Departure? {
  (opening, rest) = try split_opening(words)
  gist = rest.map(word => word[..]).filter(word => not is_in(words_after_leaving, word))

  // Much that follows a goodbye is only a fond word, so there a delay has to look like one.
  says_when = if opening == :goodbye { names_a_delay(rest) } else { not gist.is_empty() }
  if not says_when {
    return if is_vague(opening, rest) { :vague } else { :after(scheme.notice) }
  }

  if opening.takes_a_count and gist is [word] and number.read_count(word) is some(lines) {
    return :after(lines)
  }

  if opening.is_sure { :unknown_delay } else { none }
}

// Returns how the departure opens, and the words after that.
fn split_opening(words: [Text]) -> (Opening, [Text])? {
  for (phrase, opening) in phrases {
    if words.starts_with(phrase) { return (opening, words[phrase.size..]) }
  }

  verb = try words.find_where(word => not is_in(words_before_leaving, word))
  rest = words[verb + 1..]
  match words[verb] {
    "leave" | "leaving" => (:leave, rest)
    "go" | "going" => (:go, rest)
    "quit" | "exit" => (:quit, rest)
    "adieu" | "bye" | "farewell" | "goodbye" if not talks_about_it(rest) => (:goodbye, rest)
    else => none
  }
}

// As "goodbye is a sad word" does.
fn talks_about_it(rest: [Text]) -> Bool { rest.first() is some("is" | "isn't" | "was" | "means") }

// As "5", "in five" and "twenty lines" do, and "little one" doesn't.
fn names_a_delay(words: [Text]) -> Bool {
  for at, word in words {
    if word is "line" | "lines" or word.to_int() is not none { return true }
    is_after_in = words[..at].last() is some("in" | "after")
    if is_after_in and number.read_count(word) is not none { return true }
  }

  false
}

// The least notice leaves no turn in which to stay, so the meter doesn't guess that it's meant.
fn is_vague(opening: Opening, rest: [Text]) -> Bool {
  if not opening.is_goodbye { return rest.has("soon") or rest.has("today") }
  marks.without_symbols(rest).any(word => not is_in(words_after_goodbye, word))
}
