// Reads what the player types.
import ./album
import ./coin { Handful }
import ./description
import ./feature { Feature }
import ./marks { PlainLine }
import ./money { Payment }
import ./number
import ./remark { Tone }
import ./scheme
import ./wording { is_in }

pub type Command =
  | describe(List<Feature>)
  | feed(Handful)
  | listen(Span)
  | leave(Size)  // after this many more lines
  | say(Tone)
  | stay
  | drive_off  // at once, without notice
  | list_features
  | list_songs
  | read(Size?)  // the song with this number, or else the latest
  | discard(Size)
  | help
  | unclear(Text)  // holds a hint for the player

pub type Span = stanza | lines(Size) | everything

pub fn parse(line: Str) -> Command {
  // What can't be taken back is never done on a question.
  claim if line.has('?') {
    result is not :feed(_) | :leave(_) | :drive_off | :discard(_)
  }

  plain = marks.read_line(line)
  match as_statement(line, plain) {
    :feed(_) if line.has('?') => which_coin()
    :leave(_) | :drive_off if line.has('?') => :say(remark.tone_of(plain))
    command => command
  }
}

// Says whether the line is refused in place of a description.
pub fn needs_described_car(line: Str) -> Bool {
  if parse(line) is :list_songs | :read(_) | :discard(_) | :feed(_) | :leave(_) | :drive_off {
    return true
  }

  // These are refused even with no number, or one that no song could have.
  words = marks.read_line(line).words()
  words.first() is some("read" | "discard")
    and words[1..].all(word => number.read(word) is not none)
}

fn as_statement(line: Str, plain: PlainLine) -> Command {
  words = plain.words()
  match words.map(word => word[..]) {
    [] | ["listen"] | ["wait"] | ["more"] | ["go", "on"] => :listen(:stanza)
    ["listen", "all"] | ["all"] => :listen(:everything)
    ["listen", count] | ["listen", count, "line" | "lines"] => parse_listen(count)
    ["drive", "off" | "away"] | ["drive", "off", "now"] => :drive_off
    ["stay"] | ["i'll", "stay"] | ["i'm", "staying"] => :stay
    // Unlike a bare "stay?", these are only remarks when they're asked.
    ["i", "will", "stay"] | ["i", "want", "to", "stay"] | ["i'm", "going", "to", "stay"]
      if not line.has('?') => :stay
    ["describe"] => :unclear("Describe it how? Try \"describe a blue van with a dent\".")
    ["describe", ..] =>
      :describe(description.features_of(marks.read_description_after("describe", line)))
    ["features"] => :list_features
    ["songs"] => :list_songs
    ["read"] => :read(none)
    ["read", word] if about_song(word, song => :read(song)) is some(command) => command
    ["discard"] if not line.has('?') => :unclear("Discard which? Try \"discard 2\".")
    ["discard", word]
      if not line.has('?') and about_song(word, song => :discard(song)) is some(command) => command
    ["say", ..] => :say(remark.tone_of(plain))
    ["help"] => :help
    else => parse_leaving_phrase(line, words)
      else parse_departure(line, words)
      else money.read(plain, words).map(payment => pay(payment))
      else :say(remark.tone_of(plain))
  }
}

// Reads the word after "read" or "discard". Returns none if it isn't a number.
fn about_song(word: Str, command: fn(Size) -> Command) -> Command? {
  match try number.read(word) {
    :count(song) => command(song)
    :other => :unclear(album.no_such_song)
  }
}

fn parse_listen(word: Str) -> Command {
  if number.read_count(word) is some(count) and count > 0 { return :listen(:lines(count)) }
  :unclear("Listen to how many lines? Try \"listen 2\" or \"listen all\".")
}

const words_before_leaving = "am be better got gotta have i i'd i'll i'm must need sorry to will"
const words_after_leaving = "after darling dear early in line lines love my now soon today"
const words_of_goodbye = "adieu bye farewell goodbye"
const words_after_goodbye = "bye darling dear for love meter my now sweet thanks"

// The words that matter, of those that follow "leave" or its like.
fn gist_of(words: [Text]) -> List<Str> {
  words.map(word => word[..]).filter(word => not is_in(words_after_leaving, word))
}

const leaving_phrases: List<List<Text>> = [
  "I'm going to leave", "I want to leave", "I've got to go", "time to go", "ok bye", "thanks, bye",
].map(phrase => marks.read_line(phrase).words())

// Returns none if the line says more than when, as "I want to leave you for a valet" does.
fn parse_leaving_phrase(line: Str, words: [Text]) -> Command? {
  phrase = try leaving_phrases.first_where(each => words.starts_with(each))
  match gist_of(words[phrase.size..]) {
    [] => leave_unless_vague(line)
    [count] => :leave(try number.read_count(count))
    else => none
  }
}

// Reads a line such as "I must go in 5 lines". Returns none if it's about something else.
fn parse_departure(line: Str, words: [Text]) -> Command? {
  verb = try words.find_where(word => not is_in(words_before_leaving, word))
  rest = gist_of(words[verb + 1..])
  match (words[verb][..], rest) {
    (word, _) if is_in(words_of_goodbye, word) => parse_goodbye(line, words[verb + 1..], rest)
    ("leave" | "leaving" | "go" | "going" | "quit" | "exit", []) => leave_unless_vague(line)
    ("leave" | "leaving" | "go" | "going", [count]) if number.read_count(count) is some(lines) =>
      :leave(lines)
    ("leave" | "leaving", _) => leaving_when()
    else => none
  }
}

// Reads what follows a goodbye. Returns none if the line only talks about one.
fn parse_goodbye(line: Str, words: [Text], gist: [Str]) -> Command? {
  if words.first() is some("is" | "isn't" | "was" | "means") { return none }
  if not names_a_delay(words) { return leave_unless_vague(line) }
  if gist is [count] and number.read_count(count) is some(lines) {
    :leave(lines)
  } else {
    leaving_when()
  }
}

// As "5", "in five" and "twenty lines" do, and "little one" doesn't.
fn names_a_delay(words: [Text]) -> Bool {
  for at, word in words {
    if word is "line" | "lines" or word.to_int() is not none { return true }
    if words[..at].last() is some("in" | "after") and number.read_count(word) is not none {
      return true
    }
  }

  false
}

// For a departure that names no number of lines. It leaves no turn in which to stay, so the meter
// doesn't guess. A question isn't asked about, since `parse` makes a remark of it.
fn leave_unless_vague(line: Str) -> Command {
  if is_vague(marks.read_line(line).words()) and not line.has('?') { return leaving_when() }
  :leave(scheme.notice)
}

fn is_vague(words: [Text]) -> Bool {
  goodbye = words.find_where(word => is_in(words_of_goodbye, word))
    else return words.has("soon") or words.has("today")

  marks.without_symbols(words[goodbye + 1..]).any(word => not is_in(words_after_goodbye, word))
}

fn leaving_when() -> Command {
  :unclear("Leaving when? Try \"leave\", or \"leave in 5\" for five more lines.")
}

fn pay(payment: Payment) -> Command {
  match payment {
    :coins(coins) => :feed(coins)
    :wrong_count => :unclear("A hand holds from 1 to {money.most_in_a_handful} coins at a time.")
    :unclear => which_coin()
  }
}

fn which_coin() -> Command { :unclear("No coin went in. Just name one. {coin.tariff()}") }
