// Reads what the player types.
import unicode
import ./album
import ./coin { Coin, Handful }
import ./description
import ./feature { Feature }
import ./marks { PlainLine }
import ./remark { Tone }
import ./scheme
import ./wording { is_in }

pub type Command =
  | describe(List<Feature>)
  | feed(Handful)
  | listen(Span)
  | leave(Size)  // after this many more lines
  | say(Tone)
  | stay
  | drive_off  // at once, without notice
  | list_features
  | list_songs
  | read(Size?)  // the song with this number, or else the latest
  | discard(Size)
  | help
  | unclear(Text)  // holds a hint for the player

pub type Span = stanza | lines(Size) | everything

// This keeps a slip of the finger from buying a billion lines. Any number of handfuls can go in.
const most_in_a_handful = 99

pub fn parse(line: Str) -> Command {
  // What can't be taken back is never done on a question.
  claim if line.has('?') {
    result is not :feed(_) | :leave(_) | :drive_off | :discard(_)
  }

  plain = marks.read_line(line)
  match as_statement(line, plain) {
    :feed(_) if line.has('?') => which_coin()
    :leave(_) | :drive_off if line.has('?') => :say(remark.tone_of(plain))
    command => command
  }
}

// Says whether the line is refused in place of a description.
pub fn needs_described_car(line: Str) -> Bool {
  if parse(line) is :list_songs | :read(_) | :discard(_) | :feed(_) | :leave(_) | :drive_off {
    return true
  }

  // These are refused even with no number, or one that no song could have.
  words = marks.read_line(line).words()
  words.first() is some("read" | "discard")
    and words[1..].all(word => parse_count(word) is not none or is_in_figures(word))
}

fn as_statement(line: Str, plain: PlainLine) -> Command {
  words = plain.words()
  match words.map(word => word[..]) {
    [] | ["listen"] | ["wait"] | ["more"] | ["go", "on"] => :listen(:stanza)
    ["listen", "all"] | ["all"] => :listen(:everything)
    ["listen", count] | ["listen", count, "line" | "lines"] => parse_listen(count)
    ["drive", "off" | "away"] | ["drive", "off", "now"] => :drive_off
    ["stay"] | ["i'll", "stay"] | ["i'm", "staying"] => :stay
    // Unlike a bare "stay?", these are only remarks when they're asked.
    ["i", "will", "stay"] | ["i", "want", "to", "stay"] | ["i'm", "going", "to", "stay"]
      if not line.has('?') => :stay
    ["describe"] => :unclear("Describe it how? Try \"describe a blue van with a dent\".")
    ["describe", ..] =>
      :describe(description.features_of(marks.read_description_after("describe", line)))
    ["features"] => :list_features
    ["songs"] => :list_songs
    ["read"] => :read(none)
    ["read", word] if parse_count(word) is some(number) => :read(number)
    ["read", word] if is_in_figures(word) => :unclear(album.no_such_song)
    ["discard", ..] if not line.has('?') and parse_discard(words[1..]) is some(command) => command
    ["say", ..] => :say(remark.tone_of(plain))
    ["help"] => :help
    else => parse_leaving_phrase(line, words)
      else parse_departure(line, words)
      else parse_money(plain, words)
      else :say(remark.tone_of(plain))
  }
}

const number_names: List<Text> = [
  "zero", "one", "two", "three", "four", "five", "six", "seven", "eight", "nine", "ten",
]

fn parse_count(word: Str) -> Size? {
  if number_names.find_where(name => name == word) is some(count) { return count }
  Size.of(try word.to_int())
}

// As a number that's negative, has a point or is too large for a count still is.
fn is_in_figures(word: Str) -> Bool {
  (whole, fraction) = word.trim_prefix("-").cut('.')
  digits = "{whole}{fraction else ""}"
  not digits.is_empty() and digits.bytes.all(byte => byte.is_digit())
}

// Reads what follows "discard". Returns none if that's other words.
fn parse_discard(words: [Text]) -> Command? {
  match words {
    [] => :unclear("Discard which? Try \"discard 2\".")
    [word] if parse_count(word) is some(number) => :discard(number)
    [word] if is_in_figures(word) => :unclear(album.no_such_song)
    else => none
  }
}

fn parse_listen(word: Str) -> Command {
  if parse_count(word) is some(count) and count > 0 { return :listen(:lines(count)) }
  :unclear("Listen to how many lines? Try \"listen 2\" or \"listen all\".")
}

const words_before_leaving = "am be better got gotta have i i'd i'll i'm must need sorry to will"
const words_after_leaving = "after darling dear early in line lines love my now soon today"
const words_of_goodbye = "adieu bye farewell goodbye"
const words_after_goodbye = "bye darling dear for love meter my now sweet thanks"

// The words that matter, of those that follow "leave" or its like.
fn gist_of(words: [Text]) -> List<Str> {
  words.map(word => word[..]).filter(word => not is_in(words_after_leaving, word))
}

const leaving_phrases: List<List<Text>> = [
  "I'm going to leave", "I want to leave", "I've got to go", "time to go", "ok bye", "thanks, bye",
].map(phrase => marks.read_line(phrase).words())

// Returns none if the line says more than when, as "I want to leave you for a valet" does.
fn parse_leaving_phrase(line: Str, words: [Text]) -> Command? {
  phrase = try leaving_phrases.first_where(each => words.starts_with(each))
  match gist_of(words[phrase.size..]) {
    [] => leave_unless_vague(line)
    [count] => :leave(try parse_count(count))
    else => none
  }
}

// Reads a line such as "I must go in 5 lines". Returns none if it's about something else.
fn parse_departure(line: Str, words: [Text]) -> Command? {
  verb = try words.find_where(word => not is_in(words_before_leaving, word))
  rest = gist_of(words[verb + 1..])
  match (words[verb][..], rest) {
    (word, _) if is_in(words_of_goodbye, word) => parse_goodbye(line, words[verb + 1..], rest)
    ("leave" | "leaving" | "go" | "going" | "quit" | "exit", []) => leave_unless_vague(line)
    ("leave" | "leaving" | "go" | "going", [count]) if parse_count(count) is some(lines) =>
      :leave(lines)
    ("leave" | "leaving", _) => leaving_when()
    else => none
  }
}

// Reads what follows a goodbye. Returns none if the line only talks about one.
fn parse_goodbye(line: Str, words: [Text], gist: [Str]) -> Command? {
  if words.first() is some("is" | "isn't" | "was" | "means") { return none }
  if not names_a_delay(words) { return leave_unless_vague(line) }
  if gist is [count] and parse_count(count) is some(lines) { :leave(lines) } else { leaving_when() }
}

// As "5", "in five" and "twenty lines" do, and "little one" doesn't.
fn names_a_delay(words: [Text]) -> Bool {
  for at, word in words {
    if word is "line" | "lines" or word.to_int() is not none { return true }
    if words[..at].last() is some("in" | "after") and parse_count(word) is not none { return true }
  }

  false
}

// For a departure that names no number of lines. It leaves no turn in which to stay, so the meter
// doesn't guess. A question isn't asked about, since `parse` makes a remark of it.
fn leave_unless_vague(line: Str) -> Command {
  if is_vague(marks.read_line(line).words()) and not line.has('?') { return leaving_when() }
  :leave(scheme.notice)
}

fn is_vague(words: [Text]) -> Bool {
  goodbye = words.find_where(word => is_in(words_of_goodbye, word))
    else return words.has("soon") or words.has("today")

  marks.without_symbols(words[goodbye + 1..]).any(word => not is_in(words_after_goodbye, word))
}

fn leaving_when() -> Command {
  :unclear("Leaving when? Try \"leave\", or \"leave in 5\" for five more lines.")
}

// Returns none if the line is about something else.
fn parse_money(line: PlainLine, words: [Text]) -> Command? {
  if names_quarter_dollar(line) { return which_coin() }
  parse_coins(words) else if is_only_a_sum(words) { which_coin() } else { none }
}

// That may be one coin or two. With a comma or another mark between the words, it's two.
fn names_quarter_dollar(line: PlainLine) -> Bool {
  for run in line.runs() {
    for at, word in run {
      if word == "quarter" and run.get(at + 1) is some("dollar" | "dollars") { return true }
    }
  }

  false
}

const figures = ascii_set("0123456789.")
const units_of_money = "c cent cents buck bucks dollar dollars usd euro euros p pence pound pounds"

// These follow on from the `number_names`.
const other_amounts = """
  a half eleven twelve thirteen fourteen fifteen sixteen seventeen eighteen nineteen twenty thirty
  forty fifty sixty seventy eighty ninety hundred
  """

// As "$1", "50c", "twenty-five cents" and "0.25" are.
fn is_only_a_sum(words: [Text]) -> Bool {
  if words is [only] and only.cut('.') is (whole, some(cents)) and cents.size == 2 {
    if "{whole}{cents}".bytes.all(byte => byte.is_digit()) { return true }
  }

  var has_amount = false, has_unit = false
  for word in marks.unhyphenated(words) {
    unit = word[word.bytes.skip(0, figures)..]
    if unit.is_empty() or parse_count(word) is not none or is_in(other_amounts, word) {
      has_amount = true
    } else if is_unit_of_money(unit) {
      has_unit = true
      if unit != word { has_amount = true }
    } else {
      return false
    }
  }

  has_amount and has_unit
}

fn is_unit_of_money(word: Str) -> Bool {
  is_in(units_of_money, word)
    or word.char_list().all(sign => unicode.category(sign) == :currency_symbol)
}

const words_around_coins = """
  a add an and another darling dear drop feed for give have here here's i in insert into is it love
  meter more my pay please put slot take the you
  """

// Reads a line such as "insert 2 quarters and a dime". Returns none if it's about something else.
fn parse_coins(words: [Text]) -> Command? {
  var coins = List<Coin>(), count: Int? = none
  for word in words {
    if coin_named(word) is some(named) {
      many = count.take() else 1
      if many < 1 or many > most_in_a_handful - coins.size {
        return :unclear("A hand holds from 1 to {most_in_a_handful} coins at a time.")
      }

      coins.grow_by(many, named)
    } else if count is none and (parse_count(word) else word.to_int()) is some(number) {
      count = number
    } else if word is "coin" | "coins" | "penny" | "pennies" | "cents" {
      return which_coin()
    } else if not is_in(words_around_coins, word) {
      // It mustn't look as if a coin went in when none did.
      return if words.any(each => coin_named(each) is not none) { which_coin() } else { none }
    }
  }

  if count is not none { return which_coin() }
  :feed(try Handful.of(coins))
}

fn coin_named(word: Str) -> Coin? { Coin.from_name(word.trim_suffix("s")) }

fn which_coin() -> Command { :unclear("No coin went in. Just name one. {coin.tariff()}") }
