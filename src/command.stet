// Reads what the player types.
import ./album
import ./coin { Handful }
import ./departure { Departure }
import ./description
import ./feature { Feature }
import ./marks { PlainLine }
import ./money { Payment }
import ./number
import ./remark { Tone }

pub type Command =
  | describe(List<Feature>)
  | feed(Handful)
  | listen(Span)
  | leave(Size)  // after this many more lines
  | say(Tone)
  | stay
  | drive_off  // at once, without notice
  | list_features
  | list_songs
  | read(Size?)  // the song with this number, or else the latest
  | discard(Size)
  | help
  | unclear(Text)  // holds a hint for the player

pub type Span = stanza | lines(Size) | everything

pub fn parse(line: Str) -> Command {
  // What can't be taken back is never done on a question.
  claim if line.has('?') {
    result is not :feed(_) | :leave(_) | :drive_off | :discard(_)
  }

  plain = marks.read_line(line)
  words = plain.words()
  parse_harmless(line, plain, words)
    else (if line.has('?') { parse_question(plain, words) } else { parse_statement(plain, words) })
    else :say(remark.tone_of(plain))
}

// Says whether the line is refused in place of a description.
pub fn needs_described_car(line: Str) -> Bool {
  if parse(line) is :list_songs | :read(_) | :discard(_) | :feed(_) | :leave(_) | :drive_off {
    return true
  }

  // These are refused even with no number, or one that no song could have.
  words = marks.read_line(line).words()
  words.first() is some("read" | "discard")
    and words[1..].all(word => number.read(word) is not none)
}

// These commands mean the same with a question mark or without.
fn parse_harmless(line: Str, plain: PlainLine, words: [Text]) -> Command? {
  match words.map(word => word[..]) {
    [] | ["listen"] | ["wait"] | ["more"] | ["go", "on"] => :listen(:stanza)
    ["listen", "all"] | ["all"] => :listen(:everything)
    ["listen", count] | ["listen", count, "line" | "lines"] => parse_listen(count)
    ["stay"] | ["i'll", "stay"] | ["i'm", "staying"] => :stay
    ["describe"] => :unclear("Describe it how? Try \"describe a blue van with a dent\".")
    ["describe", ..] =>
      :describe(description.features_of(marks.read_description_after("describe", line)))
    ["features"] => :list_features
    ["songs"] => :list_songs
    ["read"] => :read(none)
    ["read", word] => about_song(word, song => :read(song))
    ["say", ..] => :say(remark.tone_of(plain))
    ["help"] => :help
    else => none
  }
}

// These act only if they aren't asked.
fn parse_statement(plain: PlainLine, words: [Text]) -> Command? {
  match words.map(word => word[..]) {
    ["drive", "off" | "away"] | ["drive", "off", "now"] => :drive_off
    ["i", "will", "stay"] | ["i", "want", "to", "stay"] | ["i'm", "going", "to", "stay"] => :stay
    ["discard"] => :unclear("Discard which? Try \"discard 2\".")
    ["discard", word] if about_song(word, song => :discard(song)) is some(command) => command
    else => departure.read(words).map(meant => give_notice(meant))
      else money.read(plain, words).map(payment => pay(payment))
  }
}

// A question gets at most a hint: about money, or about a delay that couldn't be read.
fn parse_question(plain: PlainLine, words: [Text]) -> Command? {
  if departure.read(words) is some(meant) {
    return if meant == :unknown_delay { leaving_when() } else { none }
  }

  if (try money.read(plain, words)) == :wrong_count { wrong_count() } else { which_coin() }
}

// Reads the word after "read" or "discard". Returns none if it isn't a number.
fn about_song(word: Str, command: fn(Size) -> Command) -> Command? {
  match try number.read(word) {
    :count(song) => command(song)
    :other => :unclear(album.no_such_song)
  }
}

fn parse_listen(word: Str) -> Command {
  if number.read_count(word) is some(count) and count > 0 { return :listen(:lines(count)) }
  :unclear("Listen to how many lines? Try \"listen 2\" or \"listen all\".")
}

fn give_notice(meant: Departure) -> Command {
  if meant is :after(lines) { :leave(lines) } else { leaving_when() }
}

fn leaving_when() -> Command {
  :unclear("Leaving when? Try \"leave\", or \"leave in 5\" for five more lines.")
}

fn pay(payment: Payment) -> Command {
  match payment {
    :coins(coins) => :feed(coins)
    :wrong_count => wrong_count()
    :unclear => which_coin()
  }
}

fn wrong_count() -> Command {
  :unclear("A hand holds from 1 to {money.most_in_a_handful} coins at a time.")
}

fn which_coin() -> Command { :unclear("No coin went in. Just name one. {coin.tariff()}") }
