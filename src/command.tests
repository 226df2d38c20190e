import unicode
import ./coin { Coin }
import ./doubts
import ./typing { Hyphen, Style }

test "coins can be named in plain words" {
  expect parse("quarter") == :feed([:quarter])
  expect parse("  Here's another DIME! ") == :feed([:dime])
  expect parse("insert 2 quarters and a nickel") == :feed([:quarter, :quarter, :nickel])
  expect parse("dollar,two dimes") == :feed([:dollar, :dime, :dime])
  expect parse("99 nickels") == :feed(List.filled(99, Coin.nickel))
}

test "no money goes in unless it's clear how much" {
  line = each(
    "penny",
    "25",
    "0 dimes",
    "-1 dimes",
    "100 dimes",
    "99 dimes and a nickel",
    "dime 3",
    "a coin",
  )
  expect parse(line) is :unclear(_)
  expect parse("not another dime") is not :feed(_)
  expect parse("99999999999999999999 dimes") is not :feed(_)
}

fn is_refused_as_money(line: Str) -> Bool {
  parse(line) is :unclear(hint) and hint.starts_with("No coin went in.")
}

table Joint   | typed: Str | makes_one_name: Bool {
  space       | " "        | true
  spaces      | "  "       | true
  hyphen      | "-"        | true
  comma       | ", "       | false
  tight_comma | ","        | false
  period      | ". "       | false
  and_a       | " and a "  | false
}

type MoreCoins = List<(Joint, Coin, Bool)> where it.size <= 4

// Each of `more` is a joint, a coin, and whether it has a plural's s.
fn expect_true_charge(first: Coin, more: [(Joint, Coin, Bool)], style: Style) {
  var line = "a {first.name}", coins: Handful = [first], last: Text = first.name
  var is_unclear = false
  for (joint, coin, is_plural) in more {
    is_quarter_dollar = last == "quarter" and joint.makes_one_name and coin == :dollar

    // Any other two coins with a hyphen between them are no word that the meter knows.
    line += if joint == :hyphen and not is_quarter_dollar { " " } else { joint.typed }
    last = "{coin.name}{if is_plural { "s" } else { "" }}"
    line += last
    coins.push(coin)
    if is_quarter_dollar { is_unclear = true }
  }

  for typed in [style.retype(line), "{line.upper_ascii()}!"] {
    if is_unclear {
      expect (typed, is_refused_as_money(typed)) == (typed, true)
    } else {
      expect (typed, parse(typed)) == (typed, :feed(coins))
    }
  }
}

test "a line pays each coin that it names, unless two names may be one coin" (
  first: Coin,
  more: MoreCoins,
  style: Style,
) {
  expect_true_charge(first, more, style)
  expect_true_charge(
    first,
    more + [(:comma, :quarter, false), (each(Joint.all), :dollar, false)],
    style,
  )
  expect_true_charge(:quarter, [(each(Joint.all), Coin.dollar, true)] + more, style)
}

test "a quarter dollar is refused in any sentence, unless that's a command of its own" {
  name = each("quarter dollar", "quarter-dollars")
  expect is_refused_as_money(
    each("here's a {name}, dear", "I love you, have a {name}", "99 dimes and a {name}", "a {name}?")
  )
  expect parse("say {name}") == :say(:plain)
  expect parse("describe a van. It has a {name} sticker") == :describe([:van, :sticker])
}

test "a line that's only a sum is refused, however it's written" (cents: u16, style: Style) {
  figures = "{cents / 100}.{(cents % 100).zero_pad(2)}"
  sums: List<Text> = [
    "${figures}",
    "${cents}",
    "$ {cents}",
    "{figures}$",
    "${Int(cents).with_commas()}",
    "$.{cents}",
    "{cents}c",
    "{cents} C",
    "{cents}.5c",
    "{cents}¢",
    "{cents} ¢",
    "¢{cents}",
    "{cents} cent",
    "{cents}cents",
    "{figures} dollars",
    "{cents} bucks",
    "€{figures}",
    "£{cents}",
    "{cents}p",
    copy figures,
    "one cent",
    "fifty cents",
    "twenty-five cents",
    "a buck",
  ]
  for sum in sums {
    for typed in [style.retype(sum), "{sum}.", "{sum}?"] {
      expect (typed, is_refused_as_money(typed)) == (typed, true)
    }
  }
}

test "a remark that isn't only a sum is still a remark" {
  expect parse(each("I love you more than $1", "best 50c ever")) == :say(:kind)
  expect parse(each("$", "c", "C4", "2 u", "10:30", "555-1234", "2.0", "fifty", "say $1"))
    == :say(:plain)
}

test "listening" {
  expect parse("") == :listen(:stanza)
  expect parse("listen 1") == :listen(:lines(1))
  expect parse("listen five lines") == :listen(:lines(5))
  expect parse("listen all") == :listen(:everything)
  expect parse(each("listen 0", "listen -3")) is :unclear(_)
}

test "reading" {
  expect parse(each("songs", " Songs? ")) == :list_songs
  expect parse(each("read", "READ!")) == :read(none)
  expect parse(each("read 2", "Read two.", "read 02")) == :read(2)
  expect parse(each("read 0", "read zero")) == :read(0)
  expect parse(each("read -1", "read 99999999999999999999")) == :unclear(album.no_such_song)
}

test "what only begins like reading is still a remark" {
  expect parse(each("read my lips", "read me", "read -", "read 2 me", "songs 2", "say read"))
    == :say(:plain)
}

test "discarding" {
  expect parse(each("discard 2", "Discard two.", " DISCARD 02! ")) == :discard(2)
  expect parse(each("discard 0", "discard zero")) == :discard(0)
  expect parse(each("discard -1", "discard 99999999999999999999")) == :unclear(album.no_such_song)
  expect parse(each("discard", "Discard!")) == :unclear(`Discard which? Try "discard 2".`)
}

test "a question, or what only begins like discarding, acts as it would with another verb" {
  rest =
    each("?", " 1?", "? 1", " -1?", " your doubts", " eleven", " song 2", " 2 3", " a dime", " $1")
  expect parse("discard{rest}") == parse("dismiss{rest}")
  expect parse(each("say discard 2", "don't discard 2")) is :say(_)
}

// Each command that takes a number, with a # in its place.
const numbered: List<Text> = """
  # dollars/# dime/here's # quarters and a nickel/a dime, # nickels/leave #/leave in #
  I must go in # lines/goodbye #/goodbye in #/bye after # lines/ok bye in #/I want to leave in #
  listen #/listen # lines/read #/discard #
  """.split_in(ascii_set("/\n"))
  .map(line => copy line)

// What can stand on each side of a number without being part of it.
const around_a_number: List<(Text, Text)> = [
  ("", ""),
  ("", "."),
  ("", "..."),
  ("", "…"),
  ("", "!"),
  (",", ""),
  (":", ""),
  (". ", " ."),
  ("... ", ""),
  (". . . ", ""),
  ("(", ")"),
  ("*", "*"),
]

test "a number with a point never pays, gives notice or discards" (
  whole: u8?,
  fraction: u8,
  style: Style,
) {
  number = "{whole.map(digits => "{digits}") else ""}.{fraction}"
  for form in numbered {
    for (before, after) in around_a_number {
      line = style.retype(form.replace("#", "{before}{number}{after}"))
      expect (line, parse(line) is :unclear(_) | :say(_)) == (line, true)
      expect (line, parse(line)) == (line, parse(form.replace("#", "{whole else 0}.{fraction}")))
    }
  }

  for verb in ["read ", "read -", "discard ", "discard -"] {
    expect parse("{verb}{number}") == :unclear(album.no_such_song)
  }

  expect parse("describe a van with no {number} inch dents") == :describe([:van])
}

test "a closing period or an ellipsis is no part of a number" (number: u8, style: Style) {
  ellipses = ["..", "...", "....", "…", ". . ."].map(dots => (copy dots, copy ""))
  for form in numbered {
    for (before, after) in around_a_number + ellipses {
      line = style.retype(form.replace("#", "{before}{number}{after}"))
      expect (line, parse(line)) == (line, parse(form.replace("#", "{number}")))
    }
  }

  expect parse("describe a van with no rust.2 dents") == :describe([:van, :dent])
}

test "a number can be spelled out" {
  for at, name in "one two three four five six seven eight nine ten".words().list() {
    expect parse("{name} dimes") == :feed(List.filled(at + 1, Coin.dime))
  }
}

test "a departure gives the meter's notice unless it names another" {
  expect parse(each("leave", "I must go.", "Sorry, I'm leaving now", "bye!", "quit")) == :leave(2)
  expect parse(each("leave 5", "I’ll be leaving in five lines")) == :leave(5)
  expect parse(each("drive off", "Drive away!")) == :drive_off
  expect parse(each("stay", "I'll stay", "I’m staying.")) == :stay
  expect parse(each("I'm not leaving", "never leave me", "go away", "leave -1")) is not :leave(_)
}

const ways_to_go: List<Text> = [
  "leave", "I must go", "I'm leaving", "bye", "Goodbye", "Goodbye, my love,", "farewell", "Adieu",
]

test "however a departure is worded, it gives the notice that it names or none" (lines: u8) {
  for way in ways_to_go {
    for delay in ["{lines}", "in {lines}", "after {lines} lines"] {
      expect (way, parse("{way} {delay}")) == (way, :leave(lines))
    }

    for delay in ["in {lines} minutes", "in twenty lines", "in five or so", "in -3"] {
      expect (way, delay, parse("{way} {delay}") is :leave(_)) == (way, delay, false)
    }
  }
}

table Wording | typed: Str           | command: Str {
  will_stay   | "I will stay"        | "stay"
  going_stay  | "I'm going to stay"  | "stay"
  want_stay   | "I want to stay"     | "stay"
  going_leave | "I'm going to leave" | "leave"
  want_leave  | "I want to leave"    | "leave"
  got_to_go   | "I've got to go"     | "leave"
  time_to_go  | "time to go"         | "leave"
  ok_bye      | "ok bye"             | "leave"
  thanks_bye  | "thanks, bye"        | "leave"
  off_now     | "drive off now"      | "drive off"
}

test "a command in other words acts just as the command does" (style: Style, lines: u8) {
  for way in Wording.all {
    delays: List<Text> = if way.command == "leave" {
      ["", " in {lines}", " in five", " in {lines} lines"]
    } else {
      [""]
    }

    for delay in delays {
      line = style.retype("{way.typed}{delay}")
      for typed in [copy line, "{line}.", "{line.upper_ascii()}!"] {
        expect (typed, parse(typed)) == (typed, parse("{way.command}{delay}"))
      }
    }
  }
}

test "a command in other words is a remark if it's asked, or has a denial anywhere" {
  for way in Wording.all {
    for delay in ["", " in 5", " in 5 minutes"] {
      words = "{way.typed}{delay}".words().map(word => copy word)
      for at in 0..=words.size {
        for undoing in doubts.denials + [copy "?"] {
          line = (words[..at] + [copy undoing] + words[at..]).join(" ")
          expect (line, parse(line) is :say(_)) == (line, true)
        }
      }
    }
  }
}

test "a remark that only begins like a command is still a remark" {
  way = each(Wording.all)
  expect parse("{way.typed} {each("to", "you for", "in")} the garage") == :say(:faithless)
}

test "to talk about a farewell isn't to say it" {
  word = each("bye", "Goodbye", "farewell", "adieu")
  expect parse("{word} {each("is", "isn't", "was", "means")} the end") is :say(_)
  expect parse("{word}{each("", " <3")}") == :leave(2)
  for rest in [", little one", ", my one love", " and don't cry", ". It is late"] {
    expect parse("{word}{rest}") == parse("leave later")
  }
}

// These lists are apart from the program's. Marks and symbols aren't words, so they're expected
// too.
const expected_after_goodbye: List<Text> =
  "bye darling dear for love meter my now sweet thanks <3 - ;-) 👋".words().map(word => copy word)

// Most are words that the meter knows somewhere else.
const unexpected_after_goodbye: List<Text> = """
  after early in line lines soon today later twelve hour song just kidding goodbye go sorry not
  dollar darlings love's ½ mañana さようなら
  """.words()
  .map(word => copy word)

type Choices = List<u8> where it.size <= 4

fn chosen(words: [Text], choices: [u8]) -> List<Text> {
  choices.map(choice => copy words[choice % words.size])
}

const goodbyes: List<Text> = ["bye", "Goodbye", "farewell", "Adieu", "Sorry, goodbye"]

test "a goodbye with no number gives notice just when every word after it is expected" (
  before: Choices,
  after: Choices,
  style: Style,
) {
  (first, last) = (chosen(expected_after_goodbye, before), chosen(expected_after_goodbye, after))
  gap = each(" ", ", ", "... ")
  for goodbye in goodbyes {
    for word in expected_after_goodbye + unexpected_after_goodbye {
      line = style.retype(([copy goodbye] + first + [copy word] + last).join(gap))
      meant = if expected_after_goodbye.has(word) { "leave" } else { "leave later" }
      expect (line, parse(line)) == (line, parse(meant))
    }
  }
}

test "no goodbye ends the visit if an unexpected word follows it" (word: Text, after: Choices) {
  letters = word.lower_ascii().char_list().filter(letter => letter is 'a'..='z')
  made_up = "x{letters.map(letter => "{letter}").join("")}"
  rest = chosen(expected_after_goodbye + unexpected_after_goodbye, after).join(" ")
  for goodbye in goodbyes + [copy "ok bye", copy "thanks, bye"] {
    for odd in unexpected_after_goodbye + [copy made_up] {
      line = "{goodbye} {odd} {rest}"
      expect (line, parse(line) is :leave(_) | :drive_off) == (line, false)
    }
  }
}

test "a notice for soon or today is asked about, unless it has a number" (
  lines: u8,
  fill: Choices,
) {
  around = chosen(["darling", "early", "my", "now", "soon", "today"], fill).join(" ")
  phrases = Wording.all.filter(way => way.command == "leave").map(way => copy way.typed)
  for way in ways_to_go + phrases + [copy "I'll be going"] {
    for when in ["soon", "today"] {
      line = "{way} {around} {when}"
      expect (line, parse(line)) == (line, parse("leave later"))
      expect (line, parse("{line} in {lines}")) == (line, :leave(lines))
      expect (line, parse("{line}?")) == (line, :say(:curious))
    }
  }

  expect parse("{each("quit", "exit")} {around} soon") == parse("leave later")
}

test "a question about leaving is a remark, unless its delay can't be read" {
  expect parse(each("leave in 5?", "goodbye soon?", "bye, dime?", "quit 5?", "drive off?"))
    == :say(:curious)
  expect parse(each("leave later?", "goodbye in twenty lines?")) == parse("leave later")
}

test "all that follows \"describe\" is the description" {
  verb = each("describe ", "Describe: ", "describe,", "describe, ", "describe. ", "... DESCRIBE,")
  expect parse("{verb}red Zastava") == :describe([:red])
  expect parse("{verb}no rust") == :describe([])
  expect parse("describe") is :unclear(_)
}

test "anything else is said to the meter" {
  expect parse(
    each("I love you!", "not bad", "Don't stop", "I like that", "I like you more than any garage")
  ) == :say(:kind)
  expect parse(each("Shut up.", "I don't love you", "nice try, idiot")) == :say(:cruel)
  expect parse(each("I love my garage", "I met another meter", "that other meter"))
    == :say(:faithless)
  expect parse("I love you more than, say, the garage") == :say(:kind)
  expect parse("Sorry, darling") == :say(:sorry)
  expect parse("Do you love me?") == :say(:curious)
  expect parse(each("it looks like rain", "say quarter", "say goodbye")) == :say(:plain)
}

test "every word of denial reverses the next three words, and no more" {
  denial = each(doubts.denials)
  for gap, filler in ["", "so ", "so very ", "so very very "] {
    (kind, cruel): (Tone, Tone) = if gap < 3 { (:cruel, :kind) } else { (:kind, :cruel) }
    expect parse("{denial} {filler}lovely") == :say(kind)
    expect parse("{denial} {filler}awful") == :say(cruel)
  }
}

// These lists are apart from the program's, so that a word that's lost or misfiled is noticed.
test "each word that the meter knows has its tone" {
  (tone, words) = each(
    (
      Tone.kind,
      """
        love adore lovely sweet sweetheart darling dear beautiful handsome gorgeous wonderful good
        great nice best charming brilliant clever cute bravo thanks thank kiss marry missed favorite
        favourite
        """,
    ),
    (
      Tone.cruel,
      """
        hate shut stop quiet awful terrible horrible bad worst boring ugly stupid idiot annoying
        rubbish junk doggerel creep creepy boo ugh suck sucks
        """,
    ),
    (
      Tone.faithless,
      "garage garages driveway carport valet hydrant mechanic warden lamppost bollard meters carwash",
    ),
    (Tone.sorry, "sorry forgive apologies"),
  )
  when_denied: Tone = match tone {
    :kind => :cruel
    :cruel => :kind
    else => :plain
  }

  for word in words.words() {
    expect (word, parse("say {word}")) == (word, :say(tone))
    for denial in doubts.denials {
      expect (denial, word, parse("{denial} {word}")) == (denial, word, :say(when_denied))
    }
  }
}

// Each has the tone that it would have if it were said alone.
table Clause  | words: Str            | tone: Tone {
  no          | "No"                  | :plain
  oh_no       | "oh no"               | :plain
  never_mind  | "never mind"          | :plain
  dont_worry  | "don’t worry"         | :plain
  why_not     | "why not"             | :plain
  no_garage   | "I have no garage"    | :plain
  not_to_like | "what's not to like"  | :plain
  you_sing    | "you sing"            | :plain
  the_other   | "take the other"      | :plain
  meter       | "meter of mine"       | :plain
  love        | "I love you"          | :kind
  like        | "I like it"           | :kind
  not_bad     | "not bad"             | :kind
  dont_stop   | "dont stop"           | :kind
  shut_up     | "shut up"             | :cruel
  no_love     | "I don't love you"    | :cruel
  never_good  | "you're never good"   | :cruel
  garage      | "my garage calls"     | :faithless
  other_meter | "another meter waits" | :faithless
}

table Mark    | typed: Str {
  comma       | ","
  period      | "."
  semicolon   | ";"
  colon       | ":"
  exclamation | "!"
  question    | "?"
  ellipsis    | "..."
  typeset     | "…"
  long_dash   | "—"
  short_dash  | " – "
  hyphen      | " - "
  two_hyphens | "--"
  end_quote   | ".\""
}

// The worst thing that's said decides.
fn tone_of_all(clauses: [Clause]) -> Tone {
  for tone in [Tone.cruel, :faithless, :kind] {
    if clauses.any(clause => clause.tone == tone) { return tone }
  }

  :plain
}

test "each clause of a remark means what it would alone" (
  opening: List<(Clause, Mark, Bool)>,
  last: Clause,
  is_after_say: Bool,
) {
  var line = if is_after_say { "say " } else { "" }
  for (clause, mark, is_spaced) in opening {
    line += "{clause.words}{mark.typed}{if is_spaced { " " } else { "" }}"
  }

  line += last.words
  expect (line, parse(line)) == (line, :say(tone_of_all(opening.map(said => said.0) + [last])))
}

test "no mark lets one clause change the next" {
  for first in Clause.all {
    for second in Clause.all {
      for mark in Mark.all {
        line = "{first.words}{mark.typed} {second.words}"
        expect (line, parse(line)) == (line, :say(tone_of_all([first, second])))
      }
    }
  }
}

// Every dash that Unicode has, and the minus sign.
const dashes: List<Text> = List
  .filled_by(0x11000, code => Char.of(u32(code)))
  .filter_map(mark => mark)
  .filter(mark => unicode.category(mark) == :dash_punctuation or mark == '\u{2212}')
  .map(mark => "{mark}")

test "any dash or ellipsis ends a clause, however it's spaced" (
  first: Clause,
  second: Clause,
  wrapper: u8,
) {
  (open, close) = typing.wrappers[wrapper % typing.wrappers.size]
  for mark in dashes + typing.ellipses {
    for joint in [" {mark} ", " {mark}", "{mark} ", copy mark] {
      // With no space on either side, a hyphen makes one word of two.
      if Hyphen.all.any(kind => kind.typed == joint) { continue }
      line = "{open}{first.words}{close}{joint}{open}{second.words}{close}"
      expect (line, parse(line)) == (line, :say(tone_of_all([first, second])))
    }
  }
}

test "a hyphen within a word ends no clause, whatever is around it" {
  (open, close) = each(typing.wrappers)
  hyphen = each(Hyphen.all).typed
  expect parse("you sing {open}non{close}{hyphen}{open}stop{close}") == :say(:plain)
  expect parse("I don't half{hyphen}{open}heartedly{close} love you") == :say(:cruel)
  expect parse("read{open} {hyphen}1{close}") == :unclear(album.no_such_song)
  expect parse("read({hyphen}1)") == :unclear(album.no_such_song)
}

test "a hyphen that touches a spaced ellipsis hides no word in a remark, or after \"describe\"" {
  expect parse("oh. .-love") == :say(:kind)
  expect parse("than you know. .-garage") == :say(:faithless)
  expect parse("describe a van. .-like a convertible") == :describe([:van])
}

test "a line means the same in any style of typing" (style: Style, clause: Clause) {
  expect parse(style.retype(clause.words)) == :say(clause.tone)
  for line in ["here's 2 dimes", "-1 dimes", "I'm leaving in 5", "describe an off-white van"] {
    expect (line, parse(style.retype(line))) == (line, parse(line))
  }
}

test "coins and departures aren't mistaken for small talk" {
  expect parse("here is a dime, darling") == :feed([:dime])
  expect parse("I have to leave early") == :leave(2)
  expect parse(each("Goodbye, you old tin can", "I have to leave early today"))
    == parse("leave later")
  expect parse(each("this quarter is yours", "I have to leave in 5 minutes")) is :unclear(_)
  expect parse(each("go away", "I love you", "never leave me")) is :say(_)
}

test "any line can be read" (line: Text) { _ = parse(line) }
