// Reads a line that offers the meter money.
import unicode
import ./coin { Coin, Handful }
import ./marks { PlainLine }
import ./number
import ./wording { is_in }

pub type Payment =
  | coins(Handful)
  | wrong_count  // fewer than one coin, or more than a handful
  | unclear      // a sum, or anything else that leaves the coins in doubt

// This keeps a slip of the finger from buying a billion lines. Any number of handfuls can go in.
pub const most_in_a_handful = 99

// Returns none if the line is about something else.
pub fn read(line: PlainLine, words: [Text]) -> Payment? {
  if names_quarter_dollar(line) { return :unclear }
  read_coins(words) else if is_only_a_sum(words) { :unclear } else { none }
}

// That may be one coin or two. With a comma or another mark between the words, it's two.
fn names_quarter_dollar(line: PlainLine) -> Bool {
  for run in line.runs() {
    for at, word in run {
      if word == "quarter" and run.get(at + 1) is some("dollar" | "dollars") { return true }
    }
  }

  false
}

const figures = ascii_set("0123456789.")
const units_of_money = "c cent cents buck bucks dollar dollars usd euro euros p pence pound pounds"

// These follow on from the numbers that `number` knows by name.
const other_amounts = """
  a half eleven twelve thirteen fourteen fifteen sixteen seventeen eighteen nineteen twenty thirty
  forty fifty sixty seventy eighty ninety hundred
  """

// As "$1", "50c", "twenty-five cents" and "0.25" are.
fn is_only_a_sum(words: [Text]) -> Bool {
  if words is [only] and only.cut('.') is (whole, some(cents)) and cents.size == 2 {
    if "{whole}{cents}".bytes.all(byte => byte.is_digit()) { return true }
  }

  var has_amount = false, has_unit = false
  for word in marks.unhyphenated(words) {
    unit = word[word.bytes.skip(0, figures)..]
    if unit.is_empty() or number.read_count(word) is not none or is_in(other_amounts, word) {
      has_amount = true
    } else if is_unit_of_money(unit) {
      has_unit = true
      if unit != word { has_amount = true }
    } else {
      return false
    }
  }

  has_amount and has_unit
}

fn is_unit_of_money(word: Str) -> Bool {
  is_in(units_of_money, word)
    or word.char_list().all(sign => unicode.category(sign) == :currency_symbol)
}

const words_around_coins = """
  a add an and another darling dear drop feed for give have here here's i in insert into is it love
  meter more my pay please put slot take the you
  """

// Reads a line such as "insert 2 quarters and a dime". Returns none if it's about something else.
fn read_coins(words: [Text]) -> Payment? {
  var coins = List<Coin>(), count: Int? = none
  for word in words {
    if coin_named(word) is some(named) {
      many = count.take() else 1
      if many < 1 or many > most_in_a_handful - coins.size { return :wrong_count }
      coins.grow_by(many, named)
    } else if count is none and (number.read_count(word) else word.to_int()) is some(many) {
      count = many
    } else if word is "coin" | "coins" | "penny" | "pennies" | "cents" {
      return :unclear
    } else if not is_in(words_around_coins, word) {
      // It mustn't look as if a coin went in when none did.
      return if words.any(each => coin_named(each) is not none) { :unclear } else { none }
    }
  }

  if count is not none { return :unclear }
  :coins(try Handful.of(coins))
}

fn coin_named(word: Str) -> Coin? { Coin.from_name(word.trim_suffix("s")) }
