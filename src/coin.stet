// What the meter takes, and what that buys.

pub table Coin | cents: Size | lines: Size {
  nickel       | 5           | 2
  dime         | 10          | 4
  quarter      | 25          | 10
  dollar       | 100         | 40
}

// Every coin buys at the same rate, and none buys less than a couplet.
claim every coin: Coin { coin.lines * 5 == coin.cents * 2 and coin.lines >= 2 }

// Coins that go in together.
pub type Handful = List<Coin> where it.size > 0

// Such as "a nickel buys 2 lines, a dime 4, ...".
pub fn tariff() -> Text {
  rest = Coin.all[1..].map(coin => "a {coin.name} {coin.lines}").join(", ")
  "A nickel buys {Coin.nickel.lines} lines, {rest}."
}

pub fn dollars(cents: Size) -> Text { "${cents / 100}.{(cents % 100).zero_pad(2)}" }

expect dollars(5) == "$0.05" and dollars(1230) == "$12.30"
