// What the player reads: the meter's verse, which is indented, and the narrator's notes around it.
import ./coin
import ./course { Course }
import ./feature { Feature }
import ./scheme
import ./songbook { Line }
import ./visit { Visit }

// Something that has happened, and the course that the meter means to take from there.
pub data Announcement { news: Text, plan: Course }

// Where the visit stands after a turn.
pub type Status =
  | unfed
  | singing(lines: Size, is_leaving: Bool, plan: Course)  // the lines that are still to come
  | expired
  | gone(heard: Int, paid_for: Int, is_mid_song: Bool)

fn Status.row(self) -> Text {
  match self {
    :unfed => "[EXPIRED] The meter is mute until it's fed. Try \"quarter\"."
    :singing(lines, is_leaving, plan) => {
      until = if is_leaving { "until you leave" } else { "left" }
      "[{lines.with_noun("line", "lines")} {until}: {plan.summary()}]"
    }
    :expired => "[EXPIRED] Another coin buys an encore, or you can \"leave\"."
    :gone(heard, paid_for, is_mid_song) => {
      manner = if is_mid_song { "You drive off in mid-song" } else { "You drive away" }
      "{manner}, having heard {heard} of the {paid_for} lines you paid for."
    }
  }
}

pub data Reply {
  before: List<Text> = [],
  announcement: Announcement? = none,
  first_line: Size = 0,  // where the first of these verses comes in its song
  verses: List<Line> = [],
  status: Status? = none,
}

// The lines to print. A blank one sets off each stanza.
pub fn Reply.rows(self) -> List<Text> {
  var rows = copy @before
  if @announcement is some(said) { rows.push("{said.news} It plans {said.plan.summary()}.") }
  for at, verse in @verses {
    if at == 0 or (@first_line + at) % scheme.stanza_size == 0 { rows.push("") }
    rows.push(indented(verse.words))
  }

  if not @verses.is_empty() { rows.push("") }
  if @status is some(status) { rows.push(status.row()) }
  rows
}

pub fn indented(words: Str) -> Text { "    {words}" }

pub fn plaque() -> List<Text> {
  [
    "SERENADE UNTIL TIME EXPIRES",
    coin.tariff(),
    "Leaving early? Give {scheme.notice} lines' notice. No refunds. For instructions, type \"help\".",
  ]
}

pub const too_little_notice: Text =
  "The meter needs {scheme.notice} lines to finish. Type \"leave\" to grant them, or \"drive off\"."

pub fn help() -> List<Text> {
  [
    "quarter, 2 dimes, ...   feed the meter a nickel, a dime, a quarter or a dollar",
    "(Enter)                 hear the next stanza",
    "listen 5, listen all    hear that many lines",
    "you're so sweet         answer back in any words, after \"say\" if they're a command",
    "leave, leave in 7       give notice: {scheme.notice} lines, or as many more as you like",
    "stay                    take your notice back, as another coin also does",
    "drive off               go at once, whatever is left unsung",
    "describe a red van      describe your car afresh",
    "features                list what the meter can praise",
    "songs                   list the songs that your car has heard",
    "read, read 2            read the latest song, or that one, for free",
    "discard 2               take that song out of your collection for good, for free",
    "--songs PLATE           start the program with this to print all of a car's songs",
  ]
}

pub const unable_to_answer: Text = "The meter longs to answer, and has no lines to do it with."

pub const still_singing: Text = "The meter is still singing that one."

pub fn discarded(number: Int) -> Text { "Song {number} is discarded." }

pub const ask_plate: Text = "You pull in to the curb. What's your license plate?"

pub fn recognition(history: [Visit]) -> List<Text> {
  last = history.last() else return ["The meter has never seen this car before, and is smitten."]
  visits = history.size.with_noun("earlier visit", "earlier visits")
  lines = history.sum(each => each.lines_sung)
  paid = coin.dollars(history.sum(each => each.cents))
  var rows: List<Text> = [
    "The meter remembers you: {visits}, {paid} paid, {lines} lines sung.",
    "Last time, on {last.arrival.date}, {last.ending.account}.",
  ]
  if visit.saved_rhyme(history) is some(hanging) {
    rows.push("It has been saving a rhyme for \"{hanging.word}\" ever since.")
  }

  rows
}

pub fn ask_description(last: Visit?) -> Text {
  if last is some(known) and not known.features.is_empty() {
    return "Describe your car, or press Enter if it still has: {feature.labels(known.features)}."
  }

  "Describe your car, as in \"a rusty red hatchback with fuzzy dice\"."
}

pub const describe_first: Text = "Describe your car first, or type \"quit\"."

pub fn features_seen(features: [Feature]) -> Text {
  if features.is_empty() {
    return "The meter makes out no details, and loves you anyway. See \"features\" and \"describe\"."
  }

  "The meter takes in: {feature.labels(features)}."
}

pub fn known_features() -> List<Text> {
  names = Feature.all.map(known => known.word())
  ["The meter knows these words, and others like them:"]
    + names.chunks(10).map(row => row.join(", "))
}
