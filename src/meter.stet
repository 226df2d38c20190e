// One visit to the meter. It takes the player's commands, and answers each with verse and notes.
import ./coin { Handful }
import ./command { Command, Span }
import ./muse { Muse }
import ./reply { Reply }
import ./song { Song }
import ./songbook { Line }

pub type Meter {
  pub readonly song: Song,  // the latest, since a coin after expiry starts another
  pub readonly cents: Size = 0,
  pub readonly sung: Size = 0,
  muse: Muse,
}
  // Every five cents has bought two lines, which have been sung or are still owed.
  claim (@sung + @song.credit) * 5 == @cents * 2

pub fn Meter.new(seed: u64) -> Meter {
  claim result.cents == 0 and result.sung == 0

  Meter { song: Song.silence(), muse: Muse.new(seed) }
}

pub fn Meter.respond(edit self, command: Command) -> Reply {
  claim @sung == old @sung + result.verses.size
  claim @cents
    == old @cents + if command is :feed(coins) { coins.sum(each => each.cents) } else { 0 }
  claim if command == :listen(:everything) { @song.is_over() }

  match command {
    :feed(coins) => @feed(coins)
    :listen(span) => @listen(span)
    :help => Reply { before: reply.help() }
    :unclear(hint) => Reply { before: [hint] }
  }
}

fn Meter.feed(edit self, coins: Handful) -> Reply {
  cents = coins.sum(each => each.cents)
  lines = coins.sum(each => each.lines)
  if @song.is_over() { @song = Song.new(lines) } else { @song.extend(lines) }
  @cents += cents
  clink = "Clink! {coin.dollars(cents)} buys {lines} lines. It plans {@song.course.summary()}."
  Reply { ..@listen(:stanza), before: [clink] }
}

fn Meter.listen(edit self, span: Span) -> Reply {
  count = match span {
    :stanza => @song.scheme.rest_of_stanza()
    :lines(wanted) => min(wanted, @song.lines_left())
    :everything => @song.lines_left()
  }

  first_line = @song.scheme.rhymes.size
  verses = sing(edit @song, edit @muse, count)
  @sung += count
  Reply { first_line, verses, after: [@status()] }
}

fn sing(edit song: Song, edit muse: Muse, count: Size) -> List<Line> {
  require count <= song.lines_left()
  claim result.size == count
  claim song.credit == old song.credit - count
    and song.lines_left() == old song.lines_left() - count

  var verses = List<Line>()
  for _ in 0..count { verses.push(song.sing(edit muse)) }
  verses
}

fn Meter.status(self) -> Text {
  if @cents == 0 {
    return "[EXPIRED] The meter is mute until it's fed. Try \"quarter\"."
  }

  if @song.is_over() { return "[EXPIRED] Another coin buys an encore." }
  "[{@song.lines_left().with_noun("line", "lines")} left: {@song.course.summary()}]"
}
