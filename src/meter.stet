// One visit to the meter. It takes the player's commands, and answers each with verse and notes.
import ./album { Album, Page }
import ./coin { Handful }
import ./command { Command, Span }
import ./feature { Feature }
import ./muse { Muse }
import ./recollection { Recollection, is_true }
import ./remark { Tone }
import ./reply { Announcement, Reply, Status }
import ./scheme { Rhyme }
import ./song { Song }
import ./songbook { Line, LooseEnd }
import ./visit { Arrival, Discard, Ending, Manner, SongId, Transcript, Visit }

pub type Meter {
  pub readonly features: List<Feature> = [],
  pub readonly song: Song,  // the latest, since a coin after expiry starts another
  pub readonly transcripts: List<Transcript> = [],  // of this visit's songs
  pub readonly discards: List<Discard> = [],  // made on this visit
  pub readonly cents: Size = 0,
  pub readonly sung: Size = 0,
  pub readonly has_left: Bool = false,
  pub readonly manner: Manner? = none,
  pub readonly history: List<Visit>,  // all of the car's earlier visits
  pub readonly arrival: Arrival,
  muse: Muse,
  memories: List<Recollection>,  // of earlier visits, until the first song takes them
}
  // --- Money and lines ---
  // Every five cents has bought two lines, which have been sung or are still owed.
  claim (@sung + @song.credit) * 5 == @cents * 2
  // --- The song's end ---
  // A song that was shortened is the visit's last, so no encore can write off what it still owed.
  claim if @song.is_over() and @song.is_leaving { @has_left }
  // --- Rhyme ---
  // Until its first line, it keeps the rhyme that the car's last song left hanging, and no other.
  claim if @sung == 0 {
    @song.scheme.rhymes.is_empty() and is_owed(@muse.owed, @history)
  }
  // --- Memory ---
  // Whatever it has yet to sing of earlier visits is true.
  claim every recalled in @memories { is_true(recalled, @history, @arrival.date) }
  claim every recalled in @song.memories { is_true(recalled, @history, @arrival.date) }
  // --- Kept songs ---
  // The song that's under way has a transcript, and so has every line of the visit.
  claim if not @song.scheme.rhymes.is_empty() { not @transcripts.is_empty() }
  claim @transcripts.sum(each => each.lines.size) == @sung

// Says whether the car heard a line on this visit, and has heard none since.
spec fn has_last_song(history: [Visit], at: Int) -> Bool {
  0 <= at < history.size
    and history[at].lines_sung > 0
    and every later in at + 1..history.size { history[later].lines_sung == 0 }
}

spec fn is_owed(rhyme: Rhyme?, history: [Visit]) -> Bool {
  (rhyme is none or any earlier in history { earlier.lines_sung > 0 })
    and every at, earlier in history {
      if has_last_song(history, at) { rhyme == earlier.loose_end?.rhyme }
    }
}

spec fn is_kept(
  verses: [Line],
  begins_song: Bool,
  before: [Transcript],
  after: [Transcript],
) -> Bool {
  latest = after.last() else return false
  words = verses.map(verse => verse.words)
  if begins_song { return after == before + [latest] and latest.lines == words }

  so_far = before.last() else return false
  after == before[..before.size - 1] + [latest] and latest.lines == so_far.lines + words
}

// The song with this number is gone, and every other page is as it was. If there's no such song, or
// the meter is still singing it, nothing has changed.
spec fn is_discard_of(number: Int, before: [Page], after: [Page], under_way: SongId?) -> Bool {
  if before.first_where(page => page.number == number) is some(page) and page.id != under_way {
    after == before.filter(other => other.id != page.id)
  } else {
    after == before
  }
}

pub fn Meter.new(seed: u64, history: [Visit], arrival: Arrival) -> Meter {
  claim result.cents == 0 and result.sung == 0 and not result.has_left and result.manner is none
  claim result.history == history and result.arrival == arrival and result.transcripts.is_empty()
  claim result.discards.is_empty()

  memories = recollection.recall(history, arrival.date)
  var muse = Muse.new(seed, history)
  if visit.saved_rhyme(history) is some(loose_end) { muse.take_up(loose_end) }
  Meter { song: Song.silence(), history, arrival, muse, memories }
}

// Its claims are in groups, with a heading for each rule. The claims on Meter have the same
// headings, and hold between turns.
pub fn Meter.respond(edit self, command: Command) -> Reply {
  require not @has_left

  // --- Money and lines ---
  // Both are counted exactly.
  claim @sung == old @sung + result.verses.size
  claim @cents
    == old @cents + if command is :feed(coins) { coins.sum(each => each.cents) } else { 0 }

  // A driver who goes gets a true count.
  claim if @has_left {
    result.status is some(:gone(heard, paid_for, _))
      and heard == @sung
      and paid_for * 5 == @cents * 2
  }

  // --- Plans ---
  // One that's announced covers all the lines to come, including those in this reply.
  claim if result.announcement is some(said) {
    said.plan.size() == result.verses.size + @song.lines_left()
  }

  // The one in brackets covers the lines after this reply.
  claim if result.status is some(:singing(lines, _, plan)) {
    lines == @song.lines_left() and plan.size() == lines
  }

  // Cruel words or a rival never bring more praise or less jealousy.
  claim if command is :say(:cruel | :faithless) and not old @song.is_over() {
    result.announcement is some(said)
      and said.plan.praise <= old @song.course.praise
      and said.plan.jealousy >= old @song.course.jealousy
  }

  // --- The song's end ---
  // Only the player can say that they're leaving, and the meter's stated notice is always enough.
  claim if @song.is_leaving { old @song.is_leaving or command is :leave(_) }
  claim if command is :leave(lines) and lines >= scheme.notice {
    result.verses.size + @song.lines_left() == min(lines, old @song.credit)
      and (@has_left or @song.is_leaving)
  }

  // A coin or "stay" takes a notice back, and no command but those and "leave" moves the end.
  claim if command is :feed(_) | :stay { not @song.is_leaving and not @has_left }
  claim if command is not :feed(_) | :stay | :leave(_) {
    result.verses.size + @song.lines_left() == old @song.lines_left()
      and @song.is_leaving == old @song.is_leaving
  }

  // Listening to everything reaches it.
  claim if command == :listen(:everything) {
    @song.is_over() and result.verses.size == old @song.lines_left()
  }

  // The visit never ends for a driver who hasn't asked to go.
  claim if @has_left { old @song.is_leaving or command is :leave(_) | :drive_off }

  // Unless the driver goes without notice, a song that has begun is finished, and says farewell.
  claim if @has_left and command != :drive_off { @song.is_over() }
  claim if @song.is_over() and (not old @song.is_over() or command is :feed(_)) {
    result.verses.last() is some(last) and last.topic == :goodbye
  }

  // --- Rhyme ---
  // The claims on Scheme say that its rhymes are terza rima, and that a finished song leaves
  // none unanswered. Those are the rhymes of the lines that are sung.
  claim every at, verse in result.verses {
    @song.scheme.rhymes.get(result.first_line + at) == verse.rhyme
  }

  // A song that's under way goes on from its earlier lines. Only one that's over starts afresh.
  claim if not old @song.is_over() {
    result.verses.is_empty() or result.first_line == old @song.scheme.rhymes.size
  }

  claim if not old @song.is_over() {
    @song.scheme.rhymes == old @song.scheme.rhymes + result.verses.map(verse => verse.rhyme)
  }

  claim if old @song.is_over() and not result.verses.is_empty() { result.first_line == 0 }

  // A rhyme that was left hanging is answered by the next line that the car hears.
  claim if old @sung == 0 and result.verses.first() is some(first) {
    every at, earlier in @history {
      if has_last_song(@history, at) and earlier.loose_end is some(hanging) {
        first.rhyme == hanging.rhyme
      }
    }
  }

  // --- Praise ---
  // It praises only what it has found in the player's latest description of the car.
  claim @features == if command is :describe(features) { features } else { old @features }
  claim every verse in result.verses {
    if verse.praises is some(praised) { @features.has(praised) }
  }

  // --- Memory ---
  // What it sings of earlier visits is true of all of them, and not just of some.
  claim @history == old @history and @arrival == old @arrival
  claim every verse in result.verses {
    if verse.recalls is some(recalled) {
      is_true(recalled, @history, @arrival.date) and recalled.is_told_by(verse.words)
    }
  }

  // It remembers the latest remark that it took as kind or cruel.
  claim @manner == if command is :say(tone) { tone.manner else old @manner } else { old @manner }

  // --- Kept songs ---
  // Each line is kept word for word, at the end of its own song, and no other song is touched.
  claim if result.verses.is_empty() { @transcripts == old @transcripts }
  claim if not result.verses.is_empty() {
    is_kept(result.verses, result.first_line == 0, old @transcripts, @transcripts)
      and @transcripts.last()?.is_finished == @song.is_over()
  }

  // What's read comes from this car's album.
  claim if command is :list_songs { result.before == @album().contents() }
  claim if command is :read(number) { result.before == @album().read(number) }

  // Reading sings nothing and changes nothing, not even the muse's next random choice.
  claim if command is :list_songs | :read(_) {
    identical(self, old self) and result.verses.is_empty() and result.status is none
  }

  // Discarding is free, and changes only the album. No command takes a discard back.
  claim if command is :discard(number) {
    if (old self).album() returns before and @album() returns after {
      is_discard_of(number, before.pages, after.pages, (old self).under_way())
    }
  }

  claim if command is :discard(_) {
    identical(self, Meter { ..old self, discards: @discards })
      and result.verses.is_empty()
      and result.status is none
  } else {
    @discards == old @discards
  }

  claim every discard in old @discards { @discards.has(discard) }

  match command {
    :describe(features) => @describe(features)
    :feed(coins) => @feed(coins)
    :listen(span) => @listen(span)
    :leave(lines) => @leave_after(lines)
    :say(tone) => @hear(tone)
    :stay => @stay()
    :drive_off => @drive_off()
    :list_features => Reply { before: reply.known_features() }
    :list_songs => Reply { before: @album().contents() }
    :read(number) => Reply { before: @album().read(number) }
    :discard(number) => Reply { before: [@discard(number)] }
    :help => Reply { before: reply.help() }
    :unclear(hint) => Reply { before: [hint] }
  }
}

// What's to be remembered if the visit ends now.
pub fn Meter.visit(self) -> Visit {
  claim result.cents == @cents and result.lines_sung == @sung and result.features == @features
  claim result.arrival == @arrival and result.manner == @manner and result.songs == @transcripts
  claim result.discards == @discards
  claim result.loose_end?.rhyme == @song.scheme.unanswered()
  claim if result.lines_sung == 0 { result.loose_end is none }
  claim (result.ending == :paid_nothing) == (@cents == 0)
  claim (result.ending == :heard_out) == (@cents > 0 and @sung * 5 == @cents * 2)
  claim (result.ending == :broke_off) == not @song.is_over()

  Visit {
    arrival: @arrival,
    features: @features,
    cents: @cents,
    lines_sung: @sung,
    ending: @ending(),
    manner: @manner,
    loose_end: @loose_end(),
    songs: @transcripts,
    discards: @discards,
  }
}

fn Meter.album(self) -> Album {
  claim album.is_album_of(result.pages, @history + [@visit()])

  album.of(@history + [@visit()])
}

// The song that it's still singing.
fn Meter.under_way(self) -> SongId? {
  claim (result is none) == (@song.is_over() or @transcripts.is_empty())
  claim if result is some(id) { id.arrival == @arrival and id.at == @transcripts.size - 1 }

  if @song.is_over() { return none }
  SongId { arrival: @arrival, at: try Size.of(@transcripts.size - 1) }
}

// Returns what the narrator says.
fn Meter.discard(edit self, number: Size) -> Text {
  claim if (old self).album() returns before and @album() returns after {
    is_discard_of(number, before.pages, after.pages, (old self).under_way())
  }

  claim identical(self, Meter { ..old self, discards: @discards })
  claim every discard in old @discards { @discards.has(discard) }

  songs = @album()
  page = songs.page(number) else return album.no_such_song
  if page.id == @under_way() { return reply.still_singing }

  spec visit_before = @visit()
  added = songs.discards_of([page.id])
  @discards += added
  proof album.keeps_the_rest(
    @history + [visit_before],
    @history + [Visit { ..visit_before, discards: @discards }],
    songs.pages,
    added,
    [page.id],
  )
  prove songs.pages.first_where(each => each.number == number) == page
  proof filter_same(songs.pages, other => not [page.id].has(other.id), other => other.id != page.id)
  reply.discarded(number)
}

fn Meter.loose_end(self) -> LooseEnd? {
  rhyme = try @song.scheme.unanswered()
  LooseEnd { rhyme, word: @muse.last_word(rhyme) else panic("the muse composed that line") }
}

fn Meter.ending(self) -> Ending {
  if @cents == 0 { return :paid_nothing }
  if not @song.is_over() { return :broke_off }
  if @song.credit > 0 { :left_early } else { :heard_out }
}

fn Meter.describe(edit self, features: [Feature]) -> Reply {
  @features = features
  Reply { before: [reply.features_seen(features)], status: @status() }
}

fn Meter.feed(edit self, coins: Handful) -> Reply {
  require not @has_left

  cents = coins.sum(each => each.cents)
  lines = coins.sum(each => each.lines)
  if @song.is_over() {
    @song = Song.new(lines, replace(edit @memories, []))
    if @sung > 0 { @song.remark_on(:encore) }
  } else {
    @song.extend(lines)
    @song.remark_on(:more_time)
  }

  @cents += cents
  @announce("Clink! {coin.dollars(cents)} buys {lines} lines.", :stanza)
}

fn Meter.hear(edit self, tone: Tone) -> Reply {
  @manner = tone.manner else @manner
  if @song.is_over() {
    return Reply { before: [reply.unable_to_answer], status: @status() }
  }

  if tone.mood is some(mood) { @song.take_to_heart(mood) }
  @song.remark_on(tone.occasion)
  @announce(tone.reaction, :stanza)
}

fn Meter.leave_after(edit self, lines: Size) -> Reply {
  if @song.is_over() { return @drive_off() }
  if not @song.is_enough_notice(lines) { return Reply { before: [reply.too_little_notice] } }

  @song.leave_after(lines)
  @song.remark_on(:leaving)
  @announce("You give notice.", if lines <= scheme.notice { :everything } else { :stanza })
}

fn Meter.stay(edit self) -> Reply {
  if @song.is_over() or not @song.is_leaving { return Reply { status: @status() } }

  @song.stay()
  @song.remark_on(:staying)
  @announce("You'll stay.", :stanza)
}

fn Meter.drive_off(edit self) -> Reply {
  @has_left = true
  if @loose_end() is some(hanging) {
    return Reply {
      before: ["The word \"{hanging.word}\" hangs in the air, unanswered."],
      status: @status(),
    }
  }

  Reply { status: @status() }
}

// Gives the plan as it stands, and then sings the start of it.
fn Meter.announce(edit self, news: Str, span: Span) -> Reply {
  announcement = Announcement { news, plan: @song.course }
  Reply { ..@listen(span), announcement }
}

fn Meter.listen(edit self, span: Span) -> Reply {
  count = match span {
    :stanza => @song.scheme.rest_of_stanza()
    :lines(wanted) => min(wanted, @song.lines_left())
    :everything => @song.lines_left()
  }

  first_line = @song.scheme.rhymes.size
  verses = sing(edit @song, edit @muse, @features, count)
  @sung += count
  keep(edit @transcripts, verses, begins_song: first_line == 0, ends_song: @song.is_over())
  if @song.is_over() and @song.is_leaving { @has_left = true }
  Reply { first_line, verses, status: @status() }
}

fn keep(edit transcripts: List<Transcript>, verses: [Line], begins_song: Bool, ends_song: Bool) {
  if verses.is_empty() { return }
  words = verses.map(verse => copy verse.words)
  if begins_song {
    return transcripts.push(Transcript { lines: words, is_finished: ends_song })
  }

  edit latest = transcripts[transcripts.size - 1]
  latest.lines.append(words)
  latest.is_finished = ends_song
}

fn sing(edit song: Song, edit muse: Muse, features: [Feature], count: Size) -> List<Line> {
  require count <= song.lines_left()
  claim song.scheme.rhymes == old song.scheme.rhymes + result.map(verse => verse.rhyme)
  claim result.size == count and song.is_leaving == old song.is_leaving
  claim every verse in result {
    if verse.praises is some(praised) { features.has(praised) }
  }

  claim if count == 0 { muse.owed == old muse.owed }
  claim if old song.scheme.rhymes.is_empty() and old muse.owed is some(owed) and count > 0 {
    result[0].rhyme == owed
  }

  claim every recalled in song.memories { (old song.memories).has(recalled) }
  claim every verse in result {
    if verse.recalls is some(recalled) {
      (old song.memories).has(recalled) and recalled.is_told_by(verse.words)
    }
  }

  claim if result.last() is some(last) and song.is_over() { last.topic == :goodbye }
  claim song.credit == old song.credit - count
    and song.lines_left() == old song.lines_left() - count

  var verses = List<Line>()
  for _ in 0..count {
    invariant if old song.scheme.rhymes.is_empty() and old muse.owed is some(owed) {
      if verses.is_empty() { muse.owed == owed } else { verses[0].rhyme == owed }
    }

    verses.push(song.sing(edit muse, features))
  }

  verses
}

fn Meter.status(self) -> Status {
  if @has_left {
    return :gone(@sung, @sung + @song.credit, not @song.is_over())
  }

  if @cents == 0 { return :unfed }
  if @song.is_over() {
    :expired
  } else {
    :singing(@song.lines_left(), @song.is_leaving, @song.course)
  }
}
