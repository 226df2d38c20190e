// One song, from its first coin to its farewell. It keeps the rhyme scheme and the course in step
// with the lines that have been paid for.
import ./aside { Aside, Occasion }
import ./course { Course, Mood, Movement, Wishes }
import ./feature { Feature }
import ./muse { Muse }
import ./recollection { Recollection }
import ./scheme { Scheme }
import ./songbook { Line, Topic }

const greeting_lines = 2

// No coin buys less than a couplet.
pub type Purchase = Size where it >= 2

pub type Song {
  pub readonly scheme: Scheme,
  pub readonly course: Course,
  pub readonly credit: Size,              // lines that are paid for and haven't been sung
  pub readonly is_leaving: Bool = false,  // the driver has said when they'll go
  mood: Mood = :hopeful,
  retort: Aside? = none,                           // takes the next line, unless that's the goodbye
  pub readonly memories: List<Recollection> = [],  // for the greeting, as far as it has room
}
  claim @scheme.lines_left <= @credit
  claim if not @is_leaving { @scheme.lines_left == @credit }
  claim @course.size() == @scheme.lines_left

// Stands in for the song until the first coin goes in.
pub fn Song.silence() -> Song { Song { scheme: Scheme.new(0), course: Course {}, credit: 0 } }

pub fn Song.new(lines: Purchase, memories: [Recollection] = []) -> Song {
  claim result.credit == lines and result.scheme.rhymes.is_empty()

  wishes = Wishes {
    greeting: max(greeting_lines, 1 + memories.size),
    earliest: :greeting,
    mood: :hopeful,
  }

  Song { scheme: Scheme.new(lines), course: course.plan(lines, wishes), credit: lines, memories }
}

pub fn Song.lines_left(self) -> Size { @scheme.lines_left }

pub fn Song.is_over(self) -> Bool { @lines_left() == 0 }

// A driver who pays for more is taken to be staying for it.
pub fn Song.extend(edit self, lines: Purchase) {
  require not @is_over()
  claim @credit == old @credit + lines and @scheme.rhymes == old @scheme.rhymes and not @is_leaving

  @credit += lines
  @is_leaving = false
  revise(edit @scheme, edit @course, @credit, @mood)
}

pub fn Song.stay(edit self) {
  require not @is_over()
  claim @credit == old @credit and @scheme.rhymes == old @scheme.rhymes and not @is_leaving

  @is_leaving = false
  revise(edit @scheme, edit @course, @credit, @mood)
}

// Says whether the song can be brought to a proper end within this many lines.
pub fn Song.is_enough_notice(self, lines: Size) -> Bool {
  lines >= scheme.notice or lines >= @lines_left()
}

pub fn Song.leave_after(edit self, lines: Size) {
  require not @is_over() and @is_enough_notice(lines)
  claim @lines_left() == min(lines, @credit) and not @is_over() and @is_leaving
  claim @credit == old @credit and @scheme.rhymes == old @scheme.rhymes

  @is_leaving = true
  revise(edit @scheme, edit @course, min(lines, @credit), @mood)
}

// More time reassures the meter, so it goes back to praise even from jealousy or farewell. With
// less, it hurries on from where it is.
fn revise(edit rhymes: Scheme, edit plan: Course, lines: Size, mood: Mood) {
  if lines == rhymes.lines_left { return }
  earliest: Movement = if lines > rhymes.lines_left {
    :greeting
  } else if lines > scheme.notice {
    plan.current()
  } else {
    :farewell
  }

  rhymes.resize(lines)
  plan = course.plan(lines, Wishes { greeting: plan.greeting, earliest, mood })
}

// Kindness wins back praise from jealousy, and cruelty hurries the jealousy on. Once the farewell
// has begun, only more time can change the course.
pub fn Song.take_to_heart(edit self, mood: Mood) {
  claim @scheme == old @scheme and @credit == old @credit and @is_leaving == old @is_leaving

  @mood = mood
  current = @course.current()
  if current == :farewell { return }
  earliest: Movement = if mood == :wounded { current } else { :greeting }
  revised = course.plan(@lines_left(), Wishes { greeting: @course.greeting, earliest, mood })

  // Late in the praise, even a wounded meter's share of it can be more than is left.
  is_warmer = revised.praise > @course.praise or revised.jealousy < @course.jealousy
  if mood != :wounded or not is_warmer { @course = revised }
}

pub fn Song.remark_on(edit self, occasion: Occasion) { @retort = occasion.aside() }

pub fn Song.sing(edit self, edit muse: Muse, features: [Feature]) -> Line {
  require not @is_over()
  claim @credit == old @credit - 1 and @lines_left() == old @lines_left() - 1
  claim @scheme.rhymes == old @scheme.rhymes + [result.rhyme] and @is_leaving == old @is_leaving
  claim if result.praises is some(praised) { features.has(praised) }

  // A rhyme that's owed from an earlier visit comes first.
  claim if old @scheme.rhymes.is_empty() and old muse.owed is some(owed) { result.rhyme == owed }

  // It recalls only what it was given to recall, and in that memory's own words.
  claim every recalled in @memories { (old @memories).has(recalled) }
  claim if result.recalls is some(recalled) {
    (old @memories).has(recalled) and recalled.is_told_by(result.words)
  }

  // The last line says farewell, and no other does.
  claim (result.topic == :goodbye) == @is_over()

  rhyme = @scheme.rhyme_due()
    else muse.open_rhyme(if @course.praise > 0 { features } else { [] }, @forecast())
  due = @aside_at(0)
  line = if due is some(source) {
    muse.exclaim(source.aside(), rhyme)
  } else {
    muse.compose(@topic_at(0), rhyme, features)
  }

  // Each aside is sung once.
  var recalls: Recollection? = none
  match due {
    some(:retort(_)) => @retort = none
    some(:memory(_)) => recalls = @memories.remove(0)
    none => {}
  }

  @scheme.add(rhyme)
  @course.advance()
  @credit -= 1
  Line { ..line, recalls }
}

// The topics of the lines that will take the rhyme which the next line opens, if the driver does
// nothing more. For an aside, it's that of the cry.
fn Song.forecast(self) -> List<Topic> {
  @scheme.chain()
    .map(ahead => @aside_at(ahead).map(due => muse.cry_for(due.aside())) else @topic_at(ahead))
}

// What an aside is about.
type AsideSource = retort(Aside) | memory(Recollection)

fn AsideSource.aside(self) -> Aside {
  match self {
    :retort(answer) => answer
    :memory(recalled) => recalled.aside()
  }
}

// Decides which aside takes a line, if any does, both for singing and for the forecast. None takes
// the goodbye. A retort comes at once, and memories fill what's left of the greeting, in order.
fn Song.aside_at(self, ahead: Int) -> AsideSource? {
  if ahead == @lines_left() - 1 { return none }
  if ahead == 0 and @retort is some(answer) { return :retort(answer) }
  if @course.movement_at(ahead) != :greeting { return none }
  lines_before = if @retort is not none or @is_hello_due() { 1 } else { 0 }
  :memory(try @memories.get(ahead - lines_before))
}

// Memories follow a plain hello, unless there's no room for both.
fn Song.is_hello_due(self) -> Bool { @scheme.rhymes.is_empty() and @course.greeting > 1 }

fn Song.topic_at(self, ahead: Int) -> Topic {
  if ahead == @lines_left() - 1 { return :goodbye }
  match @course.movement_at(ahead) {
    :greeting => :greeting
    :praise => :praise
    :jealousy => :jealousy
    :farewell => :parting
  }
}
