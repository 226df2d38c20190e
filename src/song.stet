// One song, from its first coin to its farewell. It keeps the rhyme scheme and the course in step
// with the lines that have been paid for.
import ./course { Course, Wishes }
import ./muse { Muse }
import ./scheme { Scheme }
import ./songbook { Line, Topic }

const greeting_lines = 2

// No coin buys less than a couplet.
pub type Purchase = Size where it >= 2

pub type Song {
  pub readonly scheme: Scheme,
  pub readonly course: Course,
  pub readonly credit: Size,  // lines that are paid for and haven't been sung
}
  claim @scheme.lines_left == @credit
  claim @course.size() == @scheme.lines_left

// Stands in for the song until the first coin goes in.
pub fn Song.silence() -> Song { Song { scheme: Scheme.new(0), course: Course {}, credit: 0 } }

pub fn Song.new(lines: Purchase) -> Song {
  claim result.credit == lines and result.scheme.rhymes.is_empty()

  wishes = Wishes { greeting: greeting_lines, earliest: :greeting, mood: :hopeful }
  Song { scheme: Scheme.new(lines), course: course.plan(lines, wishes), credit: lines }
}

pub fn Song.lines_left(self) -> Size { @scheme.lines_left }

pub fn Song.is_over(self) -> Bool { @lines_left() == 0 }

// More time reassures the meter, so it goes back to praise even from jealousy or farewell.
pub fn Song.extend(edit self, lines: Purchase) {
  require not @is_over()
  claim @credit == old @credit + lines and @scheme.rhymes == old @scheme.rhymes

  @credit += lines
  @scheme.resize(@credit)
  @course =
    course.plan(@credit, Wishes { greeting: @course.greeting, earliest: :greeting, mood: :hopeful })
}

pub fn Song.sing(edit self, edit muse: Muse) -> Line {
  require not @is_over()
  claim @credit == old @credit - 1 and @lines_left() == old @lines_left() - 1
  claim @scheme.rhymes == old @scheme.rhymes + [result.rhyme]

  // The last line says farewell, and no other does.
  claim (result.topic == :goodbye) == @is_over()

  rhyme = @scheme.rhyme_due() else muse.open_rhyme()
  line = muse.compose(@next_topic(), rhyme)
  @scheme.add(rhyme)
  @course.advance()
  @credit -= 1
  line
}

fn Song.next_topic(self) -> Topic {
  if @lines_left() == 1 { return :goodbye }
  match @course.current() {
    :greeting => :greeting
    :praise => :praise
    :jealousy => :jealousy
    :farewell => :parting
  }
}
