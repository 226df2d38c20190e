// The meter's plan for the lines that it has left: greeting, praise, jealousy and farewell, in that
// order.

pub type Movement = greeting | praise | jealousy | farewell

// The meter's mood decides how the middle of the song is shared between praise and jealousy.
pub table Mood | jealous_fifths: Int {
  adored       | 1
  hopeful      | 2
  wounded      | 4
}

pub data Course { greeting: Size = 0, praise: Size = 0, jealousy: Size = 0, farewell: Size = 0 }

// What the meter would like to sing, if there's room.
pub data Wishes {
  greeting: Size,      // the most lines that it has to greet with
  earliest: Movement,  // it won't go back before this one
  mood: Mood,
}

pub fn plan(lines: Size, wishes: Wishes) -> Course {
  claim result.size() == lines
  claim if lines > 0 { result.farewell > 0 }

  // A new song of four lines or more has all four movements.
  claim if lines >= 4 and wishes.earliest == :greeting and wishes.greeting > 0 {
    result.greeting > 0 and result.praise > 0 and result.jealousy > 0
  }

  if wishes.earliest == :farewell or lines <= 1 { return Course { farewell: lines } }

  farewell = if lines < 8 { 1 } else if lines < 16 { 2 } else { 3 }
  greeting = if wishes.earliest == :greeting { min(wishes.greeting, max(lines / 3, 1)) } else { 0 }
  middle = lines - greeting - farewell
  jealousy = if wishes.earliest == :jealousy { middle } else { jealous_share(middle, wishes.mood) }
  Course { greeting, praise: middle - jealousy, jealousy, farewell }
}

// A single line goes to praise. Given more, each side has at least one.
fn jealous_share(middle: Size, mood: Mood) -> Size {
  if middle < 2 { 0 } else { max(middle * mood.jealous_fifths / 5, 1) }
}

pub fn Course.size(self) -> Int { @greeting + @praise + @jealousy + @farewell }

// The movement that the next line belongs to.
pub fn Course.current(self) -> Movement { @movement_at(0) }

pub fn Course.movement_at(self, ahead: Int) -> Movement {
  if ahead < @greeting { return :greeting }
  if ahead < @greeting + @praise { return :praise }
  if ahead < @greeting + @praise + @jealousy { :jealousy } else { :farewell }
}

pub fn Course.advance(edit self) {
  require @size() > 0
  claim @size() == old @size() - 1

  match @current() {
    :greeting => @greeting -= 1
    :praise => @praise -= 1
    :jealousy => @jealousy -= 1
    :farewell => @farewell -= 1
  }
}

// Such as "praise 4, jealousy 2, farewell 2".
pub fn Course.summary(self) -> Text {
  parts = [
    (Movement.greeting, @greeting),
    (Movement.praise, @praise),
    (Movement.jealousy, @jealousy),
    (Movement.farewell, @farewell),
  ]
  parts.filter(part => part.1 > 0).map(((movement, lines)) => "{movement.name} {lines}").join(", ")
}
