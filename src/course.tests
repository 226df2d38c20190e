fn planned(lines: Size, earliest: Movement = :greeting, mood: Mood = :hopeful) -> Text {
  plan(lines, Wishes { greeting: 2, earliest, mood }).summary()
}

test "a song has as many movements as it has room for" {
  expect planned(2) == "greeting 1, farewell 1"
  expect planned(4) == "greeting 1, praise 1, jealousy 1, farewell 1"
  expect planned(10) == "greeting 2, praise 4, jealousy 2, farewell 2"
  expect planned(40) == "greeting 2, praise 21, jealousy 14, farewell 3"
}

test "the mood moves lines between praise and jealousy" {
  expect planned(12, :praise, :adored) == "praise 8, jealousy 2, farewell 2"
  expect planned(12, :praise, :wounded) == "praise 2, jealousy 8, farewell 2"
}

test "a revised plan leaves out the movements that are over" {
  expect planned(5, :jealousy) == "jealousy 4, farewell 1"
  expect planned(2, :farewell) == "farewell 2"
}

test "the movements are sung in order" (lines: u8, wishes: Wishes) {
  var course = plan(lines, wishes), sung = List<Int>()
  for _ in 0..lines {
    sung.push(Int(course.current()))
    course.advance()
  }

  expect course == Course {}
  expect sung.is_sorted() and sung.all(movement => movement >= Int(wishes.earliest))
}
