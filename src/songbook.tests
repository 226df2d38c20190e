import ./ear

test "every line ends on the sound that it's filed under" {
  for line in lines {
    expect (line.words, ear.sound(line.words)) == (line.words, line.rhyme.name)
  }
}

test "every topic has three last words in every rhyme" {
  topic = each(Topic.all)
  rhyme = each(Rhyme.all)
  filed = lines.filter(line => line.topic == topic and line.rhyme == rhyme)
  expect Set.of(filed.map(line => last_word(line.words))).size >= 3
}

test "the goodbyes say farewell, and no other line does" {
  for line in lines {
    expect ear.says_farewell(line.words) == (line.topic == :goodbye)
  }
}
