import ./description
import ./ear

test "every line ends on the sound that it's filed under" {
  for line in lines {
    expect (line.words, ear.sound(line.words)) == (line.words, line.rhyme.name)
  }
}

test "every topic has three last words in every rhyme, even for a featureless car" {
  topic = each(Topic.all)
  rhyme = each(Rhyme.all)
  filed = lines.filter(line => line.topic == topic and line.rhyme == rhyme and line.suits([]))
  expect Set.of(filed.map(line => last_word(line.words))).size >= 3
}

test "the goodbyes say farewell, and no other line does" {
  for line in lines {
    expect ear.says_farewell(line.words) == (line.topic == :goodbye)
  }
}

test "no line names a feature but the one that it's filed under" {
  for line in lines {
    for word in line.words.words() {
      for named in description.features_in(word) {
        expect (line.words, line.praises) == (line.words, named)
      }
    }
  }
}

test "every feature has lines of its own" {
  for named in Feature.all {
    expect lines.count(line => line.is_tailored() and line.praises == named) == 2
  }
}
