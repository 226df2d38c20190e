import ./ear

fn Song.sing_some(edit self, edit muse: Muse, count: Int) -> List<Line> {
  var lines = List<Line>()
  while lines.size < count and not @is_over() { lines.push(@sing(edit muse, [:red, :rust])) }
  lines
}

fn topics(lines: [Line]) -> Text { lines.map(line => line.topic.name).join(" ") }

test "a song of any length is whole" (seed: u64) {
  size = each(2..=20)
  var muse = Muse.new(seed), song = Song.new(size)
  lines = song.sing_some(edit muse, 99)
  expect lines.size == size
  ear.expect_whole_song(lines.map(line => line.words))
}

test "a coin during the farewell takes the song back to praise" {
  var muse = Muse.new(1), song = Song.new(4)
  expect topics(song.sing_some(edit muse, 3)) == "greeting praise jealousy"
  song.extend(4)
  expect topics(song.sing_some(edit muse, 99)) == "praise praise praise jealousy goodbye"
}

test "kind words win back praise from jealousy, and cruel ones don't" {
  (mood, rest) = each(
    (Mood.adored, "praise praise praise praise jealousy goodbye"),
    (Mood.wounded, "jealousy jealousy jealousy jealousy jealousy goodbye"),
  )
  var muse = Muse.new(1), song = Song.new(20)
  expect topics(song.sing_some(edit muse, 14)).ends_with("praise jealousy jealousy jealousy")
  song.take_to_heart(mood)
  expect topics(song.sing_some(edit muse, 99)) == rest
}

test "a long song's rhymes are rested before they come back" (seed: u64) {
  var muse = Muse.new(seed), song = Song.new(100)
  sounds = song.sing_some(edit muse, 100).map(line => ear.sound(line.words))
  for at in 1..sounds.size by 3 { expect not sounds[..at].last_items(9).has(sounds[at]) }
}

test "forty lines are all different" (seed: u64) {
  var muse = Muse.new(seed), song = Song.new(40)
  expect Set.of(song.sing_some(edit muse, 40).map(line => line.words)).size == 40
}

test "a quarter is enough to hear a line that was written for the car" (seed: u64) {
  var muse = Muse.new(seed), song = Song.new(10)
  expect song.sing_some(edit muse, 10).any(line => line.is_tailored())
}

test "a forecast is of the topics that are then sung in the new rhyme" {
  memories: List<Recollection> = [
    :last_ending(:broke_off),
    :last_manner(:kind),
    :visit_number(2),
    :last_manner(:cruel),
  ]
  var muse = Muse.new(1), song = Song.new(each(2..=16), memories[..each(0..=4)])
  insulted_at = each(0, 1, 4)
  while not song.is_over() {
    if song.scheme.rhymes.size == insulted_at { song.remark_on(:insult) }
    if song.scheme.rhyme_due() is none {
      var left_alone = copy song, its_muse = copy muse
      rest = left_alone.sing_some(edit its_muse, 7)
      expect song.forecast()
        == rest.filter(line => line.rhyme == rest[0].rhyme).map(line => line.topic)
    }

    _ = song.sing_some(edit muse, 1)
  }
}
