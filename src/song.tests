import ./ear

fn Song.sing_some(edit self, edit muse: Muse, count: Int) -> List<Line> {
  var lines = List<Line>()
  while lines.size < count and not @is_over() { lines.push(@sing(edit muse, [:red, :rust])) }
  lines
}

fn topics(lines: [Line]) -> Text { lines.map(line => line.topic.name).join(" ") }

test "a song of any length is whole" (seed: u64) {
  size = each(2..=20)
  var muse = Muse.new(seed), song = Song.new(size)
  lines = song.sing_some(edit muse, 99)
  expect lines.size == size
  ear.expect_whole_song(lines.map(line => line.words))
}

test "a coin during the farewell takes the song back to praise" {
  var muse = Muse.new(1), song = Song.new(4)
  expect topics(song.sing_some(edit muse, 3)) == "greeting praise jealousy"
  song.extend(4)
  expect topics(song.sing_some(edit muse, 99)) == "praise praise praise jealousy goodbye"
}

test "forty lines are all different" (seed: u64) {
  var muse = Muse.new(seed), song = Song.new(40)
  expect Set.of(song.sing_some(edit muse, 40).map(line => line.words)).size == 40
}

test "a quarter is enough to hear a line that was written for the car" (seed: u64) {
  var muse = Muse.new(seed), song = Song.new(10)
  expect song.sing_some(edit muse, 10).any(line => line.is_tailored())
}
