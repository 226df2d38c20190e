// Judges lines by their words alone, as a listener would, with no help from the program.

const rhyming_dictionary: List<Text> = [
  "night alight bite fight flight height light recite right sight spite tight",
  "day away ballet bay bouquet display pay say spray stay stray way",
  "you adieu avenue do few flew queue revenue screw through view",
  "air affair anywhere beware care dare fair prayer rare spare square stare there",
  "street beat compete complete concrete deceit discreet feet meet receipt sweet",
  "mine decline divine fine line pine sign spine swine valentine",
  "rain brain chain champagne drain explain lane plain remain stain train vain",
  "glow go hello know low owe row show slow snow tow",
  "heart art cart depart part smart start tart",
  "sigh apply by die dry eye goodbye lie nigh passerby shy sky supply",
  "cold behold bold hold mold rolled sold told untolled",
  "near appear clear dear disappear ear engineer gear here leer peer steer tear year",
]

const sounds: Map<Text, Text> = index_sounds()

fn index_sounds() -> Map<Text, Text> {
  var index = Map<Text, Text>()
  for entry in rhyming_dictionary {
    for word in entry.words() { index[word] = entry.cut(' ').0 }
  }

  index
}

pub fn end_word(line: Str) -> Text {
  var word = "", is_over = false
  for letter in line.lower_ascii().bytes {
    if letter is 'a'..='z' {
      if is_over { word.clear() }
      word.push(letter)
    }

    is_over = letter is not 'a'..='z'
  }

  word
}

// The first word of the dictionary's entry for the line's last word.
pub fn sound(line: Str) -> Text {
  sounds.get(end_word(line)) else panic("the rhyming dictionary lacks the end of: {line}")
}

pub fn says_farewell(line: Str) -> Bool {
  lower = line.lower_ascii()
  lower.contains("farewell") or lower.contains("goodbye") or lower.contains("adieu")
}

// Fails the test unless these lines are a whole song in terza rima.
pub fn expect_whole_song(song: [Text]) {
  heard = song.map(line => sound(line))
  for at, line in song {
    if at >= 2 and at % 3 != 1 { expect heard[at] == heard[at - 2] }
    if at % 3 == 1 and at + 2 < song.size and at > 1 { expect heard[at] != heard[at - 1] }

    var answers = 0
    for other in max(at - 2, 0)..min(at + 3, song.size) {
      if other == at or heard[other] != heard[at] { continue }
      expect end_word(song[other]) != end_word(line)
      answers += 1
    }

    expect answers > 0
    expect says_farewell(line) == (at == song.size - 1)
  }
}

// The verse in what the program printed.
pub fn verse_in(printed: Str) -> List<Text> {
  printed.lines().filter_map(row => row.strip_prefix("    ").map(words => copy words))
}
