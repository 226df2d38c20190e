// Judges lines by their words alone, as a listener would, with no help from the program.

const rhyming_dictionary: List<Text> = [
  """
    night alight bite bright delight fight flight height light plight polite recite right sight
    spite tight white
    """,
  """
    day away ballet bay bouquet dismay display gray hooray pay play say spray stay stray sway way
    yesterday
    """,
  """
    you adieu anew askew avenue blue do few flew moo new queue revenue screw through true two view
    """,
  """
    air affair anywhere bear beware care dare despair fair pair prayer rare spare square stare
    there wear
    """,
  """
    street beat compete complete concrete deceit defeat discreet feet meet receipt retreat sweet
    """,
  """
    mine decline divine fine line pine shine shrine sign spine swine valentine wine
    """,
  """
    rain brain chain champagne drain explain lane pain plain refrain remain stain terrain train
    vain
    """,
  """
    glow aglow below blow go hello know low overflow owe row show slow snow so throw tow woe
    """,
  """
    heart apart art cart dart depart part smart start tart
    """,
  """
    sigh apply by cry die dry eye fly goodbye high lie nigh passerby shy sky supply why
    """,
  """
    cold behold bold consoled extolled fold gold hold mold old rolled sold told unfold untold
    untolled
    """,
  """
    near appear beer chandelier cheer clear dear disappear drear ear engineer gear hear here leer
    peer rear steer tear year
    """,
]

const sounds: Map<Text, Text> = index_sounds()

fn index_sounds() -> Map<Text, Text> {
  var index = Map<Text, Text>()
  for entry in rhyming_dictionary {
    for word in entry.words() { index[word] = entry.cut(' ').0 }
  }

  index
}

pub fn end_word(line: Str) -> Text {
  var word = "", is_over = false
  for letter in line.lower_ascii().bytes {
    if letter is 'a'..='z' {
      if is_over { word.clear() }
      word.push(letter)
    }

    is_over = letter is not 'a'..='z'
  }

  word
}

// The last word as it's written, which keeps the hyphens of "pay-and-display".
pub fn quoted_end(line: Str) -> Text {
  "\"{(line.words().last() else "").trim_chars(ascii_set(".!?")).lower_ascii()}\""
}

expect quoted_end("You've tried Pay-and-Display.") == "\"pay-and-display\""

// The first word of the dictionary's entry for the line's last word.
pub fn sound(line: Str) -> Text {
  sounds.get(end_word(line)) else panic("the rhyming dictionary lacks the end of: {line}")
}

pub fn says_farewell(line: Str) -> Bool {
  lower = line.lower_ascii()
  lower.contains("farewell") or lower.contains("goodbye") or lower.contains("adieu")
}

// Fails the test unless these lines are a whole song in terza rima.
pub fn expect_whole_song(song: [Text]) {
  heard = song.map(line => sound(line))
  for at, line in song {
    if at >= 2 and at % 3 != 1 { expect heard[at] == heard[at - 2] }
    if at % 3 == 1 and at + 2 < song.size { expect heard[at] != heard[at - 1] }

    var answers = 0
    for other in max(at - 2, 0)..min(at + 3, song.size) {
      if other == at or heard[other] != heard[at] { continue }
      expect end_word(song[other]) != end_word(line)
      answers += 1
    }

    expect answers > 0
    expect says_farewell(line) == (at == song.size - 1)
  }
}

// The lines that nothing near them rhymes with.
pub fn unanswered(song: [Text]) -> List<Text> {
  var hanging = List<Text>()
  for at, line in song {
    near = song[max(at - 2, 0)..min(at + 3, song.size)]
    if near.count(other => sound(other) == sound(line)) == 1 { hanging.push(line) }
  }

  hanging
}

// The verse in what the program printed.
pub fn verse_in(printed: Str) -> List<Text> {
  printed.lines().filter_map(row => row.strip_prefix("    ").map(words => copy words))
}
