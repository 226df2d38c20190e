import ./aside { Occasion }
import ./description
import ./details
import ./ear
import ./recollection { Recollection }
import ./wording { is_in }

test "every line ends on the sound that it's filed under" {
  for line in lines {
    expect (line.words, ear.sound(line.words)) == (line.words, line.rhyme.name)
  }
}

test "every topic has three last words in every rhyme, even for a featureless car" {
  topic = each(Topic.all)
  rhyme = each(Rhyme.all)
  filed = lines.filter(line => line.topic == topic and line.rhyme == rhyme and line.suits([]))
  expect Set.of(filed.map(line => last_word(line.words))).size >= 3
}

test "the goodbyes say farewell, and no other line does" {
  for line in lines {
    expect ear.says_farewell(line.words) == (line.topic == :goodbye)
  }
}

test "no line names a feature but the one that it's filed under" {
  for line in lines {
    for word in line.words.words() {
      for named in description.features_in(word) {
        expect (line.words, line.praises) == (line.words, named)
      }
    }
  }
}

test "every line is heard as praise of the feature that it's filed under, and of no other" {
  for line in lines {
    expect (line.words, details.sung_of(line.words).map(detail => detail.feature()))
      == (line.words, [line.praises].filter_map(praised => praised))
  }
}

fn words_of(line: Str) -> List<Text> {
  line.lower_ascii()
    .split_in(ascii_set(" .,;:!?-'"))
    .filter_map(word => if word.is_empty() { none } else { some(copy word) })
}

fn called_yours(line: Str) -> List<Text> {
  words_of(line).split_where(word => word == "your")[1..].map(rest => copy rest[0])
}

// What a line may call "your" when it knows nothing of the car. Add a word only if it's as true of
// an electric car as of any other.
const every_cars_own = """
  brakes keys lamps mirrors tire tires underside wheels
  nearness parking rearward three turning
  carport coin driver fines highways lane receipt roads space
  ear name voice
  """

test "a line for any car calls nothing yours but what every car has" {
  var texts: List<Text> = Occasion.all.flat_map(occasion => occasion.aside().openings)
  for line in lines {
    if not line.is_tailored() { texts.push_unique(line.pattern else line.words) }
  }

  expect texts.filter(text => not called_yours(text).all(word => is_in(every_cars_own, word))) == []
}

// Words for what only some cars have or do, with the features that vouch for them.
const equipment: List<(Text, List<Feature>)> = [
  (
    """
      backfire carburetor choke cough coughs cylinder cylinders engine engines exhaust fuel fumes gas
      gasoline growl idle idles idling ignition jumper muffler nozzle oil oily petrol piston pistons
      pump pumps purr radiator rev revs roar rumble smoke spark tailpipe tank throttle
      """,
    [:diesel, :loud],
  ),
  ("clutch gear gearbox gears shift stall", [:manual]),
  ("battery charger plug socket voltage volts", [:electric]),
  ("aerial antenna gps handbrake nav spare", []),
]

const not_about_the_car: List<Text> = ["I slip a gear", "to spare", "is spare"]

fn assumes_equipment(text: Str, praised: Feature?) -> Bool {
  var rest = copy text
  for phrase in not_about_the_car { rest = rest.replace(phrase, "") }

  words = words_of(rest)
  equipment.any(((names, vouchers)) => {
    words.any(word => is_in(names, word)) and not vouchers.any(voucher => praised == voucher)
  })
}

test "no line speaks of equipment that its feature doesn't vouch for" {
  expect lines.filter(line => assumes_equipment(line.words, line.praises)).map(line => line.words)
    == []
}

test "no aside speaks of equipment or a feature" (occasion: Occasion, recalled: Recollection) {
  for opening in occasion.aside().openings + recalled.aside().openings {
    expect not assumes_equipment(opening, none)
    expect details.sung_of(opening) == []
  }
}

test "every feature has lines of its own" {
  for named in Feature.all {
    expect lines.count(line => line.is_tailored() and line.praises == named) == 2
  }
}

test "every line is known again by its words, and a pattern whatever its feature" {
  for line in lines {
    expect parts_of(line.words) == [line.pattern else line.words]
  }

  expect parts_of("Your coat of red could steal my breath away.")
    == parts_of("Your vanly build could steal my breath away.")
  expect parts_of(each("", "A line that the meter no longer sings.")) == []
}

test "every aside is known again as its two halves" (occasion: Occasion, recalled: Recollection) {
  for opening in occasion.aside().openings + recalled.aside().openings {
    for cry in lines.filter(line => line.topic is :joy | :woe) {
      expect parts_of("{opening} {cry.words}") == [copy opening, copy cry.words]
    }
  }
}
