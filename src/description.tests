import unicode
import ./command
import ./details { Detail }
import ./doubts
import ./reply
import ./typing { Apostrophe, Hyphen, Style }

fn found(description: Str) -> Text { features_in(description).map(named => named.name).join(" ") }

test "features are found in plain speech" {
  expect found("A rusty old RED Volvo 240 with fuzzy dice.") == "rust age red dice"
  expect found("blue, dented, roof-rack, stick shift") == "blue dent rack manual"
  expect found("It’s a hatchback. It's very small and it has a sun roof")
    == "hatchback small sunroof"
  expect found("red and white, and red") == "red white"
  expect found("") == "" and found("a car, I suppose") == ""
}

test "every cue names its own feature" {
  for named in Feature.all {
    for cue in named.cues.words() { expect features_in(cue.replace("_", " ")) == [named] }
  }
}

test "each way to state a feature gives that feature" {
  for detail in Detail.all {
    for way in detail.wordings() { expect (way, found(way)) == (way, detail.name) }
  }
}

const shown_words: List<Text> =
  reply.known_features()[1..].join(", ").split_text(", ").map(word => copy word)

// The word that `features` shows, or else the name that "The meter takes in" prints.
fn own_words(detail: Detail, is_label: Bool) -> Text {
  if is_label { detail.label } else { shown_words[Int(detail)] }
}

type Items = List<(Detail, Bool)> where it.size > 0

fn expect_exact(items: [(Detail, Bool)], typed: Str) {
  var listed = List<Feature>()
  for (detail, _) in items { listed.push_unique(detail.feature()) }
  expect (typed, features_in(typed)) == (typed, listed)
}

test "a list in the meter's own words gives just those features, once each and in order" (
  items: Items,
  style: Style,
) {
  list = items.map(item => own_words(item.0, item.1)).join(each(", ", ",", " ,  "))
  for typed in [copy list, "{list}.", " {list.upper_ascii()}. ", "{style.retype(list)}."] {
    expect_exact(items, typed)
    expect command.parse("describe {typed}") == :describe(features_in(typed))
  }
}

test "each of the meter's own words is a list alone, and beside any other" {
  items = Detail.all.flat_map(detail => [(detail, true), (detail, false)])
  words = items.map(item => own_words(item.0, item.1))
  for at, first in items {
    expect_exact([first], words[at])
    for next, second in items { expect_exact([first, second], "{words[at]}, {words[next]}") }
  }
}

test "a doubt or a question makes a sentence of a list" {
  for detail in Detail.all {
    for form in doubts.forms {
      doubted = form.replace("*", detail.label)
      expect (doubted, found(doubted)) == (doubted, "")
    }

    expect found("a hatchback, {detail.label}?") == ""
    expect found("a hatchback, no {detail.label}") == "hatchback"
  }
}

test "what's denied, wished for or gone isn't there" {
  expect found(
    each(
      "a red car with no rust",
      "red, without a sunroof, a spoiler or a radio",
      "a red car that doesn't have dents and scratches",
      "red and not rusty",
      "red, rust-free",
      "red, free of rust and dents",
      "It isn’t blue but red",
      "It used to be blue. It's red",
      "red, no longer shiny",
      "red. I wish it had a sunroof and a spoiler",
      "red, the radio and the dice were stolen",
      "red; sunroof: no",
      "red, sunroof: no, radio: no",
      "Rust? Never. Red!",
      "a red car parked next to a blue van",
      "red with fake leather",
    )
  ) == "red"
}

test "no feature is found under any kind of doubt" {
  for form in doubts.forms {
    for detail in Detail.all {
      for way in detail.wordings() {
        doubted = form.replace("*", way)
        expect (doubted, found(doubted)) == (doubted, "")
      }
    }
  }
}

test "a doubt covers a list, and ends with its sentence or a \"but\"" {
  for form in doubts.forms {
    doubted = form.replace("*", "chrome and fins")
    description = "a red van. {doubted}. It has dice"
    expect (description, found(description)) == (description, "red van dice")
  }

  expect found("a van with no rust, chrome or fins {each("but", "though", "although")} it has dice")
    == "van dice"
  expect found("a van with no rust{each(".", ";", "!")} it has dice") == "van dice"
}

test "no period or \"but\" within what's doubted ends the doubt" {
  thing = each(
    "2.0 diesel",
    "1.25 in. hitch",
    "A.M. radio",
    "extras e.g. dice",
    "extras incl. dice",
    "chrome... or fins",
    "a small but shiny convertible",
    "the very old but classic 4x4",
  )
  for form in doubts.forms {
    description = "a red van. {form.replace("*", thing)}. It has rust"

    // A pause sets off what comes before it, as a comma does.
    if thing.contains("...") and not form.ends_with("*") { continue }
    expect (description, found(description)) == (description, "red van rust")
  }
}

test "what isn't doubted is kept across the same periods" {
  expect found("a red 2.0 diesel with a 1.25 in. hitch and an A.M. radio")
    == "red diesel hitch radio"
  expect found("a small but shiny red Zastava... dice") == "small shine red dice"
  expect found("not the 2.0. It has dice") == "dice"
  expect found("a red van with no rust. Or dents. It has dice") == "red van dice"
}

table Part | words: Str {
  radio    | "the radio"
  dice     | "fuzzy dice"
  rack     | "my old roof rack"
  rust     | "rust"
  hubcaps  | "two hubcaps"
  jack     | "the jack"
}

type Parts = List<Part> where 1 <= it.size <= 4

test "a doubt covers the whole list that it comes before or after" (first: Parts, last: Part) {
  joint = each(" and ", ", and ", " & ", " or ")
  list = "{first.map(item => item.words).join(", ")}{joint}{last.words}"
  for form in doubts.forms {
    description = "a red van, {form.replace("*", list)}"

    // A question is left out whole.
    expected = if form.ends_with("?") { "" } else { "red van" }
    expect (description, found(description)) == (description, expected)
  }
}

test "a doubt after a list leaves what isn't in the list" {
  expect found("a red van, dented, and the radio was stolen") == "red van dent"
  expect found("a red van with dice, and the radio was stolen") == "red van dice"
  expect found("a red van, dice, sunroof, radio missing") == "red van dice sunroof"
  expect found("a red van, dice, sunroof and no radio") == "red van dice sunroof"
}

test "a prefix or a suffix undoes its own word, and no other" {
  for affix in doubts.affixes {
    for named in Feature.all {
      for cue in named.cues.words() {
        description = "a car, {affix.replace("*", cue.replace("_", " "))}, with dice"
        expect (description, found(description)) == (description, "dice")
      }
    }
  }
}

test "an age isn't old age, and rust isn't a shade" {
  for unit in "hour day week wk month mo year yr".words() {
    for age in ["{unit}-old", "two {unit}s old", "3-{unit}-old"] {
      expect (age, found("a {age} red van")) == (age, "red van")
    }
  }

  joint = each("-", " ")
  for color in Detail.all.filter(detail => detail.feature().scope == :paint) {
    expect found("a rust{joint}{color.name} van") == "{color.name} van"
  }
}

test "what only looks like a doubt takes nothing away" {
  expect found(
    each(
      "a red 2.0 diesel",
      "a red Civic EX diesel",
      "a red Civic EX-L diesel",
      "an ex-police red diesel",
      "a red flex-diesel",
      "a red car, 0-60 in a week, diesel",
      "a red car, 0 to 60 in a week, diesel",
      "a red diesel, like my dad's",
      "a red car as well as a diesel",
    )
  ) == "red diesel"
}

test "a description means the same in any style of typing" (style: Style, detail: Detail) {
  for way in detail.wordings() {
    expect (way, found(style.retype(way))) == (way, detail.name)
    for form in doubts.forms {
      doubted = style.retype(form.replace("*", "{way} or chrome or fins"))
      expect (doubted, found(doubted)) == (doubted, "")
    }
  }
}

test "an ellipsis is only a pause, however many periods and spaces it has" (
  style: Style,
  choice: u16,
) {
  form = doubts.forms[choice % doubts.forms.size]
  pattern = "a red van# dice. {form.replace("*", "chrome# fins# or leather")}. It has rust"
  twin = features_in(pattern.replace("#", "..."))
  for dots in typing.ellipses {
    for gap in ["", " "] {
      typed = style.retype(pattern.replace("#", "{gap}{dots}"))
      expect (typed, features_in(typed)) == (typed, twin)

      denied = style.retype("a red van with no{gap}{dots}{gap}rust")
      expect (denied, found(denied)) == (denied, "red van")
    }
  }
}

test "a hyphen joins two words in any style, and through any quotes or emphasis" (
  detail: Detail,
  wrapper: u8,
) {
  cue = detail.feature().cues.cut(' ').0.replace("_", " ")
  compounds = doubts.affixes.filter(affix => affix.has('-')).map(affix => affix.replace("*", cue))
    + ["{cue}-free", "non-{cue}", "off-white", "off-road", "one-door", "1-door"]
  hyphens = Hyphen.all.map(kind => copy kind.typed) + [copy "–", copy "‒"]
  (open, close) = typing.wrappers[wrapper % typing.wrappers.size]
  for compound in compounds {
    (first, some(second)) = compound.cut('-') else panic("each has a hyphen")
    twin = features_in("a snazzy {compound} blue van")
    for hyphen in hyphens {
      for left in [copy first, "{open}{first}{close}"] {
        for right in [copy second, "{open}{second}{close}"] {
          typed = "a snazzy {left}{hyphen}{right} blue van"
          expect (typed, features_in(typed)) == (typed, twin)
          expect (typed, command.parse("describe {typed}")) == (typed, :describe(twin))
        }
      }
    }
  }
}

test "a long dash, or one with a space before it, joins nothing" {
  dash = each("—", "―", " - ", " -", " – ", " –")
  expect found("a red Civic EX{dash}diesel") == "red diesel"
  expect found("a red van{dash}like a convertible") == "red van"
}

test "no mark or symbol hides a doubt by touching it" {
  for code in 0x21..0x2800 {
    mark = Char.of(u32(code)) else continue
    if not unicode.is_punctuation_or_symbol(mark) { continue }

    // Between two letters, an apostrophe is part of the word.
    gap = if Apostrophe.all.any(kind => kind.typed == "{mark}") { " " } else { "" }
    description = "a van{gap}{mark}no rust"
    expect (description, features_in(description).has(:rust)) == (description, false)
  }
}

test "two colors with a slash between them aren't a doubt" {
  expect found("a yellow/orange van w/o rust") == "yellow orange van"
}

test "a word about a part isn't about the car" {
  expect found("a blue van with red leather seats") == "blue van leather"
  expect found("new tires, electric windows, a small dent and a loud radio") == "dent radio"
  expect found("a sedan with a pink flamingo. The seats are green") == "sedan"
  expect found("rust-colored, two years old, with mud flaps") == ""
}

test "adjectives can be some way from the part that they describe" {
  expect found("a blue car with red and white stripes") == "blue stripes"
  expect found("a van with big, shiny wheels") == "van"
  expect found("the seats are soft, clean and new") == ""
  expect found("a van carrying a pink flamingo from New York") == "van"
  expect found("a van with new red paint and a new engine") == "van red"
  expect found("it has a sunroof and it's green, with a manual gearbox") == "sunroof green manual"
}

test "shades, doors and driven wheels can be written in other ways" {
  expect found(each("a light, blue van", "a 2015 light-blue van", "a blue 4 door van"))
    == "blue van"
  expect found(each("a van, light blue", "a van, four doors, blue", "a van, 4wd, blue"))
    == "van blue"
  expect found(each("blue van (4 doors)", "a blue one-door van", "a blue off road van"))
    == "blue van"
  expect found(each("an off white van", "a snazzy off-white van")) == "white van"
  expect found(each("a light metallic blue van", "a blue eight-wheel-drive van")) == "blue van"
  expect found("a van. The paint is off white") == "van white"
}

test "a part's color isn't the car's, even beside a count or a shade" {
  expect found(
    each(
      "a blue van with two red doors",
      "a blue van, two doors red",
      "a blue van, four doors, all red",
      "a blue van with an off-white roof",
      "a blue van with big off-road tires",
      "a blue van, a light, red",
      "a blue van, the spoiler came off, white underneath",
    )
  ) == "blue van"
  expect found(each("a van - brake light red", "a van, the back two doors, red")) == "van"
}

test "the opening's commas change nothing, even among words that the meter doesn't know" {
  expect found(each("a snazzy, red Dodge Ram", "a sleek, red Zastava")) == "red"
  expect found(each("I drive a big, red Zastava", "big, gas-guzzling, red Buick")) == "large red"
  expect found("a red, white, and blue Zastava") == "red white blue"
  expect found("1998, dark green 1998 coupe") == "green"
  expect found("big, red delivery van") == "large red van"
  expect found("a big, red door") == ""
}

test "a comma isn't ignored if what follows may be about something else" {
  expect found(
    each(
      "blue, pink flamingo on the dash",
      "blue, a pink flamingo on the dash",
      "blue, new tires",
      "blue, new Honda engine",
      "blue, new car smell",
      "blue, gold Toyota badge",
      "a blue Zastava, pink flamingo on the dash",
      "a blue Zastava, red Ferrari on the dash",
      "a Zastava, pink flamingo on the dash. It's blue",
      "a blue four-door, new clutch",
      "a blue 911, pink flamingo on the dash",
      "a blue, one-owner Ford",
    )
  ) == "blue"
  expect found("a little rusty, new clutch") == "rust"
  expect found("a classic, pink flamingo on the dash") == "age"
}

test "figures of speech aren't features" {
  expect found("electric blue, a little rusty, built from scratch") == "blue rust"
  expect found(each("rust-proof", "rust coloured", "it's up to scratch")) == ""
  expect found("a van six {each("years", "year", "months", "days")} old") == "van"
}

// In the opening phrase, any word that isn't known as a part would be taken for the car's make.
test "no part lends the car its color or its age" {
  known_parts = """
    seat seats interior inside upholstery dash dashboard carpet mats wheel wheels tire tires tyre
    tyres rims hubcaps door doors window windows windshield windscreen mirror mirrors roof top hood
    bonnet trunk boot bumper bumpers fender light lights headlights plate plates trim flaps horn
    engine motor transmission gearbox battery brakes locks wipers exhaust stereo speakers trailer
    owner driver dog
    """
  for name in known_parts.words() { expect (name, found("new pink {name}")) == (name, "") }

  trinket = each("badge", "badges", "emblem", "keychain", "keyring", "logo", "toy")
  expect found("blue, gold Toyota {trinket}") == "blue"
  expect found("a van {each("with", "has", "featuring", "carrying")} a pink flamingo") == "van"
}

// The pieces of an everyday description, each with the feature that it states.
table Adjective | words: Str         | states: Feature? {
  big           | "big"              | :large
  very_old      | "very old"         | :age
  classic       | "classic"          | :age
  electric      | "electric"         | :electric
  rusty         | "rusty"            | :rust
  sleek         | "sleek"            | none
  year          | "1998"             | none
  red           | "red"              | :red
  light_blue    | "light blue"       | :blue
  light_gray    | "Light-Grey"       | :gray
  dark_green    | "dark green"       | :green
  off_white     | "off-white"        | :white
  four_door     | "four-door"        | none
  two_door      | "2 door"           | none
  four_wheels   | "four-wheel-drive" | none
  all_wheels    | "all-wheel drive"  | none
  off_road      | "off-road"         | none
}

table Name | words: Str    | states: Feature? {
  sedan    | "sedan"       | :sedan
  pickup   | "Ford pickup" | :pickup
  coupe    | "coupe"       | none
  jeep     | "Jeep"        | none
  ram      | "Dodge Ram"   | none
  escort   | "Ford Escort" | none
}

table Sequel | words: Str                           | states: Feature? {
  nothing    | ""                                   | none
  dent       | " with a dent"                       | :dent
  door       | " with a pink door"                  | none
  seats      | " with light pink seats"             | none
  trailer    | " with a pink, two-door trailer"     | none
  flamingo   | ", pink flamingo on the dash"        | none
  clutch     | ", new clutch"                       | none
  one_door   | ", one door pink"                    | none
  two_doors  | ". Two doors are pink"               | none
  handles    | ", four door handles, pink"          | none
  lamp       | ". Fog light: pink"                  | none
  spoiler    | ", the spoiler came off road racing" | none
}

type Adjectives = List<(Adjective, Bool)> where 1 <= it.size <= 4

fn expect_understood(article: Str, adjectives: [(Adjective, Bool)], name: Name, sequel: Sequel) {
  var description = copy article, stated = List<Feature>()
  for at, (adjective, has_comma) in adjectives {
    description += "{if at > 0 and has_comma { "," } else { "" }} {adjective.words}"
    if adjective.states is some(named) { stated.push_unique(named) }
  }

  description += " {name.words}{sequel.words}"
  stated += [name.states, sequel.states].filter_map(named => named)
  expect (description, features_in(description)) == (description, stated)
}

test "a description gives all that it says of the car, and no more" (
  adjectives: Adjectives,
  name: Name,
  sequel: Sequel,
) {
  expect_understood(each("", "a", "It's my"), adjectives, name, sequel)
}

test "once the car is named, no joint lets a part lend it an adjective" (
  adjectives: Adjectives,
  name: Name,
) {
  car = "a white {adjectives.map(each => each.0.words).join(" ")} {name.words}"
  for joint in [
    " ", " - ", ": ", " (", " / ", " + ", " w/ ", " sporting a ", " full of ", " whose ",
  ] {
    for extra in ["pink lettering", "new clutch", "huge pink flamingo", "pink-striped seats"] {
      described = "{car}{joint}{extra}"
      expect (described, features_in(described).filter(named => named != :stripes))
        == (described, features_in(car))
    }
  }
}

test "an adjective can be joined to its part, or follow it" {
  for kind in ["roofed", "topped", "seated", "wheeled", "trimmed", "rimmed", "striped"] {
    expect (kind, features_in("a pink-{kind} blue van").has(:pink)) == (kind, false)
    expect (kind, features_in("a pink-{kind} blue van").has(:blue)) == (kind, true)
  }

  expect found("a blue van {each("whose", "w/ a", "w/")} clutch {each("is", "that's")} new")
    == "blue van"
}

test "an adjective can follow the car's name" {
  expect found(each("Toyota Yaris blue", "my car is a blue Zastava", "Ford - blue Escort"))
    == "blue"
  expect found(each("a van that is blue", "van blue 2005", "a van (blue)", "van blue automatic"))
    == "van blue"
  expect found("a van in blue {each("livery", "finish")}") == "van blue"
  expect found("a red Toyota Yaris diesel manual") == "red diesel manual"
  expect found("a van - leather black") == "van leather"
}

test "any two adjectives can open a description, with a comma or without" {
  for first in Adjective.all {
    for second in Adjective.all {
      for name in Name.all {
        expect_understood("a", [(first, false), (second, false)], name, :nothing)
        expect_understood("a", [(first, false), (second, true)], name, :flamingo)
      }
    }
  }
}

test "any description can be read" (description: Text) { _ = features_in(description) }
