// Describing the car.
import server/scenarios
import ../ear
import ../main { on_a_machine, visit }

// What the meter says that it found in a description.
fn seen_in(car: Str) -> Text {
  (visit([], car).cut_text("The meter takes in: ").1 else return "").cut('.').0
}

test "praise follows the description, even if that's corrected in mid-song" with scenarios {
  on_a_machine(() => {
    typed = ["2 dollars", "listen 20", "describe green, with a sunroof"]
    verse = ear.verse_in(visit(typed, car: "rusty, with no sunroof"))
    (early, late) = (verse[..23].join(" "), verse[23..].join(" "))
    expect early.contains(" rust") and not early.contains("roof") and not early.contains("green")
    expect late.contains("roof") and late.contains("green") and not late.contains(" rust")
  })
}

test "a description is corrected in the meter's own words" with scenarios {
  (listed, seen) = each(
    ("a sedan's lines", "a sedan's lines"),
    ("age, green paint, a wagon's length", "age, green paint, a wagon's length"),
    ("Red paint, convertible, a roar, bulk, red", "red paint, a folding top, a roar, bulk"),
    ("van, electric, blue, roof rack", "a van's build, electric drive, blue paint, a roof rack"),
    ("a blue van, no dirt", "blue paint, a van's build"),
  )
  on_a_machine(() => {
    expect visit(["describe {listed}"]).contains("The meter takes in: {seen}.\n")
    expect seen_in(listed) == seen
  })
}

test "everyday descriptions keep their color, and a part's isn't the car's" with scenarios {
  (car, seen) = each(
    ("a light blue hatchback", "blue paint, a hatchback"),
    ("a blue four-door sedan", "blue paint, a sedan's lines"),
    ("a red two-door coupe", "red paint"),
    ("a black four-wheel-drive pickup", "black paint, a pickup's bed"),
    ("an off-white sedan", "white paint, a sedan's lines"),
    ("a green off-road Jeep", "green paint"),
    ("a big, red Dodge Ram", "bulk, red paint"),
    ("an old, light gray van", "age, gray paint, a van's build"),
    ("a blue van with a red door", "blue paint, a van's build"),
    ("a white sedan with light blue seats", "white paint, a sedan's lines"),
    ("a green van with a red light", "green paint, a van's build"),
    ("a black van, the spoiler fell off", "black paint, a van's build"),
    ("a gray sedan, pink flamingo on the dash", "gray paint, a sedan's lines"),
  )
  on_a_machine(() => {
    expect visit(["describe {car}"], car).count("The meter takes in: {seen}.\n") == 2
  })
}

test "a denial is heard through quotes, brackets and a phone's punctuation" with scenarios {
  car = each(
    "a red van, “no rust or dents”",
    "a red van [no rust or dents]",
    "a red van with *no* rust",
    "a red van…no rust",
    "a red van, isn´t rusty",
  )
  on_a_machine(() => { expect seen_in(car) == "red paint, a van's build" })
}

test "a doubt is heard however its ellipsis, hyphen or apostrophe is typed" with scenarios {
  (car, seen) = each(
    ("a red van with no . . . rust", "red paint, a van's build"),
    ("a blue van without rust.... dents.... or scratches", "blue paint, a van's build"),
    ("an ex–diesel van", "a van's build"),
    ("an *ex*-diesel sedan", "a sedan's lines"),
    ("a red van. It hasn＇t any rust", "red paint, a van's build"),
    ("a van with no dents. It has rust", "a van's build, rust"),
  )
  on_a_machine(() => {
    expect visit(["describe {car}"], car).count("The meter takes in: {seen}.\n") == 2
  })
}

test "a doubt covers all that it's about" with scenarios {
  car = each(
    "a red van, not the 2.0 diesel",
    "a red van with no extras, e.g. a sunroof",
    "a red van with no rust... or dents",
    "a red van. I want a small but shiny convertible",
    "a red van. The radio, spoiler and sunroof are missing",
    "a red van, rust, dent and scratch free",
    "a red van, radio & dice stolen",
  )
  on_a_machine(() => { expect seen_in(car) == "red paint, a van's build" })
}

test "a word that's only near a feature isn't praised as one" with scenarios {
  car = each(
    "a red van with 0 dents",
    "a red ex-diesel van",
    "a red van, scratch-resistant, with vegan leather",
    "a two-week-old red van",
    "a rust-red van",
    "a red van, I got rid of the rust",
    "a red van, I'll add a spoiler",
    "a red van with every extra apart from a sunroof",
    "a red van parked by a blue sedan",
    "a red van. My other car is a convertible",
  )
  on_a_machine(() => { expect seen_in(car) == "red paint, a van's build" })
}

test "what's said of a part isn't the car's, however the part is joined on" with scenarios {
  car = each(
    "a red van w/ blue lettering",
    "a red van - blue lettering",
    "a red van (blue lettering)",
    "a red van w/ a new clutch",
    "a red van whose clutch is new",
    "a red van full of pink roses",
    "a black-roofed red van",
  )
  on_a_machine(() => { expect seen_in(car) == "red paint, a van's build" })
}

test "an electric car isn't praised for an engine" with scenarios {
  (car, coin) = each(("an electric car", "quarter"), ("a white electric car", "dollar"))
  on_a_machine(() => {
    printed = visit([coin], car, options: "--seed 6")
    expect printed.contains("electric drive.")
    for line in ear.verse_in(printed) {
      expect not [" idle", " exhaust", " engine ", " pump"].any(word => line.contains(word))
    }
  })
}

const unfed = "[EXPIRED] The meter is mute until it's fed. Try \"quarter\".\n"

test "one description replaces another, whatever its marks, compounds and doubts" with scenarios {
  typed = [
    "describe a red van w/ blue lettering",
    "describe a two-week-old rust-red Civic EX diesel",
    "describe a blue van, two doors, red",
    "describe a red van. The radio, spoiler and sunroof are missing. It has a 1.25 in. hitch",
    "describe a white sedan with everything but a sunroof, though it has fins",
    "describe a black-roofed gray wagon, scratch-resistant. My other car is a convertible",
    "describe,no rust",
    "describe big, red Rambler",
    "describe Is it rusty? It has chrome & leather",
    "leave",
  ]
  on_a_machine(() => {
    printed = visit(typed, car: "a small but shiny red Zastava... dice")
    expect printed.count(unfed) == 10
    expect printed.replace(unfed, "").ends_with("""
      The meter takes in: smallness, a shine, red paint, dice.
      The meter takes in: red paint, a van's build.
      The meter takes in: red paint, a diesel.
      The meter takes in: blue paint, a van's build.
      The meter takes in: red paint, a van's build, a tow hitch.
      The meter takes in: white paint, a sedan's lines, fins.
      The meter takes in: gray paint, a wagon's length.
      The meter makes out no details, and loves you anyway. See "features" and "describe".
      The meter takes in: bulk.
      The meter takes in: chrome, leather.
      You drive away, having heard 0 of the 0 lines you paid for.

      """)
  })
}
