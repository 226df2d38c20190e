// What the tests know of each feature. It's written apart from the program's table, so that a slip
// there can't change both.
import ./feature { Feature }

// A driver may say any of the `ways`, and the narrator then gives the `label`. A line of verse is
// about the feature if it has one of the `telltales`.
pub table Detail | label: Str         | ways: Str                                | telltales: Str {
  red            | "red paint"        | "red/scarlet/crimson/maroon"             | "red"
  blue           | "blue paint"       | "blue/navy/azure"                        | "blue"
  green          | "green paint"      | "green"                                  | "green"
  yellow         | "yellow paint"     | "yellow"                                 | "yellow/yellower"
  white          | "white paint"      | "white"                                  | "white/whiter"
  black          | "black paint"      | "black"                                  | "black"
  silver         | "silver paint"     | "silver"                                 | "silver"
  gray           | "gray paint"       | "gray/grey"                              | "gray"
  gold           | "gold paint"       | "gold/golden"                            | "gold"
  orange         | "orange paint"     | "orange"                                 | "orange"
  brown          | "brown paint"      | "brown"                                  | "brown"
  pink           | "pink paint"       | "pink"                                   | "pink/pinker"
  purple         | "purple paint"     | "purple/violet"                          | "purple"
  beige          | "beige paint"      | "beige/tan"                              | "beige"
  dirt           | "dirt"             | "dirty/muddy/dusty/filthy/mud"           | "dirt/grime"
  shine          | "a shine"          | "shiny/clean/polished/gleaming"          | "gleam/your shine"
  age            | "age"              | "old/vintage/classic/ancient"            | "age/old/the years"
  youth          | "newness"          | "new"                                    | "new/youth"
  small          | "smallness"        | "small/tiny/compact"                     | "small/dainty"
  large          | "bulk"             | "big/huge/large/enormous"                | "bulk/grandeur/so vast"
  electric       | "electric drive"   | "electric/EV"                            | "electric/voltage/volts"
  diesel         | "a diesel"         | "diesel"                                 | "diesel"
  manual         | "a stick shift"    | "manual/stick shift/manual transmission" | "clutch/shift"
  loud           | "a roar"           | "loud/noisy/roaring"                     | "roar"
  convertible    | "a folding top"    | "convertible/cabriolet/soft top"         | "top/fold your roof"
  pickup         | "a pickup's bed"   | "pickup"                                 | "pickup"
  van            | "a van's build"    | "van/minivan/camper"                     | "van/vanly"
  hatchback      | "a hatchback"      | "hatchback/hatch"                        | "hatch/hatchback"
  wagon          | "a wagon's length" | "wagon/estate"                           | "wagon"
  sedan          | "a sedan's lines"  | "sedan/saloon"                           | "sedan/trunk"
  suv            | "an SUV's height"  | "SUV/4x4"                                | "suv/lofty"
  rust           | "rust"             | "rust/rusty/rusted/rusting"              | "rust"
  dent           | "a dent"           | "dent/dents/dented"                      | "dent"
  scratch        | "a scratch"        | "scratch/scratches/scratched"            | "scratch"
  sunroof        | "a sunroof"        | "sunroof/moonroof/sun roof"              | "sunroof/skylit"
  spoiler        | "a spoiler"        | "spoiler"                                | "spoiler"
  chrome         | "chrome"           | "chrome/chromed"                         | "chrome"
  leather        | "leather"          | "leather"                                | "leather"
  sticker        | "a sticker"        | "sticker/stickers/decal/decals"          | "sticker"
  dice           | "dice"             | "dice/fuzzy dice"                        | "dice"
  rack           | "a roof rack"      | "roof rack/roof-rack/roofrack"           | "rack"
  hitch          | "a tow hitch"      | "hitch/towbar/tow bar"                   | "hitch"
  radio          | "a radio"          | "radio"                                  | "radio"
  tint           | "tinted glass"     | "tinted"                                 | "tinted"
  stripes        | "stripes"          | "stripes/striped"                        | "stripes"
  fins           | "fins"             | "fins/tailfins"                          | "fins"
  alloys         | "alloy wheels"     | "alloy/alloys"                           | "alloy/alloys"
}

pub fn Detail.feature(self) -> Feature {
  Feature.from_name(@name) else panic("the program has no feature called {@name}")
}

pub fn Detail.wordings(self) -> List<Text> { @ways.split('/').map(way => copy way) }

const telltales: List<(Text, Detail)> =
  Detail.all.flat_map(detail => detail.telltales.split('/').map(words => (" {words} ", detail)))

// The features that a listener would take a line of verse to be about.
pub fn sung_of(line: Str) -> List<Detail> {
  words = " {line.lower_ascii().split_in(ascii_set(" .,;:!?-'")).list().join(" ")} "
  var heard = List<Detail>()
  for (telltale, detail) in telltales {
    if words.contains(telltale) { heard.push_unique(detail) }
  }

  heard
}

test "the program takes no word for a feature but those that are listed here" {
  for detail in Detail.all {
    ways = detail.wordings().map(way => way.lower_ascii().replace(" ", "_"))
    for cue in detail.feature().cues.words() { expect (cue, ways.has(cue)) == (cue, true) }
  }
}

test "the tests know every feature, by its own label" {
  expect Detail.all.map(detail => (detail.name, detail.label))
    == Feature.all.map(known => (known.name, known.label))
}
