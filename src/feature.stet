// The things about a car that the meter knows how to praise.

// A word such as "red" or "new" may be said of some part, so it counts only where it describes the
// `paint` or the `whole` car. A `shape` is a kind of car, and a `part` is something that it has.
pub type Scope = paint | whole | shape | part

// `cues` are the words that name it in a description, with _ for a space. `in_verse` is two iambs,
// and says no more about the car than the cues do.
pub table Feature | scope: Scope | label: Str         | in_verse: Str           | cues: Str {
  red             | :paint       | "red paint"        | "your coat of red"      | "red scarlet crimson maroon"
  blue            | :paint       | "blue paint"       | "your coat of blue"     | "blue navy azure"
  green           | :paint       | "green paint"      | "your coat of green"    | "green"
  yellow          | :paint       | "yellow paint"     | "your yellow coat"      | "yellow"
  white           | :paint       | "white paint"      | "your coat of white"    | "white"
  black           | :paint       | "black paint"      | "your coat of black"    | "black"
  silver          | :paint       | "silver paint"     | "your silver coat"      | "silver"
  gray            | :paint       | "gray paint"       | "your coat of gray"     | "gray grey"
  gold            | :paint       | "gold paint"       | "your coat of gold"     | "gold golden"
  orange          | :paint       | "orange paint"     | "your orange coat"      | "orange"
  brown           | :paint       | "brown paint"      | "your coat of brown"    | "brown"
  pink            | :paint       | "pink paint"       | "your coat of pink"     | "pink"
  purple          | :paint       | "purple paint"     | "your purple coat"      | "purple violet"
  beige           | :paint       | "beige paint"      | "your coat of beige"    | "beige tan"
  dirt            | :whole       | "dirt"             | "your veil of grime"    | "dirty muddy dusty filthy mud"
  shine           | :whole       | "a shine"          | "your spotless gleam"   | "shiny clean polished gleaming"
  age             | :whole       | "age"              | "your stately age"      | "old vintage classic ancient"
  youth           | :whole       | "newness"          | "your showroom youth"   | "new"
  small           | :whole       | "smallness"        | "your dainty size"      | "small tiny compact"
  large           | :whole       | "bulk"             | "your mighty bulk"      | "big huge large enormous"
  electric        | :whole       | "electric drive"   | "your silent volts"     | "electric ev"
  diesel          | :shape       | "a diesel"         | "your diesel breath"    | "diesel"
  manual          | :whole       | "a stick shift"    | "your stick and clutch" | "manual stick_shift"
  loud            | :whole       | "a roar"           | "your mighty roar"      | "loud noisy roaring"
  convertible     | :shape       | "a folding top"    | "your folding top"      | "convertible cabriolet soft_top"
  pickup          | :shape       | "a pickup's bed"   | "your pickup bed"       | "pickup"
  van             | :shape       | "a van's build"    | "your vanly build"      | "van minivan camper"
  hatchback       | :shape       | "a hatchback"      | "your rising hatch"     | "hatchback hatch"
  wagon           | :shape       | "a wagon's length" | "your wagon's length"   | "wagon estate"
  sedan           | :shape       | "a sedan's lines"  | "your decent trunk"     | "sedan saloon"
  suv             | :shape       | "an SUV's height"  | "your lofty stance"     | "suv 4x4"
  rust            | :part        | "rust"             | "your lace of rust"     | "rust rusty rusted rusting"
  dent            | :part        | "a dent"           | "your darling dent"     | "dent dents dented"
  scratch         | :part        | "a scratch"        | "your noble scratch"    | "scratch scratches scratched"
  sunroof         | :part        | "a sunroof"        | "your skylit roof"      | "sunroof moonroof sun_roof"
  spoiler         | :part        | "a spoiler"        | "your spoiler's sweep"  | "spoiler"
  chrome          | :part        | "chrome"           | "your flash of chrome"  | "chrome chromed"
  leather         | :part        | "leather"          | "your leather trim"     | "leather"
  sticker         | :part        | "a sticker"        | "your sticker's wit"    | "sticker stickers decal decals"
  dice            | :part        | "dice"             | "your lucky dice"       | "dice"
  rack            | :part        | "a roof rack"      | "your rooftop rack"     | "roof_rack roofrack"
  hitch           | :part        | "a tow hitch"      | "your trailer hitch"    | "hitch towbar tow_bar"
  radio           | :part        | "a radio"          | "your radio"            | "radio"
  tint            | :part        | "tinted glass"     | "your tinted glass"     | "tinted"
  stripes         | :part        | "stripes"          | "your dashing stripes"  | "stripes striped"
  fins            | :part        | "fins"             | "your sweeping fins"    | "fins tailfins"
  alloys          | :part        | "alloy wheels"     | "your alloy wheels"     | "alloy alloys"
}

// The one cue that `features` shows.
pub fn Feature.word(self) -> Text { @cues.cut(' ').0.replace("_", " ") }

pub fn labels(features: [Feature]) -> Text { features.map(feature => feature.label).join(", ") }
