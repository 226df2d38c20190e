// The things about a car that the meter knows how to praise.

// A word such as "red" or "new" may be said of some part and not of the car, so it counts only
// where it describes the `whole`. A `shape` is a kind of car, and a `part` is something that it
// has.
pub type Scope = whole | shape | part

// `cues` are the words that name it in a description, with _ for a space. `in_verse` is two iambs,
// and says no more about the car than the cues do.
pub table Feature | scope: Scope | label: Str         | in_verse: Str           | cues: Str {
  red             | :whole       | "red paint"        | "your coat of red"      | "red scarlet crimson maroon"
  blue            | :whole       | "blue paint"       | "your coat of blue"     | "blue navy azure"
  green           | :whole       | "green paint"      | "your coat of green"    | "green"
  yellow          | :whole       | "yellow paint"     | "your yellow coat"      | "yellow"
  white           | :whole       | "white paint"      | "your coat of white"    | "white"
  black           | :whole       | "black paint"      | "your coat of black"    | "black"
  silver          | :whole       | "silver paint"     | "your silver coat"      | "silver"
  gray            | :whole       | "gray paint"       | "your coat of gray"     | "gray grey"
  gold            | :whole       | "gold paint"       | "your coat of gold"     | "gold golden"
  orange          | :whole       | "orange paint"     | "your orange coat"      | "orange"
  brown           | :whole       | "brown paint"      | "your coat of brown"    | "brown"
  pink            | :whole       | "pink paint"       | "your coat of pink"     | "pink"
  purple          | :whole       | "purple paint"     | "your purple coat"      | "purple violet"
  beige           | :whole       | "beige paint"      | "your coat of beige"    | "beige tan"
  dirt            | :whole       | "dirt"             | "your veil of grime"    | "dirty muddy dusty filthy mud"
  shine           | :whole       | "a shine"          | "your spotless gleam"   | "shiny clean polished gleaming"
  age             | :whole       | "age"              | "your stately age"      | "old vintage classic ancient"
  youth           | :whole       | "newness"          | "your showroom youth"   | "new"
  small           | :whole       | "smallness"        | "your dainty size"      | "small tiny little compact"
  large           | :whole       | "bulk"             | "your mighty bulk"      | "big huge large enormous"
  electric        | :whole       | "electric drive"   | "your silent volts"     | "electric ev"
  diesel          | :whole       | "a diesel"         | "your diesel breath"    | "diesel"
  manual          | :whole       | "a stick shift"    | "your stick and clutch" | "manual stick_shift"
  loud            | :whole       | "a roar"           | "your mighty roar"      | "loud noisy roaring"
  convertible     | :shape       | "a folding top"    | "your folding top"      | "convertible cabriolet soft_top"
  pickup          | :shape       | "a pickup's bed"   | "your pickup bed"       | "pickup"
  van             | :shape       | "a van's build"    | "your vanly build"      | "van minivan camper"
  hatchback       | :shape       | "a hatchback"      | "your rising hatch"     | "hatchback hatch"
  wagon           | :shape       | "a wagon's length" | "your wagon's length"   | "wagon estate"
  sedan           | :shape       | "a sedan's lines"  | "your decent trunk"     | "sedan saloon"
  suv             | :shape       | "an SUV's height"  | "your lofty stance"     | "suv 4x4"
  rust            | :part        | "rust"             | "your lace of rust"     | "rust rusty rusted rusting"
  dent            | :part        | "a dent"           | "your darling dent"     | "dent dents dented"
  scratch         | :part        | "a scratch"        | "your noble scratch"    | "scratch scratches scratched"
  sunroof         | :part        | "a sunroof"        | "your skylit roof"      | "sunroof moonroof sun_roof"
  spoiler         | :part        | "a spoiler"        | "your spoiler's sweep"  | "spoiler"
  chrome          | :part        | "chrome"           | "your flash of chrome"  | "chrome chromed"
  leather         | :part        | "leather"          | "your leather trim"     | "leather"
  sticker         | :part        | "a sticker"        | "your sticker's wit"    | "sticker stickers decal decals"
  dice            | :part        | "dice"             | "your lucky dice"       | "dice"
  rack            | :part        | "a roof rack"      | "your rooftop rack"     | "roof_rack roofrack"
  hitch           | :part        | "a tow hitch"      | "your trailer hitch"    | "hitch towbar tow_bar"
  radio           | :part        | "a radio"          | "your radio"            | "radio"
  tint            | :part        | "tinted glass"     | "your tinted glass"     | "tinted"
  stripes         | :part        | "stripes"          | "your dashing stripes"  | "stripes striped"
  fins            | :part        | "fins"             | "your sweeping fins"    | "fins tailfins"
  alloys          | :part        | "alloy wheels"     | "your alloy wheels"     | "alloy alloys"
}

pub fn labels(features: [Feature]) -> Text { features.map(feature => feature.label).join(", ") }
