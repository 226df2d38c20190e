// Splits a description into sentences, and rewrites each phrase that its words alone would mislead.
import ../marks { PlainDescription }
import ../wording { is_in }
import ./vocabulary {
  articles, can_be_adjective, cues, is_color, is_color_or_quality, is_neutral, names_a_car,
  needs_noun,
}

// Only the hyphen tells these from "it came off road racing" or "one door is red".
const hyphenated: List<(Text, Text)> = [
  ("off-white", "white"),
  ("off-road", "off_road"),
  ("one-door", "n_door"),
  ("1-door", "n_door"),
  ("ex-", "ex_ "),  // unlike "Civic EX"
  ("-like", " look"),
]

// Each of these means something that its words don't, taken one at a time.
const idioms: List<(Text, Text)> = [
  ("doesn't have", "without"),
  ("does not have", "without"),
  ("free of", "without"),
  ("w o", "without"),  // typed as "w/o"
  ("w", "with"),
  ("everything but", "except"),
  ("anything but", "except"),
  ("all but", "except"),
  ("far from", "except"),
  ("apart from", "except"),
  ("aside from", "except"),
  ("opposed to", "except"),
  ("took out", "minus"),
  ("going to", "i'll"),
  ("dream of", "i'll"),
  ("parked by", "beside"),
  ("front of", "beside"),
  ("size of", "like"),
  ("other car", "unlike"),
  ("another car", "unlike"),
  ("no longer", "not"),
  ("no more", "not"),
  ("used to", "was"),
  ("and not", ", not"),
  (". or", ", or"),
  ("rust colored", "colored"),
  ("rust coloured", "colored"),
  ("roof rack", "roof_rack"),
  ("sun roof", "sun_roof"),
  ("soft top", "soft_top"),
  ("tow bar", "tow_bar"),
  ("stick shift", "stick_shift"),
  ("manual transmission", "stick_shift"),
  ("manual gearbox", "stick_shift"),
  ("electric blue", "blue"),
  ("light metallic", "light"),
  ("from scratch", "somehow"),
  ("to scratch", "to standard"),
]

const counts = "two three four five six seven eight 2 3 4 5 6 7 8"
const kinds_of_light = "brake dome fog head tail warning"
const bits_of_a_door = "handle handles knobs panel panels pockets"
const units_of_age = "hour day week wk month mo year yr"
const having_a_part = "rimmed roofed seated topped trimmed wheeled"

// These undo the one word beside them, as in "ex-diesel" and "scratch-resistant".
const prefixes = "anti de ex_ former un"
const suffixes = "delete effect look proof proofed proofing protection resistant"

// A comma counts as a word. A question states nothing, so it's left out.
pub fn sentences(description: PlainDescription) -> List<List<Text>> {
  var plain = " {description.words(hyphenated).join(" ")} "
  for (idiom, meaning) in idioms { plain = plain.replace(" {idiom} ", " {meaning} ") }

  read_compounds(plain.words().list())
    .split_where(word => word is "." | "but" | "though" | "although")
    .filter(sentence => not sentence.has("?"))
    .map(sentence => copy sentence)
}

// Makes one word of each phrase whose meaning depends on the words around it.
fn read_compounds(words: [Str]) -> List<Text> {
  var meanings = List<Text>(), at = 0
  while at < words.size {
    (meaning, size) = compound(words[..at], words[at..]) else (words[at], 1)
    meanings.push(meaning)
    at += size
  }

  meanings
}

// What the first few of these words mean together, and how many they are.
fn compound(before: [Str], words: [Str]) -> (Str, Int)? {
  previous = before.last() else "."
  is_apart = previous is "," | "." or names_a_car([copy previous])  // unlike "the back two doors"
  match words {
    ["light", color, ..] if is_color(color) and not is_in(kinds_of_light, previous) => ("pale", 1)
    ["light", ",", color, ..] if is_color(color) and is_in_opening(before) => ("pale", 1)
    ["off", "white", ..] if can_precede_adjective(previous) => ("white", 2)
    ["off", "road", ..] if can_precede_adjective(previous) => ("off_road", 2)
    [_, "door", bit, ..] if is_in(bits_of_a_door, bit) => none
    [count, "door", ..] if is_in(counts, count) => ("n_door", 2)
    [count, "doors"] | [count, "doors", "," | ".", ..] if is_in(counts, count) and is_apart =>
      ("n_doors", 2)
    [count, "wheel", "drive", ..] if is_in(counts, count) or count is "all" | "front" | "rear" =>
      ("n_wheel_drive", 3)
    ["but", next, ..] if can_be_adjective(next) and awaits_noun(before) => ("very", 1)
    ["0", next, ..] if next == "to" or next.to_int() is not none => ("0_to", 1)  // as in "0-60"
    ["as", quality, "as", ..] if quality != "well" => ("like", 3)
    [unit, "old", ..] if is_in(units_of_age, unit.trim_suffix("s")) => ("years", 2)
    ["rust", color, ..] if is_color(color) => ("dark", 1)
    [prefix, cue, ..] if is_in(prefixes, prefix) and cues.has(cue) => ("other", 2)
    [cue, suffix, ..] if is_in(suffixes, suffix) and cues.has(cue) => ("other", 2)
    [cue, part, ..] if is_in(having_a_part, part) and is_color_or_quality(cue) => ("other", 2)
    [color, "striped", ..] if is_color(color) => ("striped", 2)
    ["2wd" | "4wd" | "awd", ..] => ("n_wheel_drive", 1)
    else => none
  }
}

fn can_open(word: Str) -> Bool {
  is_in(articles, word) or word == "," or can_be_adjective(word)
}

// It looks backward, so that a long description isn't read again for each "light".
fn is_in_opening(before: [Str]) -> Bool {
  before.find_last_where(word => not can_open(word)) is none
}

// As "I want a small" does, so the "but" in "a small but shiny van" begins nothing new.
fn awaits_noun(before: [Str]) -> Bool {
  article = before.find_last_where(word => not can_be_adjective(word)) else return false
  is_in(articles, before[article]) and needs_noun(before[article + 1..].map(word => copy word))
}

fn can_precede_adjective(word: Str) -> Bool { word == "." or can_open(word) or is_neutral(word) }
