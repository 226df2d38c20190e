// Splits a description into sentences, and rewrites each phrase whose words would mislead one at a
// time. A phrase becomes a `stand_in`, or else plainer words that mean the same. Those with a _ are
// cues in the table of features.
import ../marks { PlainDescription }
import ../wording { is_in }
import ./stand_in
import ./vocabulary {
  articles, can_be_adjective, cues, is_color, is_color_or_quality, is_neutral, names_a_car,
  needs_noun,
}

// Only the hyphen tells these from "it came off road racing" or "one door is red".
const hyphenated: List<(Text, Text)> = [
  ("off-white", "white"),
  ("off-road", stand_in.off_road),
  ("one-door", stand_in.n_door),
  ("1-door", stand_in.n_door),
  ("ex-", "{stand_in.prefix} "),  // unlike "Civic EX"
  ("-like", " {stand_in.suffix}"),
]

// Each of these means something that its words don't, taken one at a time. They're replaced in this
// order, so "and no longer" becomes "and not" and then ", not".
const idioms: List<(Text, Text)> = [
  ("doesn't have", stand_in.leading_doubt),
  ("does not have", stand_in.leading_doubt),
  ("free of", stand_in.leading_doubt),
  ("w o", stand_in.leading_doubt),  // typed as "w/o"
  ("w", "with"),
  ("everything but", stand_in.leading_doubt),
  ("anything but", stand_in.leading_doubt),
  ("all but", stand_in.leading_doubt),
  ("far from", stand_in.leading_doubt),
  ("apart from", stand_in.leading_doubt),
  ("aside from", stand_in.leading_doubt),
  ("opposed to", stand_in.leading_doubt),
  ("took out", stand_in.leading_doubt),
  ("going to", stand_in.leading_doubt),
  ("dream of", stand_in.leading_doubt),
  ("parked by", stand_in.leading_doubt),
  ("front of", stand_in.leading_doubt),
  ("size of", stand_in.leading_doubt),
  ("other car", stand_in.leading_doubt),
  ("another car", stand_in.leading_doubt),
  ("no longer", "not"),
  ("no more", "not"),
  ("used to", stand_in.wider_doubt),
  ("and not", ", not"),
  (". or", ", or"),
  ("rust colored", stand_in.adjective),
  ("rust coloured", stand_in.adjective),
  ("roof rack", "roof_rack"),
  ("sun roof", "sun_roof"),
  ("soft top", "soft_top"),
  ("tow bar", "tow_bar"),
  ("stick shift", "stick_shift"),
  ("manual transmission", "stick_shift"),
  ("manual gearbox", "stick_shift"),
  ("electric blue", "blue"),
  ("light metallic", "light"),
  ("from scratch", stand_in.unknown),
  ("to scratch", "to {stand_in.unknown}"),
]

const counts = "two three four five six seven eight 2 3 4 5 6 7 8"
const kinds_of_light = "brake dome fog head tail warning"
const bits_of_a_door = "handle handles knobs panel panels pockets"
const units_of_age = "hour day week wk month mo year yr"
const having_a_part = "rimmed roofed seated topped trimmed wheeled"

// These undo the one word beside them, as in "ex-diesel" and "scratch-resistant".
const prefixes = "anti de former un {stand_in.prefix}"
const suffixes = "delete effect look proof proofed proofing protection resistant {stand_in.suffix}"

// A comma counts as a word. A question states nothing, so it's left out.
pub fn sentences(description: PlainDescription) -> List<List<Text>> {
  var plain = " {description.words(hyphenated).join(" ")} "
  for (idiom, meaning) in idioms { plain = plain.replace(" {idiom} ", " {meaning} ") }

  read_compounds(plain.words().list())
    .split_where(word => word is "." | "but" | "though" | "although")
    .filter(sentence => not sentence.has("?"))
    .map(sentence => copy sentence)
}

// Makes one word of each phrase whose meaning depends on the words around it.
fn read_compounds(words: [Str]) -> List<Text> {
  var meanings = List<Text>(), at = 0
  while at < words.size {
    (meaning, size) = compound(words[..at], words[at..]) else (words[at], 1)
    meanings.push(meaning)
    at += size
  }

  meanings
}

// What the first few of these words mean together, and how many they are.
fn compound(before: [Str], words: [Str]) -> (Str, Int)? {
  previous = before.last() else "."
  is_apart = previous is "," | "." or names_a_car([copy previous])  // unlike "the back two doors"
  match words {
    ["light", color, ..] if is_color(color) and not is_in(kinds_of_light, previous) =>
      (stand_in.adjective, 1)
    ["light", ",", color, ..] if is_color(color) and is_in_opening(before) =>
      (stand_in.adjective, 1)
    ["off", "white", ..] if can_precede_adjective(previous) => ("white", 2)
    ["off", "road", ..] if can_precede_adjective(previous) => (stand_in.off_road, 2)
    [_, "door", bit, ..] if is_in(bits_of_a_door, bit) => none
    [count, "door", ..] if is_in(counts, count) => (stand_in.n_door, 2)
    [count, "doors"] | [count, "doors", "," | ".", ..] if is_in(counts, count) and is_apart =>
      (stand_in.n_doors, 2)
    [count, "wheel", "drive", ..] if is_in(counts, count) or count is "all" | "front" | "rear" =>
      (stand_in.n_wheel_drive, 3)
    ["but", next, ..] if can_be_adjective(next) and awaits_noun(before) => (stand_in.adjective, 1)
    // The 0 in "0-60" denies nothing.
    ["0", next, ..] if next == "to" or next.to_int() is not none => (stand_in.unknown, 1)
    ["as", quality, "as", ..] if quality != "well" => (stand_in.leading_doubt, 3)
    [unit, "old", ..] if is_in(units_of_age, unit.trim_suffix("s")) => (stand_in.unknown, 2)
    ["rust", color, ..] if is_color(color) => (stand_in.adjective, 1)
    [prefix, cue, ..] if is_in(prefixes, prefix) and cues.has(cue) => (stand_in.unknown, 2)
    [cue, suffix, ..] if is_in(suffixes, suffix) and cues.has(cue) => (stand_in.unknown, 2)
    [cue, part, ..] if is_in(having_a_part, part) and is_color_or_quality(cue) =>
      (stand_in.unknown, 2)
    [color, "striped", ..] if is_color(color) => ("striped", 2)
    ["2wd" | "4wd" | "awd", ..] => (stand_in.n_wheel_drive, 1)
    else => none
  }
}

fn can_open(word: Str) -> Bool {
  is_in(articles, word) or word == "," or can_be_adjective(word)
}

// It looks backward, so that a long description isn't read again for each "light".
fn is_in_opening(before: [Str]) -> Bool {
  before.find_last_where(word => not can_open(word)) is none
}

// As "I want a small" does, so the "but" in "a small but shiny van" begins nothing new.
fn awaits_noun(before: [Str]) -> Bool {
  article = before.find_last_where(word => not can_be_adjective(word)) else return false
  is_in(articles, before[article]) and needs_noun(before[article + 1..].map(word => copy word))
}

fn can_precede_adjective(word: Str) -> Bool { word == "." or can_open(word) or is_neutral(word) }
