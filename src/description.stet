// Finds a car's features in the player's description of it. A list in the meter's own words is read
// exactly, and anything else by keywords. Praising something that isn't there is worse than missing
// something that is, so whatever is in doubt is left out.
import ./description/vocabulary {
  articles, can_be_adjective, cues, is_color, is_color_or_quality, is_known, is_make, is_neutral,
  is_part, is_part_adjective, is_shape, joints, names_a_car, needs_noun, part_leads, parts,
}
import ./feature { Feature, Scope }
import ./marks { PlainDescription }
import ./wording { is_denial, is_in }

pub fn features_in(typed: Str) -> List<Feature> { features_of(marks.read_description(typed)) }

// In the order that they're mentioned.
pub fn features_of(plain: PlainDescription) -> List<Feature> {
  listed_in(plain) else guessed_from(plain)
}

// The word that `features` shows for each feature, and its label.
const exact_names: Map<Text, Feature> = Map.of_pairs(Feature.all.flat_map(named => [
  (named.word(), named),
  (named.label.lower_ascii(), named),
]))

// Returns none unless it's only a list of the meter's own words, with commas between.
fn listed_in(plain: PlainDescription) -> List<Feature>? {
  var found = List<Feature>()
  for item in plain.items() { found.push_unique(try exact_names.get(item)) }
  found
}

fn guessed_from(plain: PlainDescription) -> List<Feature> {
  var found = List<Feature>()
  for number, sentence in sentences(plain) {
    var is_opening = number == 0, is_on_parts = false
    certain = certain_part(sentence)
    for phrase in phrases(
      if is_opening { with_name_closed(without_opening_commas(certain)) } else { certain }
    ) {
      // In "a van with big, shiny wheels", the phrase "big" is waiting for its noun.
      if phrase.any(word => is_in(part_leads, word) or is_in(parts, word)) { is_on_parts = true }

      // In "a blue van, two doors, red", the second color may be the doors'.
      if phrase.has("n_doors") and found.any(named => named.scope == :paint) { is_on_parts = true }
      subject = subject_of(phrase, is_opening, is_on_parts)
      for word in phrase {
        if cues.get(word) is some(named) and applies(named.scope, subject, word) {
          found.push_unique(named)
        }
      }

      is_opening = false
    }
  }

  found
}

// Each of these means something that its words don't, taken one at a time.
const idioms: List<(Text, Text)> = [
  ("doesn't have", "without"),
  ("does not have", "without"),
  ("free of", "without"),
  ("w o", "without"),  // typed as "w/o"
  ("w", "with"),
  ("everything but", "except"),
  ("anything but", "except"),
  ("all but", "except"),
  ("far from", "except"),
  ("apart from", "except"),
  ("aside from", "except"),
  ("opposed to", "except"),
  ("took out", "minus"),
  ("going to", "i'll"),
  ("dream of", "i'll"),
  ("parked by", "beside"),
  ("front of", "beside"),
  ("size of", "like"),
  ("other car", "unlike"),
  ("another car", "unlike"),
  ("no longer", "not"),
  ("no more", "not"),
  ("used to", "was"),
  ("and not", ", not"),
  (". or", ", or"),
  ("rust colored", "colored"),
  ("rust coloured", "colored"),
  ("roof rack", "roof_rack"),
  ("sun roof", "sun_roof"),
  ("soft top", "soft_top"),
  ("tow bar", "tow_bar"),
  ("stick shift", "stick_shift"),
  ("manual transmission", "stick_shift"),
  ("manual gearbox", "stick_shift"),
  ("electric blue", "blue"),
  ("light metallic", "light"),
  ("from scratch", "somehow"),
  ("to scratch", "to standard"),
]

// Only the hyphen tells these from "it came off road racing" or "one door is red".
const hyphenated: List<(Text, Text)> = [
  ("off-white", "white"),
  ("off-road", "off_road"),
  ("one-door", "n_door"),
  ("1-door", "n_door"),
  ("ex-", "ex_ "),  // unlike "Civic EX"
  ("-like", " look"),
]

// A comma counts as a word. A question states nothing, so it's left out.
fn sentences(description: PlainDescription) -> List<List<Text>> {
  var plain = " {description.words(hyphenated).join(" ")} "
  for (idiom, meaning) in idioms { plain = plain.replace(" {idiom} ", " {meaning} ") }

  read_compounds(plain.words().list())
    .split_where(word => word is "." | "but" | "though" | "although")
    .filter(sentence => not sentence.has("?"))
    .map(sentence => copy sentence)
}

// Makes one word of each phrase whose meaning depends on the words around it.
fn read_compounds(words: [Str]) -> List<Text> {
  var meanings = List<Text>(), at = 0
  while at < words.size {
    (meaning, size) = compound(words[..at], words[at..]) else (words[at], 1)
    meanings.push(meaning)
    at += size
  }

  meanings
}

const counts = "two three four five six seven eight 2 3 4 5 6 7 8"
const kinds_of_light = "brake dome fog head tail warning"
const bits_of_a_door = "handle handles knobs panel panels pockets"
const units_of_age = "hour day week wk month mo year yr"
const having_a_part = "rimmed roofed seated topped trimmed wheeled"

// These undo the one word beside them, as in "ex-diesel" and "scratch-resistant".
const prefixes = "anti de ex_ former un"
const suffixes = "delete effect look proof proofed proofing protection resistant"

// What the first few of these words mean together, and how many they are.
fn compound(before: [Str], words: [Str]) -> (Str, Int)? {
  previous = before.last() else "."
  is_apart = previous is "," | "." or names_a_car([copy previous])  // unlike "the back two doors"
  match words {
    ["light", color, ..] if is_color(color) and not is_in(kinds_of_light, previous) => ("pale", 1)
    ["light", ",", color, ..] if is_color(color) and is_in_opening(before) => ("pale", 1)
    ["off", "white", ..] if can_precede_adjective(previous) => ("white", 2)
    ["off", "road", ..] if can_precede_adjective(previous) => ("off_road", 2)
    [_, "door", bit, ..] if is_in(bits_of_a_door, bit) => none
    [count, "door", ..] if is_in(counts, count) => ("n_door", 2)
    [count, "doors"] | [count, "doors", "," | ".", ..] if is_in(counts, count) and is_apart =>
      ("n_doors", 2)
    [count, "wheel", "drive", ..] if is_in(counts, count) or count is "all" | "front" | "rear" =>
      ("n_wheel_drive", 3)
    ["but", next, ..] if can_be_adjective(next) and awaits_noun(before) => ("very", 1)
    ["0", next, ..] if next == "to" or next.to_int() is not none => ("0_to", 1)  // as in "0-60"
    ["as", quality, "as", ..] if quality != "well" => ("like", 3)
    [unit, "old", ..] if is_in(units_of_age, unit.trim_suffix("s")) => ("years", 2)
    ["rust", color, ..] if is_color(color) => ("dark", 1)
    [prefix, cue, ..] if is_in(prefixes, prefix) and cues.has(cue) => ("other", 2)
    [cue, suffix, ..] if is_in(suffixes, suffix) and cues.has(cue) => ("other", 2)
    [cue, part, ..] if is_in(having_a_part, part) and is_color_or_quality(cue) => ("other", 2)
    [color, "striped", ..] if is_color(color) => ("striped", 2)
    ["2wd" | "4wd" | "awd", ..] => ("n_wheel_drive", 1)
    else => none
  }
}

fn can_open(word: Str) -> Bool {
  is_in(articles, word) or word == "," or can_be_adjective(word)
}

// It looks backward, so that a long description isn't read again for each "light".
fn is_in_opening(before: [Str]) -> Bool {
  before.find_last_where(word => not can_open(word)) is none
}

// As "I want a small" does, so the "but" in "a small but shiny van" begins nothing new.
fn awaits_noun(before: [Str]) -> Bool {
  article = before.find_last_where(word => not can_be_adjective(word)) else return false
  is_in(articles, before[article]) and needs_noun(before[article + 1..].map(word => copy word))
}

fn can_precede_adjective(word: Str) -> Bool { word == "." or can_open(word) or is_neutral(word) }

// Reads "a big, red Dodge Ram" as "a big red Dodge Ram". The commas stay if the adjectives might
// not share one noun, as in "blue, pink flamingo on the dash" or "a classic, new clutch".
fn without_opening_commas(sentence: [Text]) -> List<Text> {
  comma = sentence.find(",") else return sentence
  article = sentence[..comma].find_last_where(word => is_in(articles, word))
  start = if article is some(at) { at + 1 } else { 0 }
  noun = start + (find_noun(sentence[start..]) else return sentence)
  runs = sentence[start..noun].split_where(word => word == ",")
  name = phrases(sentence[noun..])[0]

  // In "a blue, one-owner Ford", the second adjective is about a part and the first isn't.
  has_inner_part = name.any(word => is_part(word)) and not is_part(name[name.size - 1])
  if runs[runs.size - 1].is_empty() or has_inner_part { return sentence }

  is_awaited = article is not none and runs[..runs.size - 1].all(run => needs_noun(run))
  if not is_awaited and not names_a_car(name) { return sentence }
  sentence[..noun].filter(word => word != ",") + sentence[noun..]
}

// Reads "a red van - blue lettering" as "a red van, blue lettering". Once the car is named, the
// next adjective begins a new phrase, where an unknown word isn't taken for the car's model.
fn with_name_closed(sentence: [Text]) -> List<Text> {
  var is_described = false, is_named = false
  for at, word in phrases(sentence)[0] {
    if is_part(word) { break }
    if is_named and (is_color_or_quality(word) or is_part_adjective(word)) {
      return sentence[..at] + [copy ","] + sentence[at..]
    }

    if is_color_or_quality(word) { is_described = true }

    // "My car is a blue Zastava" has yet to name it at "car".
    is_body = is_shape(word) and not can_be_adjective(word)
    if is_body or (is_described and (is_make(word) or word is "car" | "coupe" | "truck")) {
      is_named = true
    }
  }

  sentence
}

// Where a list of adjectives ends. An unknown word may be one more, unless it follows an adjective
// with no comma between them.
fn find_noun(words: [Text]) -> Int? {
  for at, word in words {
    if word is "," | "and" or can_be_adjective(word) { continue }
    if is_known(word) or (at > 0 and can_be_adjective(words[at - 1])) { return at }
  }

  none
}

// Each phrase but the first begins with the word that joins it on.
fn phrases(sentence: [Text]) -> List<List<Text>> {
  var found: List<List<Text>> = [[]]
  for at, word in sentence {
    // "Red and white stripes" is one phrase.
    is_pair = word == "and"
      and at > 0
      and at + 1 < sentence.size
      and is_color_or_quality(sentence[at - 1])
      and is_color_or_quality(sentence[at + 1])
    if is_in(part_leads, word) or (is_in(joints, word) and not is_pair) { found.push([]) }
    found[found.size - 1].push(word)
  }

  found
}

// These cast doubt on what follows, as in "a red car without rust or dents".
const leading_doubts = """
  no without lack lacked lacking lacks devoid minus except excluding sans zero 0 non neither nor
  fake faux imitation synthetic vegan rid stole traded originally i'll plan planning
  like unlike than beside alongside between next behind near instead towing pulling hauling
  """

// These and the other denials cast doubt on their own phrase too, as in "the radio was stolen".
const wider_doubts = """
  none nil nope nothing nowhere hardly barely scarcely free missing absent
  gone lost stolen removed repaired fixed fell off sold was were had once formerly previously
  wish wishes wishing want wants wanted wanting need needs needed needing hope hoping
  would i'd will could should might if maybe perhaps someday soon
  """

fn casts_doubt(word: Str) -> Bool {
  is_in(leading_doubts, word) or is_in(wider_doubts, word) or is_denial(word)
}

// The start of a sentence, up to where any doubt begins.
fn certain_part(sentence: [Text]) -> [Text] {
  doubt = sentence.find_where(word => casts_doubt(word)) else return sentence
  has_object = sentence.get(doubt + 1) is some(next) and next != ","
  if has_object and is_in(leading_doubts, sentence[doubt]) { return sentence[..doubt] }
  sentence[..start_of_doubted(sentence[..doubt])]
}

// Given the words before a doubt, finds the phrase that it's about, or the whole of a list such as
// "the radio, the dice and the spoiler".
fn start_of_doubted(words: [Text]) -> Int {
  var start = start_of_last_item(words)
  last = words[start..]
  if not last.any(word => word is "and" | "or") or last.any(word => word is "i" | "it" | "it's") {
    return start
  }

  var at = start
  while at > 0 and words[at] == "," {
    end = at
    at = start_of_last_item(words[..end])
    item = words[at..end]

    // "A van with dice, and the radio was stolen" has no list.
    is_apart = words[at] == "with" and words[end + 1] == "and"
    if is_apart or item.any(word => word == "has" or is_make(word) or is_shape(word)) { break }
    if item.any(word => is_part(word)) { start = at }
  }

  start
}

fn start_of_last_item(words: [Text]) -> Int {
  words.find_last_where(word => word is "," | "with") else 0
}

// What a word such as "red" or "new" describes.
type Subject = car | paint | other

// The phrase that opens a description names the car, so only there can an unknown word be taken for
// its make or model.
fn subject_of(phrase: [Text], is_opening: Bool, is_on_parts: Bool) -> Subject {
  is_plain = phrase.all(word => {
    if cues.get(word) is some(named) { return named.scope != :part or is_part_adjective(word) }
    is_neutral(word) or (is_opening and not is_in(parts, word))
  })

  if not is_plain { return :other }
  if phrase.any(word => word is "paint" | "paintwork") { return :paint }
  if is_on_parts and not phrase.any(word => word is "it" | "it's" | "car") { :other } else { :car }
}

fn applies(scope: Scope, subject: Subject, cue: Str) -> Bool {
  match scope {
    :paint => subject != :other
    :whole => subject == :car or cue == "stick_shift"
    :shape | :part => true
  }
}
