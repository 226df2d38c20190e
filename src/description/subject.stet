// Decides whether a word such as "red" or "new" is said of the car, or only of some part.
import ../feature { Feature, Scope }
import ../wording { is_in }
import ./stand_in
import ./vocabulary {
  articles, can_be_adjective, cues, is_color_or_quality, is_known, is_make, is_neutral, is_part,
  is_part_adjective, is_shape, joints, names_a_car, needs_noun, part_leads, parts,
}

// What a word such as "red" or "new" describes.
type Subject = car | paint | other

// The features that these sentences give the car. They must have nothing left in doubt.
pub fn features_stated(sentences: [List<Text>]) -> List<Feature> {
  var found = List<Feature>()
  for number, sentence in sentences {
    var is_opening = number == 0, is_on_parts = false
    for phrase in phrases(
      if is_opening { with_name_closed(without_opening_commas(sentence)) } else { sentence }
    ) {
      // In "a van with big, shiny wheels", the phrase "big" is waiting for its noun.
      if phrase.any(word => is_in(part_leads, word) or is_in(parts, word)) { is_on_parts = true }

      // In "a blue van, two doors, red", the second color may be the doors'.
      if phrase.has(stand_in.n_doors) and found.any(named => named.scope == :paint) {
        is_on_parts = true
      }

      subject = subject_of(phrase, is_opening, is_on_parts)
      for word in phrase {
        if cues.get(word) is some(named) and applies(named.scope, subject, word) {
          found.push_unique(named)
        }
      }

      is_opening = false
    }
  }

  found
}

// Each phrase but the first begins with the word that joins it on.
fn phrases(sentence: [Text]) -> List<List<Text>> {
  var found: List<List<Text>> = [[]]
  for at, word in sentence {
    // "Red and white stripes" is one phrase.
    is_pair = word == "and"
      and at > 0
      and at + 1 < sentence.size
      and is_color_or_quality(sentence[at - 1])
      and is_color_or_quality(sentence[at + 1])
    if is_in(part_leads, word) or (is_in(joints, word) and not is_pair) { found.push([]) }
    found[found.size - 1].push(word)
  }

  found
}

// The phrase that opens a description names the car, so only there can an unknown word be taken for
// its make or model.
fn subject_of(phrase: [Text], is_opening: Bool, is_on_parts: Bool) -> Subject {
  is_plain = phrase.all(word => {
    if cues.get(word) is some(named) { return named.scope != :part or is_part_adjective(word) }
    is_neutral(word) or (is_opening and not is_in(parts, word))
  })

  if not is_plain { return :other }
  if phrase.any(word => word is "paint" | "paintwork") { return :paint }
  if is_on_parts and not phrase.any(word => word is "it" | "it's" | "car") { :other } else { :car }
}

fn applies(scope: Scope, subject: Subject, cue: Str) -> Bool {
  match scope {
    :paint => subject != :other
    :whole => subject == :car or cue == "stick_shift"
    :shape | :part => true
  }
}

// Reads "a big, red Dodge Ram" as "a big red Dodge Ram". The commas stay if the adjectives might
// not share one noun, as in "blue, pink flamingo on the dash" or "a classic, new clutch".
fn without_opening_commas(sentence: [Text]) -> List<Text> {
  comma = sentence.find(",") else return sentence
  article = sentence[..comma].find_last_where(word => is_in(articles, word))
  start = if article is some(at) { at + 1 } else { 0 }
  noun = start + (find_noun(sentence[start..]) else return sentence)
  runs = sentence[start..noun].split_where(word => word == ",")
  name = phrases(sentence[noun..])[0]

  // In "a blue, one-owner Ford", the second adjective is about a part and the first isn't.
  has_inner_part = name.any(word => is_part(word)) and not is_part(name[name.size - 1])
  if runs[runs.size - 1].is_empty() or has_inner_part { return sentence }

  is_awaited = article is not none and runs[..runs.size - 1].all(run => needs_noun(run))
  if not is_awaited and not names_a_car(name) { return sentence }
  sentence[..noun].filter(word => word != ",") + sentence[noun..]
}

// Where a list of adjectives ends. An unknown word may be one more, unless it follows an adjective
// with no comma between them.
fn find_noun(words: [Text]) -> Int? {
  for at, word in words {
    if word is "," | "and" or can_be_adjective(word) { continue }
    if is_known(word) or (at > 0 and can_be_adjective(words[at - 1])) { return at }
  }

  none
}

// Reads "a red van - blue lettering" as "a red van, blue lettering". Once the car is named, the
// next adjective begins a new phrase, where an unknown word isn't taken for the car's model.
fn with_name_closed(sentence: [Text]) -> List<Text> {
  var is_described = false, is_named = false
  for at, word in phrases(sentence)[0] {
    if is_part(word) { break }
    if is_named and (is_color_or_quality(word) or is_part_adjective(word)) {
      return sentence[..at] + [copy ","] + sentence[at..]
    }

    if is_color_or_quality(word) { is_described = true }

    // "My car is a blue Zastava" has yet to name it at "car".
    is_body = is_shape(word) and not can_be_adjective(word)
    if is_body or (is_described and (is_make(word) or word is "car" | "coupe" | "truck")) {
      is_named = true
    }
  }

  sentence
}
