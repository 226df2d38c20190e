// Finds a car's features in the player's description of it. Praising something that isn't there is
// worse than missing something that is, so whatever is in doubt is left out.
import ./feature { Feature, Scope }
import ./wording { is_in }

// In the order that they're mentioned.
pub fn features_in(description: Str) -> List<Feature> {
  var found = List<Feature>()
  for number, sentence in sentences(description) {
    var is_opening = number == 0, is_on_parts = false
    for phrase in phrases(certain_part(sentence)) {
      // In "a van with big, shiny wheels", the phrase "big" is waiting for its noun.
      if phrase.any(word => is_in(part_leads, word) or is_in(parts, word)) { is_on_parts = true }
      subject = subject_of(phrase, is_opening, is_on_parts)
      for word in phrase {
        if cues.get(word) is some(named) and applies(named.scope, subject, word) {
          found.push_unique(named)
        }
      }

      is_opening = false
    }
  }

  found
}

const cues: Map<Text, Feature> =
  Map.of_pairs(Feature.all.flat_map(named => named.cues.words().map(cue => (copy cue, named))))

// Each of these means something that its words don't, taken one at a time.
const idioms: List<(Text, Text)> = [
  ("doesn't have", "without"),
  ("does not have", "without"),
  ("free of", "without"),
  ("no longer", "not"),
  ("no more", "not"),
  ("used to", "was"),
  ("and not", ", not"),
  ("rust colored", "colored"),
  ("rust coloured", "colored"),
  ("rust proof", "proof"),
  ("years old", "years"),
  ("year old", "years"),
  ("months old", "months"),
  ("days old", "days"),
  ("roof rack", "roof_rack"),
  ("sun roof", "sun_roof"),
  ("soft top", "soft_top"),
  ("tow bar", "tow_bar"),
  ("stick shift", "stick_shift"),
  ("manual transmission", "stick_shift"),
  ("manual gearbox", "stick_shift"),
  ("electric blue", "blue"),
  ("from scratch", "somehow"),
  ("to scratch", "to standard"),
]

// A comma counts as a word. A question states nothing, so it's left out.
fn sentences(description: Str) -> List<List<Text>> {
  var spaced = ""
  for letter in description.lower_ascii().replace("’", "'").chars {
    match letter {
      '.' | ';' | '!' => spaced.add(" . ")
      '?' => spaced.add(" ? . ")
      ',' | '&' => spaced.add(" , ")
      '-' | '–' | '—' | ':' | '/' | '(' | ')' | '"' => spaced.add(" ")
      else => spaced.push_char(letter)
    }
  }

  var plain = " {spaced.words().list().join(" ")} "
  for (idiom, meaning) in idioms { plain = plain.replace(" {idiom} ", " {meaning} ") }

  words = plain.words().map(word => copy word)
  words
    .split_where(word => word is "." | "but" | "though" | "although")
    .filter(sentence => not sentence.has("?"))
    .map(sentence => copy sentence)
}

const part_leads = "with has featuring carrying"
const joints = ", and plus from on under at for"

// Each phrase but the first begins with the word that joins it on.
fn phrases(sentence: [Text]) -> List<List<Text>> {
  var found: List<List<Text>> = [[]]
  for at, word in sentence {
    // "Red and white stripes" is one phrase.
    is_pair = word == "and"
      and at > 0
      and at + 1 < sentence.size
      and needs_subject(sentence[at - 1])
      and needs_subject(sentence[at + 1])
    if is_in(part_leads, word) or (is_in(joints, word) and not is_pair) { found.push([]) }
    found[found.size - 1].push(word)
  }

  found
}

fn needs_subject(word: Str) -> Bool { cues.get(word)?.scope is some(:paint | :whole) }

// These cast doubt on what follows, as in "a red car without rust or dents".
const leading_doubts = """
  no without lacking lacks minus except sans zero non neither nor fake faux
  like unlike than beside next behind near instead towing
  """

// These cast doubt on their own phrase too, as in "the radio was stolen".
const wider_doubts = """
  not never none nothing isnt doesnt hasnt dont hardly barely scarcely free missing absent gone lost
  stolen removed repaired fixed fell off sold was were had once formerly previously
  wish want wants wanted need needs would i'd will could should might if maybe perhaps someday soon
  """

fn casts_doubt(word: Str) -> Bool {
  is_in(leading_doubts, word) or is_in(wider_doubts, word) or word.ends_with("n't")
}

// The start of a sentence, up to where any doubt begins.
fn certain_part(sentence: [Text]) -> [Text] {
  doubt = sentence.find_where(word => casts_doubt(word)) else return sentence
  has_object = sentence.get(doubt + 1) is some(next) and next != ","
  if has_object and is_in(leading_doubts, sentence[doubt]) { return sentence[..doubt] }
  sentence[..sentence[..doubt].find_last_where(word => word is "," | "with") else 0]
}

const parts = """
  seat seats interior inside upholstery dash dashboard carpet mats wheel wheels tire tires tyre
  tyres rims hubcaps door doors window windows windshield windscreen mirror mirrors roof top hood
  bonnet trunk boot bumper bumpers fender light lights headlights plate plates trim flaps horn
  engine motor transmission gearbox battery brakes locks wipers exhaust stereo speakers trailer
  owner driver dog
  """

const plain_words = """
  a an the my it it's its is she's he's all very quite rather really so bit of in still brand
  bright dark pale deep metallic matte lovely nice beautiful battered beat up trusty fast slow
  covered car auto automobile vehicle truck coupe body paint paintwork painted job color colour
  colored coloured little audi bmw chevy fiat ford honda hyundai jeep kia mazda mercedes mini
  nissan peugeot renault saab subaru tesla toyota volkswagen volvo vw beetle civic corolla mustang
  """

// What a word such as "red" or "new" describes.
type Subject = car | paint | other

// The phrase that opens a description names the car, so only there can an unknown word be taken for
// its make or model.
fn subject_of(phrase: [Text], is_opening: Bool, is_on_parts: Bool) -> Subject {
  is_plain = phrase.all(word => {
    if cues.get(word) is some(named) { return named.scope != :part or is_adjective(word) }
    is_in(plain_words, word)
      or is_in(joints, word)
      or is_in(part_leads, word)
      or (is_opening and not is_in(parts, word))
  })

  if not is_plain { return :other }
  if phrase.any(word => word is "paint" | "paintwork") { return :paint }
  if is_on_parts and not phrase.any(word => word is "it" | "it's" | "car") { :other } else { :car }
}

fn applies(scope: Scope, subject: Subject, cue: Str) -> Bool {
  match scope {
    :paint => subject != :other
    :whole => subject == :car or cue == "stick_shift"
    :shape | :part => true
  }
}

fn is_adjective(cue: Str) -> Bool {
  cue is "rusty" | "rusted" | "rusting" | "dented" | "scratched" | "striped"
}
