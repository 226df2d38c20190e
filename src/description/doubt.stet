// Finds the part of a sentence that's in doubt, because it's denied, wished for or of another car.
import ../wording { is_denial, is_in }
import ./stand_in
import ./vocabulary { is_make, is_part, is_shape }

// These cast doubt on what follows, as in "a red car without rust or dents".
const leading_doubts = """
  no without lack lacked lacking lacks devoid minus except excluding sans zero 0 non neither nor
  fake faux imitation synthetic vegan rid stole traded originally i'll plan planning
  like unlike than beside alongside between next behind near instead towing pulling hauling
  {stand_in.leading_doubt}
  """

// These and the other denials cast doubt on their own phrase too, as in "the radio was stolen".
const wider_doubts = """
  none nil nope nothing nowhere hardly barely scarcely free missing absent
  gone lost stolen removed repaired fixed fell off sold was were had once formerly previously
  wish wishes wishing want wants wanted wanting need needs needed needing hope hoping
  would i'd will could should might if maybe perhaps someday soon {stand_in.wider_doubt}
  """

// The start of a sentence, up to where any doubt begins.
pub fn certain_part(sentence: [Text]) -> [Text] {
  doubt = sentence.find_where(word => casts_doubt(word)) else return sentence
  has_object = sentence.get(doubt + 1) is some(next) and next != ","
  if has_object and is_in(leading_doubts, sentence[doubt]) { return sentence[..doubt] }
  sentence[..start_of_doubted(sentence[..doubt])]
}

fn casts_doubt(word: Str) -> Bool {
  is_in(leading_doubts, word) or is_in(wider_doubts, word) or is_denial(word)
}

// Given the words before a doubt, finds the phrase that it's about, or the whole of a list such as
// "the radio, the dice and the spoiler".
fn start_of_doubted(words: [Text]) -> Int {
  var start = start_of_last_item(words)
  last = words[start..]
  if not last.any(word => word is "and" | "or") or last.any(word => word is "i" | "it" | "it's") {
    return start
  }

  var at = start
  while at > 0 and words[at] == "," {
    end = at
    at = start_of_last_item(words[..end])
    item = words[at..end]

    // "A van with dice, and the radio was stolen" has no list.
    is_apart = words[at] == "with" and words[end + 1] == "and"
    if is_apart or item.any(word => word == "has" or is_make(word) or is_shape(word)) { break }
    if item.any(word => is_part(word)) { start = at }
  }

  start
}

fn start_of_last_item(words: [Text]) -> Int {
  words.find_last_where(word => word is "," | "with") else 0
}
