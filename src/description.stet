// Finds a car's features in the player's description of it. A list in the meter's own words is read
// exactly, and anything else by keywords. Praising something that isn't there is worse than missing
// something that is, so whatever is in doubt is left out.
import ./description/doubt
import ./description/rewriting
import ./description/subject
import ./feature { Feature }
import ./marks { PlainDescription }

pub fn features_in(typed: Str) -> List<Feature> { features_of(marks.read_description(typed)) }

// In the order that they're mentioned.
pub fn features_of(plain: PlainDescription) -> List<Feature> {
  listed_in(plain) else guessed_from(plain)
}

// The word that `features` shows for each feature, and its label.
const exact_names: Map<Text, Feature> = Map.of_pairs(Feature.all.flat_map(named => [
  (named.word(), named),
  (named.label.lower_ascii(), named),
]))

// Returns none unless it's only a list of the meter's own words, with commas between.
fn listed_in(plain: PlainDescription) -> List<Feature>? {
  var found = List<Feature>()
  for item in plain.items() { found.push_unique(try exact_names.get(item)) }
  found
}

fn guessed_from(plain: PlainDescription) -> List<Feature> {
  sentences = rewriting.sentences(plain)
  subject.features_stated(sentences.map(sentence => copy doubt.certain_part(sentence)))
}
