// The words that a description is read by, and what kind of word each is.
import ../feature { Feature }
import ../wording { is_in }
import ./stand_in

// The words that state a feature.
pub const cues: Map<Text, Feature> =
  Map.of_pairs(Feature.all.flat_map(named => named.cues.words().map(cue => (copy cue, named))))

pub const articles = "a an the my our this"

// These begin a phrase about a part.
pub const part_leads = "with has featuring carrying whose"

// These begin a phrase too, which may be about anything.
pub const joints = ", and plus from on under at for"

const neutral_words = """
  a an the my it it's its is she's he's all bit of in still covered car auto automobile vehicle truck
  coupe automatic body paint paintwork job color colour finish livery
  """

const part_adjectives = "rusty rusted rusting dented scratched striped"

// These state no feature.
const idle_adjectives = """
  very quite rather really so brand bright dark pale deep metallic matte painted colored coloured
  battered beat beautiful boxy cheap cool cute dear elegant fancy fast gorgeous handsome heavy little
  long lovely low nice pretty reliable rugged shabby sleek slow sporty sturdy stylish sweet tall
  trusty ugly up used wide {stand_in.adjective}
  """

const builds = "{stand_in.n_door} {stand_in.n_doors} {stand_in.n_wheel_drive} {stand_in.off_road}"

pub const parts = """
  seat seats interior inside upholstery dash dashboard carpet mats wheel wheels tire tires tyre
  tyres rims hubcaps door doors window windows windshield windscreen mirror mirrors roof top hood
  bonnet trunk boot bumper bumpers fender light lights headlights plate plates trim flaps horn
  engine motor transmission gearbox battery brakes locks wipers exhaust stereo speakers trailer
  owner driver dog
  """

// Makes and models. An everyday one is taken for the car wherever it comes, and the others only at
// the start of a description, since "a van, red Ferrari on the dash" has a toy.
const everyday_makes = """
  audi bmw chevy fiat ford honda hyundai jeep kia mazda mercedes mini nissan peugeot renault saab
  subaru tesla toyota volkswagen volvo vw beetle civic corolla mustang
  """

const other_makes = """
  acura alfa bentley buick cadillac chevrolet chrysler citroen datsun dodge ferrari gmc hummer
  infiniti jaguar lexus lincoln mitsubishi oldsmobile opel plymouth pontiac porsche ram rivian skoda
  suzuki vauxhall accord camaro camry corvette miata prius silverado wrangler
  """

// With one of these, a make or a shape doesn't name a car.
const trinkets = "badge badges emblem keychain keyring logo toy"

// Says whether the word may be an adjective of any kind.
pub fn can_be_adjective(word: Str) -> Bool {
  is_color_or_quality(word)
    or is_part_adjective(word)
    or is_in(idle_adjectives, word)
    or can_stand_for_a_car(word)
}

// As "red" and "new" are. Such a cue counts only if it's said of the car, and not of a part.
pub fn is_color_or_quality(word: Str) -> Bool { cues.get(word)?.scope is some(:paint | :whole) }

// As "rusty" is. Such a cue says that the car has a part, without being a noun for one.
pub fn is_part_adjective(word: Str) -> Bool { is_in(part_adjectives, word) }

// Says whether the word may be an adjective or the car itself, as in "a classic" or "a 911".
fn can_stand_for_a_car(word: Str) -> Bool {
  is_in(builds, word)
    or word is "4x4" | "classic" | "compact" | "convertible" | "diesel" | "electric" | "ev"
      | "manual"
    or word.to_int() is not none
}

pub fn is_color(word: Str) -> Bool { cues.get(word)?.scope == :paint }

pub fn is_shape(word: Str) -> Bool { cues.get(word)?.scope == :shape }

pub fn is_part(word: Str) -> Bool {
  is_in(parts, word) or (cues.get(word)?.scope == :part and not is_part_adjective(word))
}

pub fn is_make(word: Str) -> Bool { is_in(everyday_makes, word) or is_in(other_makes, word) }

// Says whether the word can stand beside a color without suggesting that it's something else's. It
// needn't be an adjective, and it states no feature.
pub fn is_neutral(word: Str) -> Bool {
  is_in(neutral_words, word)
    or is_in(idle_adjectives, word)
    or is_in(builds, word)
    or is_in(everyday_makes, word)
    or is_in(joints, word)
    or is_in(part_leads, word)
    or word.to_int() is some(1900..=2099)
}

pub fn is_known(word: Str) -> Bool {
  cues.has(word) or is_neutral(word) or is_part(word) or is_make(word)
}

// Says whether these words, after an article, are sure to be adjectives with a noun still to come.
pub fn needs_noun(run: [Text]) -> Bool {
  last = run.last() else return false
  if run is ["little", _, ..] { return false }  // as in "a little rusty"
  run.all(word => word == "and" or can_be_adjective(word)) and not can_stand_for_a_car(last)
}

// As "Dodge Ram" and "delivery van" do, and "Honda engine" doesn't.
pub fn names_a_car(words: [Text]) -> Bool {
  last = words.last() else return false
  is_body = is_shape(last) or last is "coupe" | "truck"
  (is_make(words[0]) or is_body) and not words.any(word => is_part(word) or is_in(trinkets, word))
}
