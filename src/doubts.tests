// Ways to mention a feature without saying that the car has it. The * is where the feature goes.
//
// Each has just one word of doubt, so that a test fails if the program forgets any of them.

const denied = """
  no */without */lacking */it lacks */minus */all the extras except */sans */zero */non-*
  neither * nor a flamingo/nor */not */it is never */*: none/nothing is */*-free/free of *
  it isn't */it hasn’t any */it doesn't have */it does not have */it isnt */it doesnt come *
  it hasnt any */I dont have */hardly */barely */scarcely */fake */faux */imitation *
  a lack of */it lacked */excluding */devoid of */everything but */anything but */all but *
  far from */* nowhere/they arent */I havent got */it aint */it cannot take */it cant take *
  it wont take */it didnt come */it wasnt */they werent *
  0 */*: 0/*: nope/* (nil)/apart from */aside from */as opposed to */synthetic */vegan *
  """

const auxiliaries = "ai are ca could did do does had has have is must need should was were wo would"

// A driver may leave out the apostrophe, or type a curly one.
pub const denials: List<Text> = ["no", "not", "never", "cannot"].map(word => copy word)
  + auxiliaries.words().list().flat_map(verb => ["{verb}n't", "{verb}n’t", "{verb}nt"])

const gone = """
  the * is missing/the * is absent/the * is gone/it lost its */* stolen/* removed/* repaired
  * fixed/the * fell/the * came off/I sold the */it was */they were */it had */once */formerly *
  previously */no longer */no more */it used to be */I got rid of the */someone stole the *
  I took out the */I traded in my */originally *
  """

const wished_for = """
  I wish for */I want */it wants */I wanted */I need */it needs */it would be */I'd love *
  it will be */it could be */it should be */it might be */if it is */maybe */perhaps */someday *
  soon */is it *?/it wishes for */wishing for */wanting */needing */it needed */I hope for *
  hoping for */I'll add */I plan to add */I'm planning on */I'm going to get */I dream of *
  """

const another_cars = """
  like a * one/unlike a * one/cheaper than a * one/beside a * one/next to a * one/behind a * one
  near a * one/instead of a * one/towing a * one/pulling a * one/hauling a * one
  parked by a * one/in front of a * one/alongside a * one/between * ones/the size of a * one
  as good as a * one/my other car is */another car has *
  """

pub const forms: List<Text> = [denied, gone, wished_for, another_cars].flat_map(
  group => group.split_in(ascii_set("/\n")).map(form => copy form)
)
  + ["w/o *"]
  + denials.map(denial => "it {denial} *")

// These undo just the one word that they're joined to.
pub const affixes: List<Text> = [
  "ex-*", "former *", "anti-*", "un-*", "de-*", "*-proof", "*-resistant", "* resistant",
  "* protection", "* delete", "*-look", "*-like", "*-effect",
]
