// Works out how the meter takes what the player says to it.
import ./aside { Occasion }
import ./course { Mood }
import ./marks { PlainLine }
import ./visit { Manner }
import ./wording { is_denial, is_in }

pub table Tone | mood: Mood? | manner: Manner? | occasion: Occasion | reaction: Str {
  kind         | :adored     | :kind           | :flattery          | "The meter blushes."
  sorry        | :hopeful    | :kind           | :apology           | "The meter softens."
  cruel        | :wounded    | :cruel          | :insult            | "The meter flinches."
  faithless    | :wounded    | none            | :rival             | "The meter stiffens."
  curious      | none        | none            | :question          | "The meter ponders."
  plain        | none        | none            | :chatter           | "The meter listens."
}

const kind_words = """
  love adore lovely sweet sweetheart darling dear beautiful handsome gorgeous wonderful good great nice
  best charming brilliant clever cute bravo thanks thank kiss marry missed favorite favourite
  """

const cruel_words = """
  hate shut stop quiet awful terrible horrible bad worst boring ugly stupid idiot annoying rubbish
  junk doggerel creep creepy boo ugh suck sucks
  """

const rivals = """
  garage garages driveway carport valet hydrant mechanic warden lamppost bollard meters carwash
  """

const apologies = "sorry forgive apologies"

pub fn tone_of(line: PlainLine) -> Tone {
  if line.ends_in_question() { return :curious }

  var is_kind = false, is_cruel = false, has_rival = false, is_sorry = false
  var earlier = List<Text>()  // in any clause, for "more than, say, the garage"
  for words in line.clauses() {
    for at, word in words {
      // A denial covers the next three words of its own clause.
      before = words[..at].last_items(3)
      is_denied = before.any(each => is_denial(each))
      is_praise = is_in(kind_words, word)
        or (word == "like" and words.get(at + 1) is some("you" | "it" | "that"))
      if is_praise or is_in(cruel_words, word) {
        if is_praise != is_denied { is_kind = true } else { is_cruel = true }
      }

      is_rival =
        is_in(rivals, word) or (word == "meter" and before.last() is some("other" | "another"))
      if is_rival and not is_denied and not earlier.last_items(3).has("than") { has_rival = true }
      if is_in(apologies, word) and not is_denied { is_sorry = true }
      earlier.push(word)
    }
  }

  if is_cruel { return :cruel }
  if has_rival { return :faithless }
  if is_sorry { return :sorry }
  if is_kind { :kind } else { :plain }
}
