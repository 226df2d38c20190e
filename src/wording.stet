// For the modules that read the player's words.

// Says whether the word is one of those in the list, which has spaces between them.
pub fn is_in(list: Str, word: Str) -> Bool {
  // The search is much quicker than splitting the list, and rules out most words.
  list.contains(word) and list.words().has(word)
}

const denials = """
  no not never cannot aint arent cant couldnt didnt doesnt dont hadnt hasnt havent isnt mustnt neednt
  shouldnt wasnt werent wont wouldnt
  """

pub fn is_denial(word: Str) -> Bool { is_in(denials, word) or word.ends_with("n't") }
