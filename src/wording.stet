// For the modules that read what the player types.

// Says whether the word is one of those in the list, which has spaces between them.
pub fn is_in(list: Str, word: Str) -> Bool { list.words().has(word) }
