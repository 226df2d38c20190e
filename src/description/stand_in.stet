// Words that `rewriting` puts in place of a phrase. Each has its effect only by being in one list,
// which names it from here. Nobody can type one, since a typed _ is read as emphasis.

// These are in the lists of the same names in `doubt`.
pub const leading_doubt = "leading_doubt"
pub const wider_doubt = "wider_doubt"

// These are in the `prefixes` and the `suffixes` of `rewriting`.
pub const prefix = "a_prefix"
pub const suffix = "a_suffix"

// This is one of the `idle_adjectives` in `vocabulary`, so it keeps a run of adjectives going.
pub const adjective = "an_adjective"

// These are the `builds` in `vocabulary`, which describe the whole car and not a door or a wheel.
pub const n_door = "n_door"    // as in "a four-door van"
pub const n_doors = "n_doors"  // as in "a van, four doors"
pub const n_wheel_drive = "n_wheel_drive"
pub const off_road = "off_road"

// This is in no list. Like any word that the meter doesn't know, it states no feature.
pub const unknown = "unknown_word"
