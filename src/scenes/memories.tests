// Memory files for the tests to start from. They're fixed text, in the forms that earlier versions
// saved. Never write them afresh with today's code, or nothing would show that those still open.

// These are from before songs were kept.

// ABC 123 left a rhyme hanging.
pub const one_visit: [u8] = embed "memories/one_visit.json"

// The plate was saved with its en dash.
pub const dashed_plate: [u8] = embed "memories/dashed_plate.json"

// LUV 123 left a rhyme hanging, and came twice more without paying. VAN 1 has heard lines too, and
// MUTE hasn't.
pub const unpaid_visits: [u8] = embed "memories/unpaid_visits.json"

// LUV 123 heard a song out, and had kind or cruel words for it.
pub const kind_visit: [u8] = embed "memories/kind_visit.json"
pub const cruel_visit: [u8] = embed "memories/cruel_visit.json"

// These are from before songs could be discarded.

// LUV 123 has heard two songs, and only the second was kept.
pub const one_song_kept: [u8] = embed "memories/one_song_kept.json"

// LUV 123 has four songs, of which the second is unfinished, and CAB 7 has two.
pub const two_collections: [u8] = embed "memories/two_collections.json"

// No version could have saved these.

pub const cut_short: [u8] = embed "memories/cut_short.json"
pub const wordless_song: [u8] = embed "memories/wordless_song.json"
