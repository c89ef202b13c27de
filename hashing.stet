// Scrambles a word for the tables of pairs, roots and shortcuts, whose keys can hold any value. The
// table of moves gets by with a cheaper hash, as `Moves.first_slot` explains.

// Any of the result's bits can choose a slot, even for words that rise by a fixed step. One round
// isn't enough for that: its results rise by a nearly fixed step too, and if that's near a simple
// fraction of a table, they pile up. `splitmix.mix` would do, but makes a search slower.
pub inline fn mix(word: u64) -> u64 {
  fold(fold(word, 0x9e37_79b9_7f4a_7c15), 0xbf58_476d_1ce4_e5b9)
}

inline fn fold(word: u64, factor: u64) -> u64 { (word *% factor) ^ word.mul_high(factor) }
