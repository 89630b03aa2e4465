// Where a relay's values first differ from those that it should have given.

// Which pair of values it is, and which of their characters, both counted from 0. A side is none if
// its value has already ended.
pub data Difference { pair: Size, at: Size, relayed: Char?, expected: Char? }

// Compares each value with the original's in the same place, for as far as both go.
pub fn from_original(relayed: [Text], original: [Text]) -> Difference? {
  pair = relayed.common_prefix(original).size
  within_pair(pair, try relayed.get(pair), try original.get(pair))
}

// Compares each value with the one in the register.
pub fn from_register(relayed: [Text], listed: Str) -> Difference? {
  pair = try relayed.find_where(value => value != listed)
  within_pair(pair, relayed[pair], listed)
}

fn within_pair(pair: Size, relayed: Str, expected: Str) -> Difference {
  relayed_chars = relayed.char_list()
  expected_chars = expected.char_list()
  at = relayed_chars.common_prefix(expected_chars).size
  Difference { pair, at, relayed: relayed_chars.get(at), expected: expected_chars.get(at) }
}
