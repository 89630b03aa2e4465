// Where a relay's values first differ from those that it should have given.

// Which pair of values it is, and which of their characters, both counted from 0. A side is none if
// its value has already ended.
pub data Difference { pair: Size, at: Size, relayed: Char?, expected: Char? }

// Compares each value with the original's in the same place, for as far as both go.
pub fn from_original(relayed: [Text], original: [Text]) -> Difference? {
  claim (result is none)
    == every pair in 0..min(relayed.size, original.size) { relayed[pair] == original[pair] }

  claim if result is some(found) {
    found.pair < min(relayed.size, original.size)
      and relayed[..found.pair] == original[..found.pair]
      and is_where_they_part(found, relayed[found.pair], original[found.pair])
  }

  pair = relayed.common_prefix(original).size
  within_pair(pair, try relayed.get(pair), try original.get(pair))
}

// Compares each value with the one in the register.
pub fn from_register(relayed: [Text], listed: Str) -> Difference? {
  claim (result is none) == every value in relayed { value == listed }
  claim if result is some(found) {
    found.pair < relayed.size
      and (every value in relayed[..found.pair] { value == listed })
      and is_where_they_part(found, relayed[found.pair], listed)
  }

  pair = try relayed.find_where(value => value != listed)
  within_pair(pair, relayed[pair], listed)
}

fn within_pair(pair: Size, relayed: Str, expected: Str) -> Difference {
  proved require relayed != expected
  claim result.pair == pair and is_where_they_part(result, relayed, expected)

  relayed_chars = relayed.char_list()
  expected_chars = expected.char_list()
  at = relayed_chars.common_prefix(expected_chars).size
  Difference { pair, at, relayed: relayed_chars.get(at), expected: expected_chars.get(at) }
}

// Whether two values agree before a difference, and have its two sides there, which aren't the
// same.
spec fn is_where_they_part(found: Difference, relayed: Str, expected: Str) -> Bool {
  ours = relayed.chars.remaining()
  theirs = expected.chars.remaining()
  found.at <= min(ours.size, theirs.size)
    and ours[..found.at] == theirs[..found.at]
    and found.relayed == ours.get(found.at)
    and found.expected == theirs.get(found.at)
    and found.relayed != found.expected
}
