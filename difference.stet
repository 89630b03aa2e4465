// Where a relay's values first differ from those that it should have given.
import ./message { Field }
import ./spelling { matches_entry, spelled_by }
import ./station_rules { is_confirmed }

// Which pair of values it is, and which of their characters, both counted from 0. A side is none if
// its value has already ended.
pub data Difference { pair: Size, at: Size, relayed: Char?, expected: Char? }

// Compares each value with the original's in the same place, for as far as both go.
pub fn from_original(relayed: [Text], original: [Text]) -> Difference? {
  claim (result is none)
    == every pair in 0..min(relayed.size, original.size) { relayed[pair] == original[pair] }

  claim if result is some(found) {
    found.pair < min(relayed.size, original.size)
      and relayed[..found.pair] == original[..found.pair]
      and is_where_they_part(found, relayed[found.pair], original[found.pair])
  }

  pair = relayed.common_prefix(original).size
  within_pair(pair, try relayed.get(pair), try original.get(pair))
}

// Compares the first value that doesn't match the register with the one there. If it's a spelled
// call sign, its characters say nothing about where it's wrong, so there's no difference to point
// to.
pub fn from_register(field: Field, relayed: [Text], listed: Str) -> Difference? {
  claim (result is none)
    == match relayed.find_where(value => not is_confirmed(field, value, listed)) {
      some(first) => field == :station_call_sign and spelled_by(relayed[first]) is not none
      none => true
    }

  claim if result is some(found) {
    found.pair < relayed.size
      and (every value in relayed[..found.pair] { is_confirmed(field, value, listed) })
      and not is_confirmed(field, relayed[found.pair], listed)
      and is_where_they_part(found, relayed[found.pair], listed)
  }

  pair = try relayed.find_where(value => not matches_entry(field, value, listed))
  if field == :station_call_sign and spelled_by(relayed[pair]) is not none { return none }
  within_pair(pair, relayed[pair], listed)
}

fn within_pair(pair: Size, relayed: Str, expected: Str) -> Difference {
  proved require relayed != expected
  claim result.pair == pair and is_where_they_part(result, relayed, expected)

  relayed_chars = relayed.char_list()
  expected_chars = expected.char_list()
  at = relayed_chars.common_prefix(expected_chars).size
  Difference { pair, at, relayed: relayed_chars.get(at), expected: expected_chars.get(at) }
}

// Whether two values agree before a difference, and have its two sides there, which aren't the
// same.
spec fn is_where_they_part(found: Difference, relayed: Str, expected: Str) -> Bool {
  ours = relayed.chars.remaining()
  theirs = expected.chars.remaining()
  found.at <= min(ours.size, theirs.size)
    and ours[..found.at] == theirs[..found.at]
    and found.relayed == ours.get(found.at)
    and found.expected == theirs.get(found.at)
    and found.relayed != found.expected
}
