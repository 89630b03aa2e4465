// The rules for the relaying station's details, which a relay has to fill in afresh.
import ./message { Field }
import ./names { has_sound, keys_decide_overlap, sounds_of }
import ./report { Fault }
import ./rules { is_as_listed, is_spelling_like, judges_detail }
import ./spelling { loosely_spelled_by, matches_entry }

// An entry in the station list. A ship that relays a call is a station too.
pub data Station { name: Text, call_sign: Text }

// An entry in the vessel register.
pub data Vessel { name: Text, call_sign: Text }

// Judges the values that a relay gives for the station's name, or for its call sign. They have to
// match what's `listed` in its register entry.
pub fn faults(
  field: Field,
  values: [Text],
  listed: Str?,
  is_vessels_own: Bool,
  is_unchanged: Bool,
) -> List<Fault> {
  claim result.is_empty()
    == (listed is some(expected)
      and is_as_listed(field, values, expected)
      and not is_vessels_own
      and not is_unchanged)

  claim judges_detail(result, field, values, listed, is_vessels_own, is_unchanged)

  if values.all(value => value.is_blank()) { return [:missing] }

  var all = register_faults(field, values, listed)
  if is_vessels_own { all.push(:vessels_own) }
  if is_unchanged { all.push(:unchanged) }
  all
}

fn register_faults(field: Field, values: [Text], listed: Str?) -> List<Fault> {
  expected = listed else return [:no_register_entry]
  is_right = values.all(value => matches_entry(field, value, expected))
  if is_right { [] } else { [:differs_from_register(expected)] }
}

// Those of `theirs` that spell one of the call signs, or one that sounds the same.
pub fn spellings_of(call_signs: [Text], theirs: [Text]) -> List<Text> {
  claim result == theirs.filter(words => is_spelling_like(words, call_signs))

  keys = sounds_of(call_signs)
  var found = List<Text>()
  for at, words in theirs {
    invariant found == theirs[..at].filter(said => is_spelling_like(said, call_signs))

    spelled = loosely_spelled_by(words) else continue
    proof keys_decide_overlap(spelled, call_signs, keys)
    if has_sound(keys, spelled) { found.push(words) }
  }

  found
}
