// The rules for the relaying station's details, which a relay has to fill in afresh.
import ./message { Field }
import ./names { sound_keys }
import ./report { Fault }
import ./rules { is_as_listed, is_spelling_like, judges_detail, overlaps }
import ./spelling { loosely_spelled_by, matches_entry }

// An entry in the station list. A ship that relays a call is a station too.
pub data Station { name: Text, call_sign: Text }

// An entry in the vessel register.
pub data Vessel { name: Text, call_sign: Text }

// Judges the values that a relay gives for the station's name, or for its call sign. They have to
// match what's `listed` in its register entry.
pub fn faults(
  field: Field,
  values: [Text],
  listed: Str?,
  is_vessels_own: Bool,
  is_unchanged: Bool,
) -> List<Fault> {
  claim result.is_empty()
    == (listed is some(expected)
      and is_as_listed(field, values, expected)
      and not is_vessels_own
      and not is_unchanged)

  claim judges_detail(result, field, values, listed, is_vessels_own, is_unchanged)

  if values.all(value => value.is_blank()) { return [:missing] }

  var all = register_faults(field, values, listed)
  if is_vessels_own { all.push(:vessels_own) }
  if is_unchanged { all.push(:unchanged) }
  all
}

fn register_faults(field: Field, values: [Text], listed: Str?) -> List<Fault> {
  expected = listed else return [:no_register_entry]
  is_right = values.all(value => matches_entry(field, value, expected))
  if is_right { [] } else { [:differs_from_register(expected)] }
}

// Those of `theirs` that spell one of the call signs, or one that sounds the same.
pub fn spellings_of(call_signs: [Text], theirs: [Text]) -> List<Text> {
  claim result == theirs.filter(words => is_spelling_like(words, call_signs))

  keys = sounds_of(call_signs)
  var found = List<Text>()
  for at, words in theirs {
    invariant found == theirs[..at].filter(said => is_spelling_like(said, call_signs))

    spelled = loosely_spelled_by(words) else continue
    proof keys_decide_overlap(spelled, call_signs, keys)
    if has_sound(keys, spelled) { found.push(words) }
  }

  found
}

// A value sounds like one of the names exactly when it has one of their keys.
proof fn keys_decide_overlap(value: Text, names: [Text], keys: Set<Text>) {
  require not value.is_blank(), value.size <= Size.max_items()
  require every name in names { name.size <= Size.max_items() }
  require every key: Text {
    keys.has(key) == any name in names { not name.is_blank() and sound_keys(name).has(key) }
  }

  claim overlaps([value], names) == any key in sound_keys(value) { keys.has(key) }

  prove sound_keys(value).has(sound_keys(value)[0])
}

// This is looser than the other comparisons, because here it's a match that fails the check. A
// vessel mustn't pass for another station just because its name was logged in capitals.
pub fn any_sound_alike(values: [Text], others: [Text]) -> Bool {
  claim result == overlaps(values, others)

  // No station is taken for the vessel, or for the last sender, when they gave nothing to go by.
  claim if result {
    any other in others { not other.is_blank() }
  }

  if others.is_empty() { return false }
  keys = sounds_of(others)

  // Working out how a value sounds is slow, and most call signs come both as logged and as meant.
  var seen = Set<Text>()
  for at, value in values {
    invariant not overlaps(values[..at], others)
    invariant every earlier: Text {
      if seen.has(earlier) { not overlaps([earlier], others) }
    }

    if value.is_blank() or seen.has(value) { continue }
    proof keys_decide_overlap(value, others, keys)
    if has_sound(keys, value) { return true }
    seen.add(value)
  }

  false
}

fn has_sound(keys: Set<Text>, name: Str) -> Bool {
  claim result == any key in sound_keys(name) { keys.has(key) }

  sound_keys(name).any(key => keys.has(key))
}

// The keys of all the names that aren't blank.
fn sounds_of(names: [Text]) -> Set<Text> {
  claim every key: Text {
    result.has(key) == any name in names { not name.is_blank() and sound_keys(name).has(key) }
  }

  var keys = Set<Text>()
  for name in names {
    if not name.is_blank() { keys.extend(sound_keys(name)) }
  }

  keys
}
