// The rules for the relaying station's details, which a relay has to fill in afresh.
import ./message { Field }
import ./names { sound_keys }
import ./report { Fault }
import ./rules { is_as_listed, is_spelling_like, judges_detail, overlaps }
import ./spelling { matches_entry, spelled_by }

// An entry in the station list. A ship that relays a call is a station too.
pub data Station { name: Text, call_sign: Text }

// An entry in the vessel register.
pub data Vessel { name: Text, call_sign: Text }

// Judges the values that a relay gives for the station's name, or for its call sign. They have to
// match what's `listed` in its register entry. `heard` has every form of the detail, and none can
// be the `vessels_own` or the `previous` sender's.
pub fn faults(
  field: Field,
  given: [Text],
  heard: [Text],
  listed: Str?,
  vessels_own: [Text],
  previous: [Text],
) -> List<Fault> {
  claim result.is_empty()
    == (listed is some(expected)
      and is_as_listed(field, given, expected)
      and not overlaps(heard, vessels_own)
      and not overlaps(heard, previous))

  claim judges_detail(
    result,
    field,
    given,
    listed,
    overlaps(heard, vessels_own),
    overlaps(heard, previous),
  )

  // No station is taken for the vessel, or for the last sender, when they gave nothing to go by.
  claim if result.has(:vessels_own) {
    any own in vessels_own { not own.is_blank() }
  }

  claim if result.has(:unchanged) {
    any sender in previous { not sender.is_blank() }
  }

  if given.all(value => value.is_blank()) { return [:missing] }

  var found = register_faults(field, given, listed)
  if any_sound_alike(heard, vessels_own) { found.push(:vessels_own) }
  if any_sound_alike(heard, previous) { found.push(:unchanged) }
  found
}

fn register_faults(field: Field, given: [Text], listed: Str?) -> List<Fault> {
  expected = listed else return [:no_register_entry]
  is_right = given.all(value => matches_entry(field, value, expected))
  if is_right { [] } else { [:differs_from_register(expected)] }
}

// Whether some words spell this call sign, or one that sounds the same.
pub fn could_spell(words: Str, call_sign: Text) -> Bool {
  claim result == is_spelling_like(words, call_sign)

  spelled_by(words) is some(spelled) and any_sound_alike([spelled], [call_sign])
}

// This is looser than the other comparisons, because here it's a match that fails the check. A
// vessel mustn't pass for another station just because its name was logged in capitals.
fn any_sound_alike(given: [Text], others: [Text]) -> Bool {
  claim result == overlaps(given, others)

  keys = sounds_of(others)
  given.any(value => not value.is_blank() and has_sound(keys, value))
}

fn has_sound(keys: Set<Text>, name: Str) -> Bool {
  claim result == any key in sound_keys(name) { keys.has(key) }

  sound_keys(name).any(key => keys.has(key))
}

// The keys of all the names that aren't blank.
fn sounds_of(names: [Text]) -> Set<Text> {
  claim every key: Text {
    result.has(key) == any name in names { not name.is_blank() and sound_keys(name).has(key) }
  }

  var keys = Set<Text>()
  for name in names {
    if not name.is_blank() { keys.extend(sound_keys(name)) }
  }

  keys
}
