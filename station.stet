// The rules for the relaying station's details, which a relay has to fill in afresh.
import ./names { sound_keys }
import ./report { Fault }
import ./rules { is_as_listed, judges_detail, overlaps }

// An entry in the station list. A ship that relays a call is a station too.
pub data Station { name: Text, call_sign: Text }

// An entry in the vessel register.
pub data Vessel { name: Text, call_sign: Text }

// Judges the values that a relay gives for the station's name, or for its call sign. They have to
// be what's `listed` in its register entry, and can't be the `vessels_own` or the `previous`
// sender's.
pub fn faults(given: [Text], listed: Str?, vessels_own: [Text], previous: [Text]) -> List<Fault> {
  claim result.is_empty()
    == (listed is some(expected)
      and is_as_listed(given, expected)
      and not overlaps(given, vessels_own)
      and not overlaps(given, previous))

  claim judges_detail(
    result,
    given,
    listed,
    overlaps(given, vessels_own),
    overlaps(given, previous),
  )

  // No station is taken for the vessel, or for the last sender, when they gave nothing to go by.
  claim if result.has(:vessels_own) {
    any own in vessels_own { not own.is_blank() }
  }

  claim if result.has(:unchanged) {
    any sender in previous { not sender.is_blank() }
  }

  if given.all(value => value.is_blank()) { return [:missing] }

  var found = register_faults(given, listed)
  if any_sound_alike(given, vessels_own) { found.push(:vessels_own) }
  if any_sound_alike(given, previous) { found.push(:unchanged) }
  found
}

fn register_faults(given: [Text], listed: Str?) -> List<Fault> {
  expected = listed else return [:no_register_entry]
  if given.all(value => value == expected) { [] } else { [:differs_from_register(expected)] }
}

// This is looser than the other comparisons, because here it's a match that fails the check. A
// vessel mustn't pass for another station just because its name was logged in capitals.
fn any_sound_alike(given: [Text], others: [Text]) -> Bool {
  claim result == overlaps(given, others)

  keys = sounds_of(others)
  given.any(value => not value.is_blank() and has_sound(keys, value))
}

fn has_sound(keys: Set<Text>, name: Str) -> Bool {
  claim result == any key in sound_keys(name) { keys.has(key) }

  sound_keys(name).any(key => keys.has(key))
}

// The keys of all the names that aren't blank.
fn sounds_of(names: [Text]) -> Set<Text> {
  claim every key: Text {
    result.has(key) == any name in names { not name.is_blank() and sound_keys(name).has(key) }
  }

  var keys = Set<Text>()
  for name in names {
    if not name.is_blank() { keys.extend(sound_keys(name)) }
  }

  keys
}
