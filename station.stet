// The rules for the relaying station's details, which a relay has to fill in afresh.
import ./report { Fault }

// An entry in the station list. A ship that relays a call is a station too.
pub data Station { name: Text, call_sign: Text }

// Judges the values that a relay gives for one detail. `listed` is what the station's register
// entry has for that detail, if there's an entry.
pub fn faults(given: [Text], listed: Str?) -> List<Fault> {
  if given.all(value => value.is_blank()) { return [:missing] }
  expected = listed else return [:no_register_entry]
  if given.all(value => value == expected) { [] } else { [:differs_from_register(expected)] }
}
