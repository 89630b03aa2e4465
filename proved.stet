// This file is only here for its proofs. A function that takes closures is proved for those that
// it's given, so this gives `check` lookups into any two registers whatever.
import ./mayday { Entry, Field, Report, Station, Vessel }
import ./rules {
  given, is_about_vessel, is_as_listed, judges_call_sign, judges_name, overlaps, vessel_part,
}

pub fn check_against(
  original: [Entry],
  relay: [Entry],
  vessels: Map<Text, Vessel>,
  stations: Map<Text, Station>,
) -> Report {
  spec names = given(relay, :station_name)
  spec call_signs = given(relay, :station_call_sign)

  // A relay passes if it keeps every rule, and only then.
  claim result.passes()
    == (vessel_part(relay) == vessel_part(original)
      and is_listed(names, call_signs, stations)
      and not is_the_vessel(names, call_signs, original, vessels)
      and not overlaps(names, given(original, :station_name))
      and not overlaps(call_signs, given(original, :station_call_sign)))

  // A rescuer is never sent the wrong name, number, place or head count with a pass.
  claim every field: Field {
    if is_about_vessel(field) and given(relay, field) != given(original, field) {
      not result.passes() and result.failed_fields().has(field)
    }
  }

  // The vessel in distress is never taken for the station that's relaying its call.
  claim if result.passes() {
    names.size > 0
      and call_signs.size > 0
      and (every name in names { not given(original, :vessel_name).has(name) })
      and every call_sign in call_signs { not given(original, :call_sign).has(call_sign) }
  }

  mayday.check(original, relay, number => vessels.get(number), call_sign => stations.get(call_sign))
}

// Each of the station's details gets just the faults that it should.
pub fn check_station_against(
  original: [Entry],
  relay: [Entry],
  vessels: Map<Text, Vessel>,
  stations: Map<Text, Station>,
) -> Report {
  spec found = given(original, :identity_number).filter_map(number => vessels.get(number))
  spec call_signs = given(relay, :station_call_sign)
  spec listed = if call_signs.size > 0 { stations.get(call_signs[0]) } else { none }
  claim judges_name(result.faults(:station_name), original, relay, found, listed)
  claim judges_call_sign(result.faults(:station_call_sign), original, relay, found, listed)

  mayday.check(original, relay, number => vessels.get(number), call_sign => stations.get(call_sign))
}

spec fn is_listed(names: [Text], call_signs: [Text], stations: Map<Text, Station>) -> Bool {
  call_signs.size > 0
    and stations.get(call_signs[0]) is some(listed)
    and is_as_listed(names, listed.name)
    and is_as_listed(call_signs, listed.call_sign)
}

spec fn is_the_vessel(
  names: [Text],
  call_signs: [Text],
  original: [Entry],
  vessels: Map<Text, Vessel>,
) -> Bool {
  overlaps(names, given(original, :vessel_name))
    or overlaps(call_signs, given(original, :call_sign))
    or any number in given(original, :identity_number) {
      vessels.get(number) is some(own)
        and (overlaps(names, [own.name]) or overlaps(call_signs, [own.call_sign]))
    }
}
