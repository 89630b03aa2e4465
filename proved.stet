// What `check` promises. A function that takes closures is proved for those that it's given, so
// the functions here give `check` lookups into any two registers whatever. They're never run.
//
// The promises are the `claim` lines. Their terms are in rules.stet and station_rules.stet, and a
// `proof` line only cites a step from lemmas/.
import ./lemmas/printing
import ./lemmas/station_faults
import ./mayday { Entry, Field, Report, Station, Vessel }
import ./report { quoted }
import ./rules { filled_in, given, is_about_vessel, vessel_part }
import ./spelling { spelled_by }
import ./station_rules {
  any_stands_for_station, entries_of_vessel, entry_for, heard_in_relay, is_listed,
  is_registered_vessel, judges_call_sign, judges_name, meant_in_relay, overlaps,
  possible_spellings_in, unlisted_spellings_in,
}

pub fn verdict_follows_the_rules(
  original: [Entry],
  relay: [Entry],
  vessels: Map<Text, Vessel>,
  stations: Map<Text, Station>,
) -> Report {
  spec names = given(relay, :station_name)
  spec call_signs = given(relay, :station_call_sign)
  spec listed = entry_for(relay, stations)
  spec heard = heard_in_relay(relay, listed)

  // A relay passes if it keeps every rule, and only then.
  claim result.passes()
    == (vessel_part(relay) == vessel_part(original)
      and is_listed(names, call_signs, listed)
      and not overlaps(names, given(original, :vessel_name))
      and not overlaps(names, given(original, :station_name))
      and not any_stands_for_station(given(original, :call_sign), relay, stations)
      and not any_stands_for_station(given(original, :station_call_sign), relay, stations)
      and not is_registered_vessel(names, heard, original, vessels))

  // A rescuer is never sent the wrong name, number, place or head count with a pass.
  claim every field: Field {
    if is_about_vessel(field) and given(relay, field) != given(original, field) {
      not result.passes() and result.failed_fields().has(field)
    }
  }

  // The vessel in distress is never taken for the station that's relaying its call.
  claim if result.passes() {
    names.size > 0
      and call_signs.size > 0
      and (every name in names { not given(original, :vessel_name).has(name) })
      and every call_sign in call_signs { not given(original, :call_sign).has(call_sign) }
  }

  // Nor is the vessel or the last sender, if the station list has the relay down as theirs.
  claim if result.passes() and listed is some(entry) {
    not given(original, :call_sign).has(entry.call_sign)
      and not given(original, :station_call_sign).has(entry.call_sign)
  }

  proof station_faults.each_is_judged_alone(original, relay, stations)
  proof station_faults.each_entry_is_judged_alone(names, entries_of_vessel(original, vessels))
  proof station_faults.each_entry_is_judged_alone(heard, entries_of_vessel(original, vessels))
  proof station_faults.confirmed_call_sign_is_heard(original, relay, stations)
  details_get_just_their_faults(original, relay, vessels, stations)
}

// Each of the station's details gets just the faults that it should.
pub fn details_get_just_their_faults(
  original: [Entry],
  relay: [Entry],
  vessels: Map<Text, Vessel>,
  stations: Map<Text, Station>,
) -> Report {
  spec registered = entries_of_vessel(original, vessels)
  spec listed = entry_for(relay, stations)
  spec unlisted = unlisted_spellings_in(original, relay, stations)
  claim judges_name(result.faults(:station_name), original, relay, registered, listed)
  claim judges_call_sign(
    result.faults(:station_call_sign),
    original,
    relay,
    registered,
    listed,
    unlisted,
  )

  mayday.check(original, relay, number => vessels.get(number), call_sign => stations.get(call_sign))
}

// A trainee is marked for a call sign that's someone else's, and only for whose it is.
pub fn call_sign_faults_say_whose_it_is(
  original: [Entry],
  relay: [Entry],
  vessels: Map<Text, Vessel>,
  stations: Map<Text, Station>,
) -> Report {
  spec registered = entries_of_vessel(original, vessels)
  spec heard = heard_in_relay(relay, entry_for(relay, stations))
  claim result.faults(:station_call_sign).has(:vessels_own)
    == (any_stands_for_station(given(original, :call_sign), relay, stations)
      or any own in registered { overlaps(heard, [own.call_sign]) })

  claim result.faults(:station_call_sign).has(:unchanged)
    == any_stands_for_station(given(original, :station_call_sign), relay, stations)

  proof station_faults.each_is_judged_alone(original, relay, stations)
  proof station_faults.each_entry_is_judged_alone(heard, registered)
  proof station_faults.blanks_are_nobodys(relay, stations, given(original, :call_sign))
  proof station_faults.blanks_are_nobodys(relay, stations, given(original, :station_call_sign))
  details_get_just_their_faults(original, relay, vessels, stations)
}

// An operator who's shown a pass is also shown all that was said, even what wasn't compared.
pub fn pass_quotes_every_value(
  original: [Entry],
  relay: [Entry],
  vessels: Map<Text, Vessel>,
  stations: Map<Text, Station>,
) -> Text {
  claim if result.starts_with("PASS") {
    (every entry in original { result.contains(quoted(entry.value)) })
      and every entry in relay { result.contains(quoted(entry.value)) }
  }

  report = details_get_just_their_faults(original, relay, vessels, stations)
  proof printing.faultless_lines_have_every_value(report, original, relay)
  printing.printed(report)
}

pub type Outage = vessel_register | station_list

// These registers fail for some of their entries, or for all.
pub fn fails_only_with_a_needed_lookup(
  original: [Entry],
  relay: [Entry],
  vessels: Map<Text, Vessel>,
  stations: Map<Text, Station>,
  lost_numbers: Set<Text>,
  lost_call_signs: Set<Text>,
) -> Report fails Outage {
  spec call_signs = filled_in(relay, :station_call_sign)
  spec is_vessel_lost = any number in filled_in(original, :identity_number) {
    lost_numbers.has(number)
  }

  spec is_entry_lost = call_signs.first() is some(logged)
    and (lost_call_signs.has(logged)
      or (not stations.has(logged)
        and spelled_by(logged) is some(spelled)
        and lost_call_signs.has(spelled)))

  spec possible = possible_spellings_in(original, meant_in_relay(relay, entry_for(relay, stations)))
  spec is_station_lost = is_entry_lost or any words in possible { lost_call_signs.has(words) }

  // No verdict rests on a record that couldn't be read, and no other record is needed for one.
  claim fails == (is_vessel_lost or is_station_lost)
  claim if fails :vessel_register { is_vessel_lost }
  claim if fails :station_list { is_station_lost }

  mayday.check(
    original,
    relay,
    number => if lost_numbers.has(number) {
      fail Outage.vessel_register
    } else {
      vessels.get(number)
    },
    call_sign => if lost_call_signs.has(call_sign) {
      fail Outage.station_list
    } else {
      stations.get(call_sign)
    },
  )
}

pub data BlankLookup {}

// A blank identifies nobody, and could find any boat that has no number or no call sign. These
// lookups fail if they're given one, so the claim says that they never are.
pub fn never_looks_up_a_blank(
  original: [Entry],
  relay: [Entry],
  vessels: Map<Text, Vessel>,
  stations: Map<Text, Station>,
) -> Report fails BlankLookup {
  claim succeeds

  mayday.check(
    original,
    relay,
    number => if number.is_blank() { fail BlankLookup {} } else { vessels.get(number) },
    call_sign => if call_sign.is_blank() { fail BlankLookup {} } else { stations.get(call_sign) },
  )
}
