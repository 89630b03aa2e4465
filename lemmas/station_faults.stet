// Why the faults that the code finds for the station's details keep the promises in proved.stet.
import ../message { Entry, Field }
import ../rules { given, have_same_values }
import ../station { Station, Vessel }
import ../station_rules {
  any_stands_for_station, entry_for, has_heard_or_spelled, heard_in_relay, is_as_listed,
  is_filled_in, meant_in_relay, overlaps, spells, unlisted_spellings_in,
}

// Leaving out repeats leaves out nothing that was heard.
pub proof fn only_repeats_are_left_out(
  relay: [Entry],
  listed: Station?,
  logged: [Text],
  heard: [Text],
) {
  require have_same_values(logged, given(relay, :station_call_sign))
  require every value: Text {
    heard.has(value)
      == (logged.has(value)
        or (listed?.call_sign == value and any words in logged { spells(words, value) }))
  }

  claim have_same_values(heard, heard_in_relay(relay, listed))
}

// Gathering the spellings of both fields in one list doesn't let one call sign stand for another.
pub proof fn each_is_judged_alone(original: [Entry], relay: [Entry], stations: Map<Text, Station>) {
  spec heard = heard_in_relay(relay, entry_for(relay, stations))
  spec unlisted = unlisted_spellings_in(original, relay, stations)
  claim has_heard_or_spelled(given(original, :call_sign), heard, unlisted)
    == any_stands_for_station(given(original, :call_sign), relay, stations)
  claim has_heard_or_spelled(given(original, :station_call_sign), heard, unlisted)
    == any_stands_for_station(given(original, :station_call_sign), relay, stations)
}

// A call sign that's missing, and so gets no other fault, couldn't have been anyone's.
pub proof fn blanks_are_nobodys(relay: [Entry], stations: Map<Text, Station>, theirs: [Text]) {
  require every call_sign in theirs { call_sign.size <= Size.max_items() }

  spec listed = entry_for(relay, stations)
  claim if is_filled_in(heard_in_relay(relay, listed)) {
    is_filled_in(given(relay, :station_call_sign))
  }

  claim if any_stands_for_station(theirs, relay, stations) {
    is_filled_in(given(relay, :station_call_sign))
  }

  prove if is_filled_in(meant_in_relay(relay, listed)) {
    is_filled_in(given(relay, :station_call_sign))
  }
}

// An entry's call sign is heard in any relay that it confirms, even one that spells it.
pub proof fn confirmed_call_sign_is_heard(
  original: [Entry],
  relay: [Entry],
  stations: Map<Text, Station>,
) {
  spec listed = entry_for(relay, stations)
  claim if listed is some(entry)
      and is_as_listed(:station_call_sign, given(relay, :station_call_sign), entry.call_sign) {
    every field: Field {
      if given(original, field).has(entry.call_sign) {
        any_stands_for_station(given(original, field), relay, stations)
      }
    }
  }
}

// Comparing with all the vessel's entries at once is the same as comparing with each.
pub proof fn each_entry_is_judged_alone(values: [Text], vessels: [Vessel]) {
  claim overlaps(values, vessels.map(own => own.name))
    == any own in vessels { overlaps(values, [own.name]) }
  claim overlaps(values, vessels.map(own => own.call_sign))
    == any own in vessels { overlaps(values, [own.call_sign]) }
}
