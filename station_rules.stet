// The terms that the claims about the station's details are stated in. They call none of the code
// but `sound_keys` and the two readers of spellings, so that one slip can't change both.
import ./message { Entry, Field }
import ./names { sound_keys }
import ./report { Fault }
import ./rules { filled_in, given }
import ./spelling { loosely_spelled_by, spelled_by }
import ./station { Station, Vessel }

// A name sounds like itself, whatever its keys are.
spec fn sound_alike(a: Str, b: Str) -> Bool {
  opaque

  claim if a == b { result }

  a == b or any key in sound_keys(a) { sound_keys(b).has(key) }
}

// Whether any of the values sounds like one of the others. A blank isn't anyone's.
pub spec fn overlaps(values: [Text], others: [Text]) -> Bool {
  any value in values {
    any other in others {
      not value.is_blank() and not other.is_blank() and sound_alike(value, other)
    }
  }
}

pub spec fn is_filled_in(values: [Text]) -> Bool {
  any value in values { not value.is_blank() }
}

// The character that a word of the radio alphabet stands for, given in capitals.
pub spec fn meaning_of(word: Str) -> u8? {
  match word {
    "ALFA" | "ALPHA" | "BRAVO" | "CHARLIE" | "DELTA" | "ECHO" | "FOXTROT" | "GOLF" => word[0]
    "HOTEL" | "INDIA" | "JULIETT" | "JULIET" | "KILO" | "LIMA" | "MIKE" | "NOVEMBER" => word[0]
    "OSCAR" | "PAPA" | "QUEBEC" | "ROMEO" | "SIERRA" | "TANGO" | "UNIFORM" | "VICTOR" => word[0]
    "WHISKEY" | "X-RAY" | "XRAY" | "YANKEE" | "ZULU" => word[0]
    "ZERO" => '0'
    "ONE" => '1'
    "TWO" => '2'
    "THREE" => '3'
    "FOUR" => '4'
    "FIVE" => '5'
    "SIX" => '6'
    "SEVEN" => '7'
    "EIGHT" => '8'
    "NINE" | "NINER" => '9'
    "0" | "1" | "2" | "3" | "4" | "5" | "6" | "7" | "8" | "9" => word[0]
    else => none
  }
}

pub spec fn spells(words: Str, call_sign: Str) -> Bool {
  opaque

  claim if result { not words.is_blank() and not call_sign.is_blank() }

  spelled_by(words) is some(spelled) and spelled == call_sign
}

// Whether a value is exactly what's listed, or is a station's call sign that spells exactly that.
pub spec fn is_confirmed(field: Field, value: Str, listed: Str) -> Bool {
  value == listed or (field == :station_call_sign and spells(value, listed))
}

// Whether a relay gives a detail, and its entry confirms it every time.
pub spec fn is_as_listed(field: Field, values: [Text], listed: Str) -> Bool {
  is_filled_in(values) and every value in values { is_confirmed(field, value, listed) }
}

// Whether a relay gives both details, and its station's entry confirms them.
pub spec fn is_listed(names: [Text], call_signs: [Text], listed: Station?) -> Bool {
  listed is some(entry)
    and is_as_listed(:station_name, names, entry.name)
    and is_as_listed(:station_call_sign, call_signs, entry.call_sign)
}

// The vessel register's entries for the identity numbers that the original fills in.
pub spec fn entries_of_vessel(original: [Entry], vessels: Map<Text, Vessel>) -> [Vessel] {
  filled_in(original, :identity_number).filter_map(number => vessels.get(number))
}

// Whether the vessel register has one of these names or call signs down as the distressed vessel's.
pub spec fn is_registered_vessel(
  names: [Text],
  call_signs: [Text],
  original: [Entry],
  vessels: Map<Text, Vessel>,
) -> Bool {
  any own in entries_of_vessel(original, vessels) {
    overlaps(names, [own.name]) or overlaps(call_signs, [own.call_sign])
  }
}

// The entry for the first call sign that a relay fills in, as it was logged or else as it's
// spelled.
pub spec fn entry_for(relay: [Entry], stations: Map<Text, Station>) -> Station? {
  call_signs = filled_in(relay, :station_call_sign)
  if call_signs.size == 0 {
    none
  } else if stations.get(call_signs[0]) is some(entry) {
    entry
  } else if spelled_by(call_signs[0]) is some(spelled) {
    stations.get(spelled)
  } else {
    none
  }
}

// What each of a relay's station call signs stands for. A spelling only stands for its letters if
// they're the entry's.
pub spec fn meant_in_relay(relay: [Entry], listed: Station?) -> [Text] {
  opaque

  claim every call_sign in result { call_sign.size <= Size.max_items() }

  given(relay, :station_call_sign).map(value => {
    if listed is some(entry) and spells(value, entry.call_sign) { entry.call_sign } else { value }
  })
}

// The relaying station's call signs, both as they were logged and as what they stand for.
pub spec fn heard_in_relay(relay: [Entry], listed: Station?) -> [Text] {
  opaque

  claim every call_sign in result { call_sign.size <= Size.max_items() }

  given(relay, :station_call_sign) + meant_in_relay(relay, listed)
}

// Whether some words in the original spell a call sign that sounds like one of these.
pub spec fn is_spelling_like(words: Str, call_signs: [Text]) -> Bool {
  opaque

  claim if result { not words.is_blank() }

  loosely_spelled_by(words) is some(spelled) and overlaps([spelled], call_signs)
}

// Whether one call sign in the original, taken by itself, is the relaying station's. Words that are
// exactly a listed call sign stand only for that station. This is the rule as a user is promised
// it.
pub spec fn stands_for_station(theirs: Text, relay: [Entry], stations: Map<Text, Station>) -> Bool {
  opaque

  claim if result { not theirs.is_blank() }

  listed = entry_for(relay, stations)
  overlaps(heard_in_relay(relay, listed), [theirs])
    or (is_spelling_like(theirs, meant_in_relay(relay, listed))
      and stations.get(theirs)?.call_sign != theirs)
}

// The same, for any of several call signs.
pub spec fn any_stands_for_station(
  call_signs: [Text],
  relay: [Entry],
  stations: Map<Text, Station>,
) -> Bool {
  opaque
  any theirs in call_signs { stands_for_station(theirs, relay, stations) }
}

// The original's call signs, the vessel's or its sender's, that spell one like those `meant`.
pub spec fn possible_spellings_in(original: [Entry], meant: [Text]) -> [Text] {
  opaque
  call_signs = filled_in(original, :call_sign) + filled_in(original, :station_call_sign)
  call_signs.filter(words => is_spelling_like(words, meant))
}

// Those of them that aren't listed call signs themselves.
pub spec fn unlisted_spellings_in(
  original: [Entry],
  relay: [Entry],
  stations: Map<Text, Station>,
) -> [Text] {
  possible_spellings_in(original, meant_in_relay(relay, entry_for(relay, stations)))
    .filter(words => stations.get(words)?.call_sign != words)
}

// The rule of `any_stands_for_station` again, in a shape that the code can claim. The code never
// has the station list, but only what its lookups found, with both fields' spellings in one list.
// The lemma `each_is_judged_alone` shows that the two shapes agree.
pub spec fn has_heard_or_spelled(
  theirs: [Text],
  heard: [Text],
  unlisted_spellings: [Text],
) -> Bool {
  opaque
  overlaps(heard, theirs) or any words in theirs { unlisted_spellings.has(words) }
}

// Whether these are the right faults for the station's name, or for its call sign, and no others.
pub spec fn judges_detail(
  faults: [Fault],
  field: Field,
  values: [Text],
  listed: Str?,
  is_vessels_own: Bool,
  is_unchanged: Bool,
) -> Bool {
  opaque

  // A detail has no faults exactly when its entry confirms it and it's nobody else's.
  claim if result {
    faults.is_empty()
      == (listed is some(expected)
        and is_as_listed(field, values, expected)
        and not is_vessels_own
        and not is_unchanged)
  } by {
    // The prover only tries the faults that something mentions.
    cases faults.has(:missing), faults.has(:no_register_entry)
    cases faults.has(:vessels_own), faults.has(:unchanged)
    cases listed is some(expected) and faults.has(:differs_from_register(expected))
  }

  is_given = is_filled_in(values)
  every fault: Fault {
    faults.has(fault) == match fault {
      :missing => not is_given
      :no_register_entry => is_given and listed is none
      :differs_from_register(text) =>
        is_given and listed == text and not is_as_listed(field, values, text)
      :vessels_own => is_given and is_vessels_own
      :unchanged => is_given and is_unchanged
      :dropped | :added | :altered | :reordered(_) => false
    }
  }
}

// Whether these are the right faults for the station's name, given what the registers have for the
// distressed vessel and for the station.
pub spec fn judges_name(
  faults: [Fault],
  original: [Entry],
  relay: [Entry],
  vessels: [Vessel],
  listed: Station?,
) -> Bool {
  opaque
  names = given(relay, :station_name)
  is_own = overlaps(names, given(original, :vessel_name) + vessels.map(own => own.name))
  is_unchanged = overlaps(names, given(original, :station_name))
  judges_detail(faults, :station_name, names, listed?.name, is_own, is_unchanged)
}

// The same, for its call sign, in any of its forms.
pub spec fn judges_call_sign(
  faults: [Fault],
  original: [Entry],
  relay: [Entry],
  vessels: [Vessel],
  listed: Station?,
  unlisted_spellings: [Text],
) -> Bool {
  opaque
  call_signs = given(relay, :station_call_sign)
  heard = heard_in_relay(relay, listed)
  is_own = has_heard_or_spelled(given(original, :call_sign), heard, unlisted_spellings)
    or overlaps(heard, vessels.map(own => own.call_sign))
  is_unchanged =
    has_heard_or_spelled(given(original, :station_call_sign), heard, unlisted_spellings)
  judges_detail(faults, :station_call_sign, call_signs, listed?.call_sign, is_own, is_unchanged)
}
