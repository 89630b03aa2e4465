// The terms that the package's claims are stated in. They're kept apart from the code, and call
// none of it but `sound_keys` and the two readers of spellings, so that one slip can't change both.
import ./message { Entry, Field }
import ./names { sound_keys }
import ./report { Fault, Report }
import ./spelling { loosely_spelled_by, spelled_by }
import ./station { Station, Vessel }

pub spec fn is_about_vessel(field: Field) -> Bool {
  field != :station_name and field != :station_call_sign
}

// The values that a message gives for a field, in order.
pub spec fn given(message: [Entry], field: Field) -> [Text] {
  claim every value in result { value.size <= Size.max_items() }

  message.filter(entry => entry.field == field).map(entry => entry.value)
}

// Those of them that aren't blank.
pub spec fn filled_in(message: [Entry], field: Field) -> [Text] {
  given(message, field).filter(value => not value.is_blank())
}

// Whether two lists differ at most in order and in repeats.
pub spec fn have_same_values(a: [Text], b: [Text]) -> Bool {
  (every value in a { b.has(value) }) and every value in b { a.has(value) }
}

// Whether these are the right faults for the wording of something that the vessel said, with none
// that's meant for a station's details.
pub spec fn judges_wording(faults: [Fault], said: [Text], relayed: [Text]) -> Bool {
  faults.has(:dropped) == (said.size > 0 and relayed.size == 0)
    and faults.has(:added) == (said.size == 0 and relayed.size > 0)
    and faults.has(:altered) == (said.size > 0 and relayed.size > 0 and said != relayed)
    and every fault in faults { fault is :dropped | :added | :altered | :reordered(_) }
}

// The order in which a message mentions two fields.
pub spec fn mentions(message: [Entry], a: Field, b: Field) -> [Field] {
  message.filter(entry => entry.field == a or entry.field == b).map(entry => entry.field)
}

// Whether a message gives both fields, and has finished with `a` before it starts on `b`.
pub spec fn is_all_before(message: [Entry], a: Field, b: Field) -> Bool {
  opaque
  message.any(entry => entry.field == a)
    and message.any(entry => entry.field == b)
    and every i, first in message {
      every j, second in message {
        if first.field == a and second.field == b { i < j }
      }
    }
}

// Whether all of `a` came before all of `b`, and now comes after.
pub spec fn are_swapped(original: [Entry], relay: [Entry], a: Field, b: Field) -> Bool {
  is_all_before(original, a, b) and is_all_before(relay, b, a)
}

// Whether a relay gives two of the vessel's fields in another order. If it gives one more or less
// often than the original, their mentions can't be paired off, so they have to be swapped outright.
pub spec fn are_reordered(original: [Entry], relay: [Entry], a: Field, b: Field) -> Bool {
  is_about_vessel(a)
    and is_about_vessel(b)
    and if given(original, a).size == given(relay, a).size
        and given(original, b).size == given(relay, b).size {
          mentions(original, a, b) != mentions(relay, a, b)
        } else {
          are_swapped(original, relay, a, b) or are_swapped(original, relay, b, a)
        }
}

// All that a message says for the vessel, in order.
pub spec fn vessel_part(message: [Entry]) -> [Entry] {
  message.filter(entry => is_about_vessel(entry.field))
}

// Whether a report has exactly the right faults for each field that a relay has to repeat.
pub spec fn judges_vessel_fields(report: Report, original: [Entry], relay: [Entry]) -> Bool {
  every field: Field {
    if is_about_vessel(field) {
      judges_wording(report.faults(field), given(original, field), given(relay, field))
        and every other: Field {
          report.faults(field).has(:reordered(other))
            == are_reordered(original, relay, field, other)
        }
    }
  }
}

// Whether a report says of every two fields that were swapped outright that they changed places.
pub spec fn reports_every_swap(report: Report, original: [Entry], relay: [Entry]) -> Bool {
  every a: Field {
    every b: Field {
      if is_about_vessel(a)
          and is_about_vessel(b)
          and is_all_before(original, a, b)
          and is_all_before(relay, b, a) {
        report.faults(a).has(:reordered(b)) and report.faults(b).has(:reordered(a))
      }
    }
  }
}

// Whether each line has all that each message gave for its field, in order, and nothing else.
pub spec fn keeps_every_value(report: Report, original: [Entry], relay: [Entry]) -> Bool {
  every line in report.lines {
    line.original == given(original, line.field) and line.relayed == given(relay, line.field)
  }
}

// A name sounds like itself, whatever its keys are.
spec fn sound_alike(a: Str, b: Str) -> Bool {
  opaque

  claim if a == b { result }

  a == b or any key in sound_keys(a) { sound_keys(b).has(key) }
}

// Whether any of the values sounds like one of the others. A blank isn't anyone's.
pub spec fn overlaps(values: [Text], others: [Text]) -> Bool {
  any value in values {
    any other in others {
      not value.is_blank() and not other.is_blank() and sound_alike(value, other)
    }
  }
}

pub spec fn is_filled_in(values: [Text]) -> Bool {
  any value in values { not value.is_blank() }
}

// The character that a word of the radio alphabet stands for, given in capitals.
pub spec fn meaning_of(word: Str) -> u8? {
  match word {
    "ALFA" | "ALPHA" | "BRAVO" | "CHARLIE" | "DELTA" | "ECHO" | "FOXTROT" | "GOLF" => word[0]
    "HOTEL" | "INDIA" | "JULIETT" | "JULIET" | "KILO" | "LIMA" | "MIKE" | "NOVEMBER" => word[0]
    "OSCAR" | "PAPA" | "QUEBEC" | "ROMEO" | "SIERRA" | "TANGO" | "UNIFORM" | "VICTOR" => word[0]
    "WHISKEY" | "X-RAY" | "XRAY" | "YANKEE" | "ZULU" => word[0]
    "ZERO" => '0'
    "ONE" => '1'
    "TWO" => '2'
    "THREE" => '3'
    "FOUR" => '4'
    "FIVE" => '5'
    "SIX" => '6'
    "SEVEN" => '7'
    "EIGHT" => '8'
    "NINE" | "NINER" => '9'
    "0" | "1" | "2" | "3" | "4" | "5" | "6" | "7" | "8" | "9" => word[0]
    else => none
  }
}

spec fn spells(words: Str, call_sign: Str) -> Bool {
  opaque

  claim if result { not words.is_blank() and not call_sign.is_blank() }

  spelled_by(words) is some(spelled) and spelled == call_sign
}

// Whether a value is exactly what's listed, or is a station's call sign that spells exactly that.
pub spec fn is_confirmed(field: Field, value: Str, listed: Str) -> Bool {
  value == listed or (field == :station_call_sign and spells(value, listed))
}

// Whether a relay gives a detail, and its entry confirms it every time.
pub spec fn is_as_listed(field: Field, values: [Text], listed: Str) -> Bool {
  is_filled_in(values) and every value in values { is_confirmed(field, value, listed) }
}

// The entry for the first call sign that a relay fills in, as it was logged or else as it's
// spelled.
pub spec fn entry_for(relay: [Entry], stations: Map<Text, Station>) -> Station? {
  call_signs = filled_in(relay, :station_call_sign)
  if call_signs.size == 0 {
    none
  } else if stations.get(call_signs[0]) is some(entry) {
    entry
  } else if spelled_by(call_signs[0]) is some(spelled) {
    stations.get(spelled)
  } else {
    none
  }
}

// What each of a relay's station call signs stands for. A spelling only stands for its letters if
// they're the entry's.
pub spec fn meant_in_relay(relay: [Entry], listed: Station?) -> [Text] {
  opaque

  claim every call_sign in result { call_sign.size <= Size.max_items() }

  given(relay, :station_call_sign).map(value => {
    if listed is some(entry) and spells(value, entry.call_sign) { entry.call_sign } else { value }
  })
}

// The relaying station's call signs, both as they were logged and as what they stand for.
pub spec fn heard_in_relay(relay: [Entry], listed: Station?) -> [Text] {
  opaque

  claim every call_sign in result { call_sign.size <= Size.max_items() }

  given(relay, :station_call_sign) + meant_in_relay(relay, listed)
}

// Whether some words in the original spell a call sign that sounds like one of these.
pub spec fn is_spelling_like(words: Str, call_signs: [Text]) -> Bool {
  opaque

  claim if result { not words.is_blank() }

  loosely_spelled_by(words) is some(spelled) and overlaps([spelled], call_signs)
}

// Whether one call sign in the original, taken by itself, is the relaying station's. Words that are
// exactly a listed call sign stand only for that station.
pub spec fn stands_for_station(theirs: Text, relay: [Entry], stations: Map<Text, Station>) -> Bool {
  opaque

  claim if result { not theirs.is_blank() }

  listed = entry_for(relay, stations)
  overlaps(heard_in_relay(relay, listed), [theirs])
    or (is_spelling_like(theirs, meant_in_relay(relay, listed))
      and stations.get(theirs)?.call_sign != theirs)
}

// The original's call signs, the vessel's or its sender's, that spell one like those `meant`.
pub spec fn spelled_in_original(original: [Entry], meant: [Text]) -> [Text] {
  opaque
  call_signs = filled_in(original, :call_sign) + filled_in(original, :station_call_sign)
  call_signs.filter(words => is_spelling_like(words, meant))
}

// Whether any of `theirs` sounds like a call sign that was `heard`, or is one of its `spellings`.
pub spec fn has_call_sign(theirs: [Text], heard: [Text], spellings: [Text]) -> Bool {
  opaque
  overlaps(heard, theirs) or any words in theirs { spellings.has(words) }
}

// Whether these are the right faults for the station's name, or for its call sign, and no others.
pub spec fn judges_detail(
  faults: [Fault],
  field: Field,
  values: [Text],
  listed: Str?,
  is_vessels_own: Bool,
  is_unchanged: Bool,
) -> Bool {
  opaque
  is_given = is_filled_in(values)
  every fault: Fault {
    faults.has(fault) == match fault {
      :missing => not is_given
      :no_register_entry => is_given and listed is none
      :differs_from_register(text) =>
        is_given and listed == text and not is_as_listed(field, values, text)
      :vessels_own => is_given and is_vessels_own
      :unchanged => is_given and is_unchanged
      :dropped | :added | :altered | :reordered(_) => false
    }
  }
}

// Whether these are the right faults for the station's name, given what the registers have for the
// distressed vessel and for the station.
pub spec fn judges_name(
  faults: [Fault],
  original: [Entry],
  relay: [Entry],
  vessels: [Vessel],
  listed: Station?,
) -> Bool {
  opaque
  names = given(relay, :station_name)
  is_own = overlaps(names, given(original, :vessel_name) + vessels.map(own => own.name))
  is_unchanged = overlaps(names, given(original, :station_name))
  judges_detail(faults, :station_name, names, listed?.name, is_own, is_unchanged)
}

// The same, for its call sign, in any of its forms.
pub spec fn judges_call_sign(
  faults: [Fault],
  original: [Entry],
  relay: [Entry],
  vessels: [Vessel],
  listed: Station?,
  spellings: [Text],
) -> Bool {
  opaque
  call_signs = given(relay, :station_call_sign)
  heard = heard_in_relay(relay, listed)
  is_own = has_call_sign(given(original, :call_sign), heard, spellings)
    or overlaps(heard, vessels.map(own => own.call_sign))
  is_unchanged = has_call_sign(given(original, :station_call_sign), heard, spellings)
  judges_detail(faults, :station_call_sign, call_signs, listed?.call_sign, is_own, is_unchanged)
}

// Whether there's nothing wrong with the station's name.
pub spec fn is_right_name(
  original: [Entry],
  relay: [Entry],
  vessels: [Vessel],
  listed: Station?,
) -> Bool {
  names = given(relay, :station_name)
  listed is some(entry)
    and is_as_listed(:station_name, names, entry.name)
    and not overlaps(names, given(original, :vessel_name))
    and not overlaps(names, given(original, :station_name))
    and every own in vessels { not overlaps(names, [own.name]) }
}

// The same, for its call sign.
pub spec fn is_right_call_sign(
  original: [Entry],
  relay: [Entry],
  vessels: [Vessel],
  listed: Station?,
  spellings: [Text],
) -> Bool {
  heard = heard_in_relay(relay, listed)
  listed is some(entry)
    and is_as_listed(:station_call_sign, given(relay, :station_call_sign), entry.call_sign)
    and not has_call_sign(given(original, :call_sign), heard, spellings)
    and not has_call_sign(given(original, :station_call_sign), heard, spellings)
    and every own in vessels { not overlaps(heard, [own.call_sign]) }
}
