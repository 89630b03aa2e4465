// The rules for the relaying station's details, which a relay has to fill in afresh. `look_up` asks
// the registers for all that's needed, and `name_faults` and `call_sign_faults` judge by that.
import ./lemmas/sounds { keys_decide_overlap }
import ./lemmas/station_faults { only_repeats_are_left_out }
import ./message { Entry, Field, distinct_values_of, non_blank_values_of, values_of }
import ./names { any_sound_alike, has_sound, sounds_of }
import ./report { Fault }
import ./spelling { loosely_spelled_by, matches_entry, spelled_by }
import ./station_rules {
  has_heard_or_spelled, is_spelling_like, judges_call_sign, judges_detail, judges_name,
  meant_in_relay, possible_spellings_in, spells,
}

// An entry in the station list. A ship that relays a call is a station too.
pub data Station { name: Text, call_sign: Text }

// An entry in the vessel register.
pub data Vessel { name: Text, call_sign: Text }

// What the lookups found.
pub data Records {
  // The distressed vessel's entries, one for each identity number that found one.
  vessels: List<Vessel>,
  // The relaying station's entry.
  listed: Station?,
  // The original's call signs that spell the station's, and aren't listed call signs themselves.
  unlisted_spellings: List<Text>,
}

// A blank is never looked up, since it could find any boat that has no number, or no call sign.
pub inline fn look_up<E>(
  original: [Entry],
  relay: [Entry],
  find_vessel: readonly fn(Str) -> Vessel? fails E,
  find_station: readonly fn(Str) -> Station? fails E,
) -> Records fails E {
  numbers = non_blank_values_of(original, :identity_number)
  vessels = numbers.filter_map(number => find_vessel(number))
  call_signs = non_blank_values_of(relay, :station_call_sign)
  listed = if call_signs.first() is some(logged) { find_entry(logged, find_station) } else { none }

  // Only the list can tell whether the original's "India Juliet" is IJ, or another station.
  unlisted_spellings = possible_spellings(original, call_signs_meant(relay, listed))
    .filter(words => find_station(words)?.call_sign != words)

  Records { vessels, listed, unlisted_spellings }
}

// The words come first, since some stations are listed as words.
inline fn find_entry<E>(logged: Str, find_station: readonly fn(Str) -> Station? fails E) -> Station?
    fails E {
  find_station(logged) else find_station(try spelled_by(logged))
}

// The relay's station call signs, with the entry's in place of any that spells it.
fn call_signs_meant(relay: [Entry], listed: Station?) -> List<Text> {
  claim identical(result, meant_in_relay(relay, listed))

  values_of(relay, :station_call_sign).map(value => {
    if listed is some(entry) and spelled_by(value) == entry.call_sign {
      entry.call_sign
    } else {
      value
    }
  })
}

// The call signs of the vessel, or of the last sender, that spell one like those `meant`. Some may
// turn out to be listed call signs.
fn possible_spellings(original: [Entry], meant: [Text]) -> List<Text> {
  claim identical(result, possible_spellings_in(original, meant))
  claim every words in result { not words.is_blank() }

  theirs =
    non_blank_values_of(original, :call_sign) + non_blank_values_of(original, :station_call_sign)
  keys = sounds_of(meant)
  var possible = List<Text>()
  for at, words in theirs {
    invariant possible == theirs[..at].filter(said => is_spelling_like(said, meant))

    spelled = loosely_spelled_by(words) else continue
    proof keys_decide_overlap(spelled, meant, keys)
    if has_sound(keys, spelled) { possible.push(words) }
  }

  possible
}

// Repeating a detail changes none of its faults, and working out how it sounds is slow. So this and
// `call_sign_faults` judge each value once.
pub fn name_faults(original: [Entry], relay: [Entry], records: Records) -> List<Fault> {
  claim judges_name(result, original, relay, records.vessels, records.listed)

  names = distinct_values_of(relay, :station_name)
  own_names = values_of(original, :vessel_name) + records.vessels.map(own => own.name)
  detail_faults(
    :station_name,
    values: names,
    listed: records.listed?.name,
    is_vessels_own: any_sound_alike(names, own_names),
    is_unchanged: any_sound_alike(names, values_of(original, :station_name)),
  )
}

// Spelling the station's call sign mustn't disguise it, whichever message does so.
pub fn call_sign_faults(original: [Entry], relay: [Entry], records: Records) -> List<Fault> {
  claim judges_call_sign(
    result, original, relay, records.vessels, records.listed, records.unlisted_spellings,
  )

  call_signs = distinct_values_of(relay, :station_call_sign)
  heard = call_signs_heard(call_signs, records.listed)
  proof only_repeats_are_left_out(relay, records.listed, call_signs, heard)
  detail_faults(
    :station_call_sign,
    values: call_signs,
    listed: records.listed?.call_sign,
    is_vessels_own: includes_station(values_of(original, :call_sign), heard, records)
      or any_sound_alike(heard, records.vessels.map(own => own.call_sign)),
    is_unchanged: includes_station(values_of(original, :station_call_sign), heard, records),
  )
}

// The station's call signs as they were logged, and the entry's too if one of them spells it.
fn call_signs_heard(logged: [Text], listed: Station?) -> List<Text> {
  claim every value: Text {
    result.has(value)
      == (logged.has(value)
        or (listed?.call_sign == value and any words in logged { spells(words, value) }))
  }

  var heard = copy logged
  if listed is some(entry) and logged.any(value => spelled_by(value) == entry.call_sign) {
    heard.push_unique(entry.call_sign)
  }

  heard
}

// Whether one of the original's call signs sounds like the station's, or is a spelling of it.
fn includes_station(theirs: [Text], heard: [Text], records: Records) -> Bool {
  claim result == has_heard_or_spelled(theirs, heard, records.unlisted_spellings)

  unlisted = Set.of(records.unlisted_spellings)
  any_sound_alike(heard, theirs) or theirs.any(words => unlisted.has(words))
}

// Judges the values that a relay gives for the station's name, or for its call sign. They have to
// match what's `listed` in its register entry.
fn detail_faults(
  field: Field,
  values: [Text],
  listed: Str?,
  is_vessels_own: Bool,
  is_unchanged: Bool,
) -> List<Fault> {
  claim judges_detail(result, field, values, listed, is_vessels_own, is_unchanged)

  if values.all(value => value.is_blank()) { return [:missing] }

  var faults = register_faults(field, values, listed)
  if is_vessels_own { faults.push(:vessels_own) }
  if is_unchanged { faults.push(:unchanged) }
  faults
}

fn register_faults(field: Field, values: [Text], listed: Str?) -> List<Fault> {
  expected = listed else return [:no_register_entry]
  is_right = values.all(value => matches_entry(field, value, expected))
  if is_right { [] } else { [:differs_from_register(expected)] }
}
