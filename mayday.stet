// Checks that a distress call that another station passed on still says what the vessel said.

pub module

must be proved
must only panic explicitly

import ./clauses { words_of }
import ./lemmas
import ./message { values_of }
import ./reading_rules { are_in_order, is_at_its_place, loses_no_word }
import ./report
import ./rules {
  are_reordered, given, is_about_vessel, is_all_before, is_right_call_sign, is_right_name,
  judges_call_sign, judges_name, judges_wording, vessel_part,
}
import ./station { Records }
import ./transcript { values_in, without_repeats }
import ./verbatim

pub type Field = message.Field
pub type Entry = message.Entry
pub type Station = station.Station
pub type Vessel = station.Vessel
pub type Fault = report.Fault
pub type Line = report.Line
pub type Report = report.Report
pub type Value = transcript.Value
pub type Reading = transcript.Reading
pub type Refusal = transcript.Refusal

// Reads the logged words of a call or a relay. README.md has the rules, and their limits.
pub fn read_transcript(text: Str) -> Reading fails Refusal {
  spec lines = text.split('\n').list()

  // A console that marks a value marks just what was logged, and never marks anything twice.
  claim if succeeds {
    every value in result.values { is_at_its_place(value, lines) }
  }

  claim if succeeds { are_in_order(result.values) }

  // The slip that the check is looking for is never tidied away before it gets there.
  claim if succeeds {
    every index, line in lines {
      loses_no_word(result.values, lines, index + 1, words_of(line.char_list()))
    }
  }

  Reading { values: without_repeats(values_in(text.split('\n').list())) }
}

// Compares a relay with the original, field by field.
//
// `find_vessel` is given the distressed vessel's identity number, and `find_station` the relaying
// station's call sign, but never a blank. Each returns none if it has no such entry. If one fails,
// the call fails in the same way, since a register that's down says nothing about the relay.
//
// If a spelled call sign finds nothing, `find_station` is then given what it spells. It's also
// given any call sign in the original that spells the relaying station's, listed or not.
pub fn check<E>(
  original: [Entry],
  relay: [Entry],
  find_vessel: readonly fn(Str) -> Vessel? fails E,
  find_station: readonly fn(Str) -> Station? fails E,
) -> Report fails E {
  claim if succeeds { judges_vessel_fields(result, original, relay) }
  claim if succeeds { keeps_every_value(result, original, relay) }

  // Nobody is told that a relay is right when it says anything other than what the vessel said.
  claim if succeeds and result.passes() { vessel_part(relay) == vessel_part(original) }

  // Another slip never hides that what the vessel said first now comes second.
  claim if succeeds { reports_every_swap(result, original, relay) }

  compare(original, relay, station.look_up(original, relay, find_vessel, find_station))
}

fn compare(original: [Entry], relay: [Entry], records: Records) -> Report {
  claim judges_vessel_fields(result, original, relay)
  claim reports_every_swap(result, original, relay) by {
    lemmas.swaps_are_reorderings(original, relay)
  }

  claim keeps_every_value(result, original, relay)
  claim (every field: Field {
    if is_about_vessel(field) { result.faults(field).is_empty() }
  }) == (vessel_part(relay) == vessel_part(original))

  claim result.faults(:station_name).is_empty()
    == is_right_name(original, relay, records.vessels, records.listed)
  claim result.faults(:station_call_sign).is_empty() == is_right_call_sign(
    original, relay, records.vessels, records.listed, records.unlisted_spellings,
  )
  claim judges_name(result.faults(:station_name), original, relay, records.vessels, records.listed)
  claim judges_call_sign(
    result.faults(:station_call_sign),
    original,
    relay,
    records.vessels,
    records.listed,
    records.unlisted_spellings,
  )

  proof lemmas.comparisons_agree(original, relay)
  Report.new(Field.all.map(field => Line {
    field,
    original: values_of(original, field),
    relayed: values_of(relay, field),
    faults: faults_of(original, relay, records, field),
  }))
}

fn faults_of(original: [Entry], relay: [Entry], records: Records, field: Field) -> List<Fault> {
  claim if is_about_vessel(field) { result == verbatim.faults(original, relay, field) }
  claim if field == :station_name {
    result.is_empty() == is_right_name(original, relay, records.vessels, records.listed)
  }

  claim if field == :station_call_sign {
    result.is_empty() == is_right_call_sign(
      original, relay, records.vessels, records.listed, records.unlisted_spellings,
    )
  }

  claim if field == :station_name {
    judges_name(result, original, relay, records.vessels, records.listed)
  }

  claim if field == :station_call_sign {
    judges_call_sign(
      result, original, relay, records.vessels, records.listed, records.unlisted_spellings,
    )
  }

  match field {
    :station_name => station.name_faults(original, relay, records)
    :station_call_sign => station.call_sign_faults(original, relay, records)
    else => verbatim.faults(original, relay, field)
  }
}

// Whether a report has exactly the right faults for each field that a relay has to repeat.
spec fn judges_vessel_fields(report: Report, original: [Entry], relay: [Entry]) -> Bool {
  every field: Field {
    if is_about_vessel(field) {
      judges_wording(report.faults(field), given(original, field), given(relay, field))
        and every other: Field {
          report.faults(field).has(:reordered(other))
            == are_reordered(original, relay, field, other)
        }
    }
  }
}

spec fn reports_every_swap(report: Report, original: [Entry], relay: [Entry]) -> Bool {
  every a: Field {
    every b: Field {
      if is_about_vessel(a)
          and is_about_vessel(b)
          and is_all_before(original, a, b)
          and is_all_before(relay, b, a) {
        report.faults(a).has(:reordered(b)) and report.faults(b).has(:reordered(a))
      }
    }
  }
}

// Whether each line has all that each message gave for its field, in order, and nothing else.
spec fn keeps_every_value(report: Report, original: [Entry], relay: [Entry]) -> Bool {
  every line in report.lines {
    line.original == given(original, line.field) and line.relayed == given(relay, line.field)
  }
}
