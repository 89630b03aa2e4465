// Checks that a distress call that another station passed on still says what the vessel said.

pub module

must be proved
must only panic explicitly

import ./clauses { words_of }
import ./comparison { compare }
import ./message
import ./reading_rules { are_in_order, is_at_its_place, loses_no_word }
import ./report
import ./rules { judges_vessel_fields, keeps_every_value, reports_every_swap, vessel_part }
import ./station
import ./transcript { values_in, without_repeats }

pub type Field = message.Field
pub type Entry = message.Entry
pub type Station = station.Station
pub type Vessel = station.Vessel
pub type Fault = report.Fault
pub type Line = report.Line
pub type Report = report.Report
pub type Value = transcript.Value
pub type Reading = transcript.Reading
pub type Refusal = transcript.Refusal

// Reads the logged words of a call or a relay. README.md has the rules, and their limits.
pub fn read_transcript(text: Str) -> Reading fails Refusal {
  spec lines = text.split('\n').list()

  // A console that marks a value marks just what was logged, and never marks anything twice.
  claim if succeeds {
    every value in result.values { is_at_its_place(value, lines) }
  }

  claim if succeeds { are_in_order(result.values) }

  // The slip that the check is looking for is never tidied away before it gets there.
  claim if succeeds {
    every index, line in lines {
      loses_no_word(result.values, lines, index + 1, words_of(line.char_list()))
    }
  }

  Reading { values: without_repeats(values_in(text.split('\n').list())) }
}

// Compares a relay with the original, field by field.
//
// `find_vessel` is given the distressed vessel's identity number, and `find_station` the relaying
// station's call sign, but never a blank. Each returns none if it has no such entry. If one fails,
// the call fails in the same way, since a register that's down says nothing about the relay.
//
// If a spelled call sign finds nothing, `find_station` is then given what it spells. It's also
// given any call sign in the original that spells the relaying station's, listed or not.
pub fn check<E>(
  original: [Entry],
  relay: [Entry],
  find_vessel: readonly fn(Str) -> Vessel? fails E,
  find_station: readonly fn(Str) -> Station? fails E,
) -> Report fails E {
  claim if succeeds { judges_vessel_fields(result, original, relay) }
  claim if succeeds { keeps_every_value(result, original, relay) }

  // Nobody is told that a relay is right when it says anything other than what the vessel said.
  claim if succeeds and result.passes() { vessel_part(relay) == vessel_part(original) }

  // Another slip never hides that what the vessel said first now comes second.
  claim if succeeds { reports_every_swap(result, original, relay) }

  compare(original, relay, station.look_up(original, relay, find_vessel, find_station))
}
