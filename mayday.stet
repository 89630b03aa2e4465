// Checks that a distress call that another station passed on still says what the vessel said.

pub module

import ./message { values_of }
import ./report
import ./station
import ./verbatim

pub type Field = message.Field
pub type Entry = message.Entry
pub type Station = station.Station
pub type Fault = report.Fault
pub type Line = report.Line
pub type Report = report.Report

// Compares a relay with the original, field by field. `find_station` is given the relaying
// station's call sign, and returns none if that isn't listed. If it fails, so does the check, since
// a register that's down says nothing about the relay.
pub fn check<E>(
  original: [Entry],
  relay: [Entry],
  find_station: readonly fn(Str) -> Station? fails E,
) -> Report fails E {
  call_signs = values_of(relay, :station_call_sign)
  listed = if call_signs.first() is some(call_sign) { find_station(call_sign) } else { none }
  compare(original, relay, listed)
}

fn compare(original: [Entry], relay: [Entry], listed: Station?) -> Report {
  Report.new(Field.all.map(field => Line {
    field,
    original: values_of(original, field),
    relayed: values_of(relay, field),
    faults: faults_of(original, relay, listed, field),
  }))
}

fn faults_of(original: [Entry], relay: [Entry], listed: Station?, field: Field) -> List<Fault> {
  match field {
    :station_name => station.faults(values_of(relay, field), listed?.name)
    :station_call_sign => station.faults(values_of(relay, field), listed?.call_sign)
    else => verbatim.faults(original, relay, field)
  }
}
