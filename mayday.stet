// Checks that a distress call that another station passed on still says what the vessel said.

pub module

import ./message { values_of }
import ./report
import ./verbatim

pub type Field = message.Field
pub type Entry = message.Entry
pub type Fault = report.Fault
pub type Line = report.Line
pub type Report = report.Report

// Compares a relay with the original, field by field.
pub fn check(original: [Entry], relay: [Entry]) -> Report {
  Report.new(Field.all.map(field => Line {
    field,
    original: values_of(original, field),
    relayed: values_of(relay, field),
    faults: if field.is_verbatim { verbatim.faults(original, relay, field) } else { [] },
  }))
}
