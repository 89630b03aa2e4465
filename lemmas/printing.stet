// Why a printed report shows all that it should.
import ../message { Entry }
import ../report { Report, quoted }
import ../rules { is_about_vessel, judges_vessel_fields, keeps_every_value }

// Joining the rows loses none of them, and adds none.
pub proof fn split_undoes_join(rows: [[u8]], separator: u8) {
  require rows.size > 0, every row in rows { not row.has(separator) }
  claim rows.join([separator]).parts(separator) == rows
  decreases rows.size

  rest = rows[..rows.size - 1]

  // The last row splits off whole, and the others follow by induction.
  parts_join(rest.join([separator]), separator, rows[rows.size - 1])
  if rest.size > 0 { split_undoes_join(rest, separator) }
}

// Prints a report, and gathers what its lines claim into claims about the whole text.
pub fn printed(report: Report) -> Text {
  claim result.starts_with("PASS") == every line in report.lines { line.faults.is_empty() }
  claim every line in report.lines {
    if line.faults.is_empty() {
      every value in line.relayed { result.contains(quoted(value)) }
    }
  }

  claim every line in report.lines {
    if not is_about_vessel(line.field) {
      every value in line.original { result.contains(quoted(value)) }
    }
  }

  "{report}"
}

// A vessel's field only passes if the relay's values, which its line quotes, are the original's.
pub proof fn faultless_lines_have_every_value(report: Report, original: [Entry], relay: [Entry]) {
  require keeps_every_value(report, original, relay), judges_vessel_fields(report, original, relay)
  claim every entry in original { report.lines[Int(entry.field)].original.has(entry.value) }
  claim every entry in relay { report.lines[Int(entry.field)].relayed.has(entry.value) }
  claim every line in report.lines {
    if line.faults.is_empty() and is_about_vessel(line.field) { line.original == line.relayed }
  }
}
