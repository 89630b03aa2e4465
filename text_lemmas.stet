// Why joining the parts of a printed report loses none of them, and adds no line.

pub proof fn shown_in_join(parts: [[u8]], separator: [u8]) {
  claim every part in parts { parts.join(separator).contains(part) }
  decreases parts.size

  if parts.size > 0 {
    rest = parts[..parts.size - 1]
    last = parts[parts.size - 1]
    shown_in_join(rest, separator)
    shown_between([], last, [])
    shown_between(rest.join(separator) + separator, last, [])
    shown_between([], rest.join(separator), separator + last)
  }
}

proof fn shown_between(before: [u8], text: [u8], after: [u8]) {
  claim (before + text + after).contains(text)
  claim every part: [u8] {
    if text.contains(part) { (before + text + after).contains(part) }
  }

  prove appears_at(before + text + after, text, before.size)
  prove every part: [u8] {
    every at in 0..text.size + 1 {
      if appears_at(text, part, at) { appears_at(before + text + after, part, before.size + at) }
    }
  }
}

pub proof fn split_undoes_join(rows: [[u8]], separator: u8) {
  require rows.size > 0, every row in rows { not row.has(separator) }
  claim rows.join([separator]).parts(separator) == rows
  decreases rows.size

  rest = rows[..rows.size - 1]
  parts_join(rest.join([separator]), separator, rows[rows.size - 1])
  if rest.size > 0 { split_undoes_join(rest, separator) }
}
