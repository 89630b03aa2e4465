// Why joining the rows of a printed report loses none of them, and adds none.

pub proof fn split_undoes_join(rows: [[u8]], separator: u8) {
  require rows.size > 0, every row in rows { not row.has(separator) }
  claim rows.join([separator]).parts(separator) == rows
  decreases rows.size

  rest = rows[..rows.size - 1]

  // The last row splits off whole, and the others follow by induction.
  parts_join(rest.join([separator]), separator, rows[rows.size - 1])
  if rest.size > 0 { split_undoes_join(rest, separator) }
}
