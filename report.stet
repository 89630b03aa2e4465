// What a check found, field by field.
import unicode
import ./difference { Difference }
import ./lemmas/printing { split_undoes_join }
import ./message { Field }
import ./rules { is_about_vessel }

pub type Fault =
  // The original has this field, and the relay doesn't.
  | dropped
  // The relay has this field, and the original doesn't.
  | added
  // Both have it, but not character for character.
  | altered
  // This field has changed places with the one that's named.
  | reordered(Field)
  // The relay doesn't give this detail of its station, or gives only blanks.
  | missing
  // The relay's station call sign is absent, blank or unlisted, so nothing confirms this detail.
  | no_register_entry
  // The station's register entry has this text instead.
  | differs_from_register(Text)
  // This is the distressed vessel's own name or call sign, by the original or by the register.
  | vessels_own
  // This is the name or call sign of the station that sent the original.
  | unchanged

// What each message gave for one field, and what's wrong with the relay's.
pub data Line { field: Field, original: List<Text>, relayed: List<Text>, faults: List<Fault> }

// Has a line for every field, in the order of `Field.all`.
pub type Report { pub readonly lines: List<Line> }
  claim has_every_field(@lines)

spec fn has_every_field(lines: [Line]) -> Bool {
  lines.size == Field.all.size and every at, line in lines { Int(line.field) == at }
}

internal fn Report.new(take lines: List<Line>) -> Report {
  proved require has_every_field(lines)

  Report { lines }
}

pub fn Report.passes(self) -> Bool {
  claim result == every field: Field { @faults(field).is_empty() }

  @lines.all(line => line.faults.is_empty())
}

// Returns what's wrong with one field, which is nothing if it was relayed correctly.
pub fn Report.faults(self, field: Field) -> List<Fault> { @lines[Int(field)].faults }

pub fn Report.failed_fields(self) -> List<Field> {
  claim every field: Field { result.has(field) == not @faults(field).is_empty() }

  @lines.filter(line => not line.faults.is_empty()).map(line => line.field)
}

// The verdict, and then a line for each field.
pub Report is Shown {
  fn text(self) -> Text {
    claim result.bytes.parts('\n') == [verdict_of(self)] + @lines.map(line => "  {line}".bytes)
    claim every line in @lines { result.contains("{line}") }

    // An operator who only reads the first word is never told that a faulty relay is right.
    claim result.starts_with("PASS") == every line in @lines { line.faults.is_empty() }

    failed = @failed_fields().map(field => field.label)
    verdict = if @passes() { "PASS" } else { "FAIL: {failed.join(", ")}" }
    prove verdict.bytes == verdict_of(self)
    prove not verdict.has('\n')
    rows = [verdict] + @lines.map(line => "  {line}")
    prove every row in rows { not row.has('\n') }
    proof split_undoes_join(rows.map(row => row.bytes), '\n')
    rows.join("\n")
  }
}

// The first line of a printed report, which names just the fields that have a fault.
spec fn verdict_of(report: Report) -> [u8] {
  failed = report.lines.filter(line => line.faults.size > 0).map(line => line.field.label.bytes)
  if failed.size == 0 { "PASS" } else { "FAIL: ".bytes + failed.join(", ") }
}

pub Line is Shown {
  fn text(self) -> Text {
    // No message or register entry can forge a line, such as one that says PASS.
    claim not result.has('\n')

    // Nothing that was lost from the call, or put into it, is hidden from the operator.
    claim if @faults.has(:dropped) or @faults.has(:altered) or not is_about_vessel(@field) {
      every value in @original { result.contains(quoted(value)) }
    }

    claim if @faults.is_empty() or any fault in @faults { is_about_relayed_text(fault) } {
      every value in @relayed { result.contains(quoted(value)) }
    }

    // The operator is shown where to look, even if two values look the same.
    claim every fault in @faults { @shows_difference(result, fault) }

    state = if not @faults.is_empty() {
      @faults.map(fault => @explain(fault)).join("; ")
    } else if @relayed.is_empty() {
      "not given"
    } else {
      "ok, {quoted_list(@relayed)}"
    }

    if @field.is_verbatim or @original.is_empty() { return "{@field.label}: {state}" }

    // The original's sender isn't relayed, and the vessel's words may have run on into its details.
    "{@field.label}: {state}; the original has {quoted_list(@original)}"
  }
}

// Whether a fault lies in some text that the relay gave, and not in its absence or its place.
spec fn is_about_relayed_text(fault: Fault) -> Bool {
  fault is not :dropped | :missing | :reordered(_)
}

// Whether a text has the pointer that goes with a fault, if any does.
spec fn Line.shows_difference(self, text: Str, fault: Fault) -> Bool {
  match fault {
    :altered => text.contains(@pointer(difference.from_original(@relayed, @original)))
    :differs_from_register(listed) =>
      text.contains(@pointer(difference.from_register(@field, @relayed, listed)))
    else => true
  }
}

fn Line.explain(self, fault: Fault) -> Text {
  claim not result.has('\n')
  claim if fault is :dropped | :altered { result.contains(quoted_list(@original)) }
  claim if is_about_relayed_text(fault) { result.contains(quoted_list(@relayed)) }
  claim @shows_difference(result, fault)

  match fault {
    :dropped => "{quoted_list(@original)} was dropped"
    :added => "{quoted_list(@relayed)} was added"
    :altered => "{quoted_list(@original)} was altered to {quoted_list(@relayed)}"
      + @pointer(difference.from_original(@relayed, @original))
    :reordered(other) => "changed places with {other.label}"
    :missing => "missing"
    :no_register_entry => "no register entry confirms {quoted_list(@relayed)}"
    :differs_from_register(listed) => "{quoted_list(@relayed)} should be {quoted(listed)}"
      + @pointer(difference.from_register(@field, @relayed, listed))
    :vessels_own => "{quoted_list(@relayed)} is the distressed vessel's own"
    :unchanged => "{quoted_list(@relayed)} was left unchanged from the original"
  }
}

// The words that follow a fault's own to show its first difference, if it has one.
fn Line.pointer(self, first: Difference?) -> Text {
  claim not result.has('\n')

  found = first else return ""
  is_repeated = @relayed.size > 1 or (@field.is_verbatim and @original.size > 1)
  value = if is_repeated { "value {found.pair + 1}, " } else { "" }
  sides = "{quoted_side(found.relayed)} instead of {quoted_side(found.expected)}"
  " ({value}character {found.at + 1}: {sides})"
}

// Any character outside ASCII could look just like the other side's, so it's escaped.
fn quoted_side(side: Char?) -> Text {
  claim not result.has('\n')

  c = side else return "nothing"
  if c is ' '..='~' { quoted("{c}") } else { "\"{escaped(c)}\"" }
}

fn quoted_list(values: [Text]) -> Text {
  claim not result.has('\n')
  claim every value in values { result.contains(quoted(value)) }

  values.map(value => quoted(value)).join(", ")
}

// Escapes what could forge a line of the report, and what a reader couldn't see was different.
pub fn quoted(value: Str) -> Text {
  claim not result.has('\n')

  var out = "\""
  for c in value.chars {
    invariant not out.has('\n')

    if c.is_unsafe_to_print() or not can_be_seen(c) {
      out.add(escaped(c))
    } else {
      if c is '"' | '\\' { out.push('\\') }
      out.push_char(c)
    }
  }

  out + "\""
}

fn escaped(c: Char) -> Text { "\\u\{{Int(c).hex(4)}}" }

// Unicode counts the empty Braille cell and the null notehead as symbols, but they draw nothing.
fn can_be_seen(c: Char) -> Bool {
  unicode.is_printable(c)
    and not unicode.is_default_ignorable(c)
    and c is not '\u{2800}' | '\u{1d159}'
}
