// What a check found, field by field.
import ./message { Field }

pub type Fault =
  // The original has this field, and the relay doesn't.
  | dropped
  // The relay has this field, and the original doesn't.
  | added
  // Both have it, but not character for character.
  | altered
  // This field has changed places with the one that's named.
  | reordered(Field)
  // The relay doesn't give this detail of its station, or gives only blanks.
  | missing
  // The relay's station call sign is absent or unlisted, so nothing confirms this detail.
  | no_register_entry
  // The station's register entry has this text instead.
  | differs_from_register(Text)
  // This is the distressed vessel's own name or call sign, by the original or by the register.
  | vessels_own
  // This is the name or call sign of the station that sent the original.
  | unchanged

// What each message gave for one field, and what's wrong with the relay's.
pub data Line { field: Field, original: List<Text>, relayed: List<Text>, faults: List<Fault> }

// Has a line for every field, in the order of `Field.all`.
pub type Report { pub readonly lines: List<Line> }

internal fn Report.new(take lines: List<Line>) -> Report { Report { lines } }

pub fn Report.passes(self) -> Bool { @lines.all(line => line.faults.is_empty()) }

// Returns what's wrong with one field, which is nothing if it was relayed correctly.
pub fn Report.faults(self, field: Field) -> List<Fault> { @lines[Int(field)].faults }

pub fn Report.failed_fields(self) -> List<Field> {
  @lines.filter(line => not line.faults.is_empty()).map(line => line.field)
}
