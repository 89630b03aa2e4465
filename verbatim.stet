// The rules for what the vessel said, which a relay has to repeat exactly.
import ./message { Entry, Field, values_of }
import ./report { Fault }
import ./rules { are_reordered, given, judges_wording }

pub fn faults(original: [Entry], relay: [Entry], field: Field) -> List<Fault> {
  claim judges_wording(result, given(original, field), given(relay, field))
  claim every other: Field {
    result.has(:reordered(other)) == are_reordered(original, relay, field, other)
  }

  claim result.is_empty()
    == (given(original, field) == given(relay, field)
      and every other: Field { not are_reordered(original, relay, field, other) })

  swapped = Field.all.filter(other => have_changed_places(original, relay, field, other))
  prove every other: Field {
    swapped.has(other) == are_reordered(original, relay, field, other)
  }

  moves = swapped.map(other => Fault.reordered(other))
  prove every other in swapped { moves.has(:reordered(other)) }
  wording_faults(values_of(original, field), values_of(relay, field)) + moves
}

fn wording_faults(said: [Text], relayed: [Text]) -> List<Fault> {
  if said == relayed { return [] }
  if relayed.is_empty() { [:dropped] } else if said.is_empty() { [:added] } else { [:altered] }
}

// Fields are compared two at a time, so that a gap left by a third doesn't count as a move.
fn have_changed_places(original: [Entry], relay: [Entry], a: Field, b: Field) -> Bool {
  claim result == are_reordered(original, relay, a, b)

  has_order_to_keep(original, relay, a)
    and has_order_to_keep(original, relay, b)
    and order_of(original, a, b) != order_of(relay, a, b)
}

// A field that's given more or less often than before is already reported for its wording.
fn has_order_to_keep(original: [Entry], relay: [Entry], field: Field) -> Bool {
  field.is_verbatim
    and original.count(entry => entry.field == field) == relay.count(entry => entry.field == field)
}

fn order_of(message: [Entry], a: Field, b: Field) -> List<Field> {
  message.filter(entry => entry.field == a or entry.field == b).map(entry => entry.field)
}
