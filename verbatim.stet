// The rules for what the vessel said, which a relay has to repeat exactly.
import ./message { Entry, Field, values_of }
import ./report { Fault }
import ./rules { are_reordered, given, is_all_before, judges_wording }

pub fn faults(original: [Entry], relay: [Entry], field: Field) -> List<Fault> {
  claim judges_wording(result, given(original, field), given(relay, field))
  claim every other: Field {
    result.has(:reordered(other)) == are_reordered(original, relay, field, other)
  }

  claim result.is_empty()
    == (given(original, field) == given(relay, field)
      and every other: Field { not are_reordered(original, relay, field, other) })

  swapped = Field.all.filter(other => have_changed_places(original, relay, field, other))
  prove every other: Field {
    swapped.has(other) == are_reordered(original, relay, field, other)
  }

  moves = swapped.map(other => Fault.reordered(other))
  prove every other in swapped { moves.has(:reordered(other)) }
  wording_faults(values_of(original, field), values_of(relay, field)) + moves
}

fn wording_faults(said: [Text], relayed: [Text]) -> List<Fault> {
  if said == relayed { return [] }
  if relayed.is_empty() { [:dropped] } else if said.is_empty() { [:added] } else { [:altered] }
}

// Fields are compared two at a time, so that a gap left by a third doesn't count as a move.
fn have_changed_places(original: [Entry], relay: [Entry], a: Field, b: Field) -> Bool {
  claim result == are_reordered(original, relay, a, b)

  if a == b or not a.is_verbatim or not b.is_verbatim { return false }
  if is_given_as_often(original, relay, a) and is_given_as_often(original, relay, b) {
    return order_of(original, a, b) != order_of(relay, a, b)
  }

  // Leaving out a repeat, or adding one, isn't a move. But it can't explain an outright swap.
  (comes_wholly_before(original, a, b) and comes_wholly_before(relay, b, a))
    or (comes_wholly_before(original, b, a) and comes_wholly_before(relay, a, b))
}

fn is_given_as_often(original: [Entry], relay: [Entry], field: Field) -> Bool {
  original.count(entry => entry.field == field) == relay.count(entry => entry.field == field)
}

// Whether the last mention of `a` comes before the first of `b`.
fn comes_wholly_before(message: [Entry], a: Field, b: Field) -> Bool {
  claim result == is_all_before(message, a, b)

  message.find_last_where(entry => entry.field == a) is some(end)
    and message.find_where(entry => entry.field == b) is some(start)
    and end < start
}

fn order_of(message: [Entry], a: Field, b: Field) -> List<Field> {
  message.filter(entry => entry.field == a or entry.field == b).map(entry => entry.field)
}
