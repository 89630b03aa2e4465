// The terms that the package's claims are stated in. They're kept apart from the code, and call
// none of it, so that one slip can't change both.
import unicode
import ./message { Entry, Field }
import ./report { Fault }

pub spec fn is_about_vessel(field: Field) -> Bool {
  field != :station_name and field != :station_call_sign
}

// The values that a message gives for a field, in order.
pub spec fn given(message: [Entry], field: Field) -> [Text] {
  message.filter(entry => entry.field == field).map(entry => entry.value)
}

// Whether these are the right faults for the wording of something that the vessel said.
pub spec fn judges_wording(faults: [Fault], said: [Text], relayed: [Text]) -> Bool {
  faults.has(:dropped) == (said.size > 0 and relayed.size == 0)
    and faults.has(:added) == (said.size == 0 and relayed.size > 0)
    and faults.has(:altered) == (said.size > 0 and relayed.size > 0 and said != relayed)
}

// The order in which a message mentions two fields.
pub spec fn mentions(message: [Entry], a: Field, b: Field) -> [Field] {
  message.filter(entry => entry.field == a or entry.field == b).map(entry => entry.field)
}

// Whether a relay gives two of the vessel's fields as often as the original, but in another order.
pub spec fn are_reordered(original: [Entry], relay: [Entry], a: Field, b: Field) -> Bool {
  is_about_vessel(a)
    and given(original, a).size == given(relay, a).size
    and is_about_vessel(b)
    and given(original, b).size == given(relay, b).size
    and mentions(original, a, b) != mentions(relay, a, b)
}

// All that a message says for the vessel, in order.
pub spec fn vessel_part(message: [Entry]) -> [Entry] {
  message.filter(entry => is_about_vessel(entry.field))
}

// Whether any of the values is one of the others, apart from case, outer spaces and accents'
// encoding.
pub spec fn overlaps(values: [Text], others: [Text]) -> Bool {
  any value in values {
    any other in others { unicode.name_key(value) == unicode.name_key(other) }
  }
}

pub spec fn is_filled_in(values: [Text]) -> Bool {
  any value in values { not value.is_blank() }
}

// Whether a relay gives a detail, and every time just as it's listed.
pub spec fn is_as_listed(values: [Text], listed: Str) -> Bool {
  is_filled_in(values) and every value in values { value == listed }
}
