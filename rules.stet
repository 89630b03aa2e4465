// The terms that the claims about messages, the vessel's fields and reports are stated in. They
// call none of the code but `Report.faults`, so that one slip can't change both.
import ./message { Entry, Field }
import ./report { Fault, Report }

pub spec fn is_about_vessel(field: Field) -> Bool {
  field != :station_name and field != :station_call_sign
}

// The values that a message gives for a field, in order.
pub spec fn given(message: [Entry], field: Field) -> [Text] {
  claim every value in result { value.size <= Size.max_items() }

  message.filter(entry => entry.field == field).map(entry => entry.value)
}

// Those of them that aren't blank.
pub spec fn filled_in(message: [Entry], field: Field) -> [Text] {
  given(message, field).filter(value => not value.is_blank())
}

// Whether two lists differ at most in order and in repeats.
pub spec fn have_same_values(a: [Text], b: [Text]) -> Bool {
  (every value in a { b.has(value) }) and every value in b { a.has(value) }
}

// Whether these are the right faults for the wording of something that the vessel said, with none
// that's meant for a station's details.
pub spec fn judges_wording(faults: [Fault], said: [Text], relayed: [Text]) -> Bool {
  faults.has(:dropped) == (said.size > 0 and relayed.size == 0)
    and faults.has(:added) == (said.size == 0 and relayed.size > 0)
    and faults.has(:altered) == (said.size > 0 and relayed.size > 0 and said != relayed)
    and every fault in faults { fault is :dropped | :added | :altered | :reordered(_) }
}

// The order in which a message mentions two fields.
pub spec fn mentions(message: [Entry], a: Field, b: Field) -> [Field] {
  message.filter(entry => entry.field == a or entry.field == b).map(entry => entry.field)
}

// Whether a message gives both fields, and has finished with `a` before it starts on `b`.
pub spec fn is_all_before(message: [Entry], a: Field, b: Field) -> Bool {
  opaque
  message.any(entry => entry.field == a)
    and message.any(entry => entry.field == b)
    and every i, first in message {
      every j, second in message {
        if first.field == a and second.field == b { i < j }
      }
    }
}

// Whether all of `a` came before all of `b`, and now comes after.
pub spec fn are_swapped(original: [Entry], relay: [Entry], a: Field, b: Field) -> Bool {
  is_all_before(original, a, b) and is_all_before(relay, b, a)
}

// Whether a relay gives two of the vessel's fields in another order. If it gives one more or less
// often than the original, their mentions can't be paired off, so they have to be swapped outright.
pub spec fn are_reordered(original: [Entry], relay: [Entry], a: Field, b: Field) -> Bool {
  is_about_vessel(a)
    and is_about_vessel(b)
    and if given(original, a).size == given(relay, a).size
        and given(original, b).size == given(relay, b).size {
          mentions(original, a, b) != mentions(relay, a, b)
        } else {
          are_swapped(original, relay, a, b) or are_swapped(original, relay, b, a)
        }
}

// All that a message says for the vessel, in order.
pub spec fn vessel_part(message: [Entry]) -> [Entry] {
  message.filter(entry => is_about_vessel(entry.field))
}

// Whether a report has exactly the right faults for each field that a relay has to repeat.
pub spec fn judges_vessel_fields(report: Report, original: [Entry], relay: [Entry]) -> Bool {
  every field: Field {
    if is_about_vessel(field) {
      judges_wording(report.faults(field), given(original, field), given(relay, field))
        and every other: Field {
          report.faults(field).has(:reordered(other))
            == are_reordered(original, relay, field, other)
        }
    }
  }
}

// Whether a report says of every two fields that were swapped outright that they changed places.
pub spec fn reports_every_swap(report: Report, original: [Entry], relay: [Entry]) -> Bool {
  every a: Field {
    every b: Field {
      if is_about_vessel(a)
          and is_about_vessel(b)
          and is_all_before(original, a, b)
          and is_all_before(relay, b, a) {
        report.faults(a).has(:reordered(b)) and report.faults(b).has(:reordered(a))
      }
    }
  }
}

// Whether each line has all that each message gave for its field, in order, and nothing else.
pub spec fn keeps_every_value(report: Report, original: [Entry], relay: [Entry]) -> Bool {
  every line in report.lines {
    line.original == given(original, line.field) and line.relayed == given(relay, line.field)
  }
}
