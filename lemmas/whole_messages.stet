// Why comparing fields one and two at a time is the same as comparing whole messages.
import ../message { Entry, Field }
import ../rules {
  are_reordered, are_swapped, given, is_about_vessel, is_all_before, mentions, vessel_part,
}

pub spec fn agree_by_field(a: [Entry], b: [Entry]) -> Bool {
  every f: Field {
    if is_about_vessel(f) {
      given(a, f) == given(b, f) and every g: Field {
        if is_about_vessel(g) { mentions(a, f, g) == mentions(b, f, g) }
      }
    }
  }
}

pub proof fn comparisons_agree(a: [Entry], b: [Entry]) {
  claim agree_by_field(a, b) == (vessel_part(a) == vessel_part(b))

  if agree_by_field(a, b) { fields_decide_whole(a, b) }
  if vessel_part(a) == vessel_part(b) { whole_decides_fields(a, b) }
}

// Nothing slips between the fields. If the messages ended differently, the two fields that they
// end with would show it, so the last entries match and can be taken off.
proof fn fields_decide_whole(a: [Entry], b: [Entry]) {
  require agree_by_field(a, b)
  claim vessel_part(a) == vessel_part(b)
  decreases a.size + b.size

  if a.size > 0 { split_last(a) }
  if b.size > 0 { split_last(b) }
  if a.last() is some(x) and not is_about_vessel(x.field) {
    fields_decide_whole(a[..a.size - 1], b)
  } else if b.last() is some(y) and not is_about_vessel(y.field) {
    fields_decide_whole(a, b[..b.size - 1])
  } else if a.last() is some(x) and b.last() is some(y) {
    prove mentions(a, x.field, y.field) == mentions(b, x.field, y.field)
    prove x.field == y.field
    prove given(a, x.field) == given(b, x.field)
    prove x == y
    fields_decide_whole(a[..a.size - 1], b[..b.size - 1])
  } else if a.last() is some(x) {
    prove given(a, x.field).size > 0
  } else if b.last() is some(y) {
    prove given(b, y.field).size > 0
  }
}

proof fn split_last(message: [Entry]) {
  require message.size > 0

  spec rest = message[..message.size - 1]
  spec x = message[message.size - 1]
  claim vessel_part(message)
    == if is_about_vessel(x.field) { vessel_part(rest) + [x] } else { vessel_part(rest) }
  claim every f: Field {
    given(message, f) == if x.field == f { given(rest, f) + [x.value] } else { given(rest, f) }
  }

  claim every f: Field {
    every g: Field {
      mentions(message, f, g)
        == if x.field == f or x.field == g {
          mentions(rest, f, g) + [x.field]
        } else {
          mentions(rest, f, g)
        }
    }
  }
}

// Where the station's details stand makes no difference to the vessel's fields.
proof fn whole_decides_fields(a: [Entry], b: [Entry]) {
  require vessel_part(a) == vessel_part(b)
  claim agree_by_field(a, b)

  prove every f: Field {
    every g: Field {
      if is_about_vessel(f) and is_about_vessel(g) {
        given(a, f) == given(b, f) and mentions(a, f, g) == mentions(b, f, g)
      }
    }
  } by {
    details_are_ignored(a, f, g)
    details_are_ignored(b, f, g)
  }
}

proof fn details_are_ignored(message: [Entry], f: Field, g: Field) {
  claim if is_about_vessel(f) { given(vessel_part(message), f) == given(message, f) }
  claim if is_about_vessel(f) and is_about_vessel(g) {
    mentions(vessel_part(message), f, g) == mentions(message, f, g)
  }
}

// Two fields that were swapped outright count as reordered, however often they're given.
pub proof fn swaps_are_reorderings(original: [Entry], relay: [Entry]) {
  claim every a: Field {
    every b: Field {
      if is_about_vessel(a) and is_about_vessel(b) and are_swapped(original, relay, a, b) {
        are_reordered(original, relay, a, b) and are_reordered(original, relay, b, a)
      }
    }
  } by {
    later_is_mentioned_last(original, a, b)
  }
}

proof fn later_is_mentioned_last(message: [Entry], a: Field, b: Field) {
  claim if is_all_before(message, a, b) {
    a != b and mentions(message, a, b).last() == b and mentions(message, b, a).last() == b
  }
}
