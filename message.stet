// A distress message, as the fields that were spoken, in the order that they were spoken.
import ./rules { filled_in, given, have_same_values }

// A field is either part of what the vessel said, which a relay repeats, or one of the sending
// station's details, which a relay replaces with its own.
pub table Field       | label: Str            | is_verbatim: Bool {
  vessel_name         | "vessel name"         | true
  call_sign           | "call sign"           | true
  identity_number     | "identity number"     | true
  position            | "position"            | true
  nature_of_distress  | "nature of distress"  | true
  assistance_required | "assistance required" | true
  persons_on_board    | "persons on board"    | true
  other_information   | "other information"   | true
  station_name        | "station name"        | false
  station_call_sign   | "station call sign"   | false
}

// Every value is text, even a number, since "04" isn't "4" character for character.
pub data Entry { field: Field, value: Text }

pub fn Entry.new(field: Field, take value: Text) -> Entry {
  // Tidying a value here would hide a difference from every comparison that follows.
  claim result.field == field and result.value == old value

  Entry { field, value }
}

// Returns each value that a message gives for a field, in order.
pub fn values_of(message: [Entry], field: Field) -> List<Text> {
  claim result == given(message, field)

  message.filter(entry => entry.field == field).map(entry => entry.value)
}

// The same, without the blanks.
pub fn non_blank_values_of(message: [Entry], field: Field) -> List<Text> {
  claim result == filled_in(message, field)

  values_of(message, field).filter(value => not value.is_blank())
}

// Each value that a message gives for a field, but only once.
pub fn distinct_values_of(message: [Entry], field: Field) -> List<Text> {
  claim have_same_values(result, given(message, field))

  var values = Set<Text>()
  for at, entry in message {
    invariant every value: Text { values.has(value) == given(message[..at], field).has(value) }

    if entry.field == field { values.add(entry.value) }
  }

  values.into_list()
}
