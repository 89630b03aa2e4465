// What the set phrases in a clause say about the rest of its words, which are given in capitals.
import ./message { Field }
import ./reading_rules { is_in_set_phrase, is_set_phrase }

// What a clause holds, as far as its own words can tell.
pub type Clause =
  // Every word is skipped.
  | skipped
  // It has a cue, but no words for that to introduce.
  | cue_without_value
  // A cue, or a skipped phrase that opens the clause, gives the other words their field.
  | introduced(Part)
  // It has no set phrase, so what its words are depends on what came before.
  | bare

// A clause's words in `start..end`, which are neither skipped nor a cue. `is_closed` says that the
// cue follows the words, so nothing can continue them.
pub data Part { field: Field, start: Size, end: Size, is_closed: Bool = false }

// `is_heading` is true for as long as a relay's heading lasts, in which the station speaks for
// itself.
pub fn read_clause(words: [Text], edit is_heading: Bool) -> Clause {
  claim if result is :introduced(part) { part.start < part.end <= words.size }
  claim every at in 0..words.size {
    result is :bare
      or (result is :introduced(part) and part.start <= at < part.end)
      or is_in_set_phrase(words, at)
  }

  var start = 0, last_opener: Opener? = none
  while opener_of(words[start..]) is some(opener) {
    start += opener.size
    last_opener = opener
    if opener == :mayday { is_heading = false }
  }

  rest = words[start..]
  if rest is [] | ["OVER"] { return :skipped }
  if is_heading and rest is ["MMSI" | "MMSI:", number] and is_nine_digits(number) {
    return :skipped
  }

  cue = cue_of(rest) else {
    opener = last_opener else return :bare
    return :introduced(Part { field: opener.introduces, start, end: words.size })
  }

  if cue.before + cue.after == rest.size { return :cue_without_value }
  field = match cue.in_heading {
    some(in_heading) if is_heading => in_heading
    else => {
      is_heading = false
      cue.field
    }
  }

  :introduced(Part {
    field,
    start: start + cue.before,
    end: words.size - cue.after,
    is_closed: cue.after > 0,
  })
}

fn is_nine_digits(word: Str) -> Bool { word.size == 9 and word.bytes.all(byte => byte.is_digit()) }

// The phrases that are skipped when they open a clause, and the field of words that directly follow
// one without a cue.
pub table Opener | size: Size | introduces: Field {
  mayday_relay   | 2          | :other_information
  mayday         | 1          | :vessel_name
  all_stations   | 2          | :other_information
}

pub fn opener_of(words: [Text]) -> Opener? {
  claim if result is some(opener) {
    opener.size <= words.size and is_set_phrase(words[..opener.size])
  }

  match words {
    ["MAYDAY", "RELAY", ..] => :mayday_relay
    ["MAYDAY", ..] => :mayday
    ["ALL", "STATIONS", ..] => :all_stations
    else => none
  }
}

// A cue is so many words before its value, or after it. `in_heading` is the field that it gives in
// a relay's heading, or none if it ends the heading.
data Cue { field: Field, in_heading: Field? = none, before: Size = 0, after: Size = 0 }

fn cue_of(words: [Text]) -> Cue? {
  claim if result is some(cue) {
    cue.before + cue.after <= words.size
      and (cue.before == 0 or is_set_phrase(words[..cue.before]))
      and (cue.after == 0 or is_set_phrase(words[words.size - cue.after..]))
  }

  match words {
    [.., "PERSONS" | "PERSON", "ON", "BOARD"] => Cue { field: :persons_on_board, after: 3 }
    ["PERSONS", "ON", "BOARD" | "BOARD:", ..] => Cue { field: :persons_on_board, before: 3 }
    ["THIS", "IS" | "IS:", ..] => Cue { field: :vessel_name, in_heading: :station_name, before: 2 }
    ["RECEIVED", "FROM" | "FROM:", ..] => Cue { field: :vessel_name, before: 2 }
    ["CALL", "SIGN" | "SIGN:", ..] => Cue {
      field: :call_sign,
      in_heading: :station_call_sign,
      before: 2,
    }
    ["MMSI" | "MMSI:", ..] => Cue {
      field: :identity_number,
      in_heading: :identity_number,
      before: 1,
    }
    ["POSITION" | "POSITION:", ..] => Cue { field: :position, before: 1 }
    ["MY", "POSITION", "IS" | "IS:", ..] => Cue { field: :position, before: 3 }
    ["I", "AM" | "AM:", ..] => Cue { field: :nature_of_distress, before: 2 }
    ["WE", "ARE" | "ARE:", ..] => Cue { field: :nature_of_distress, before: 2 }
    ["I" | "WE", "REQUIRE" | "REQUIRE:", ..] => Cue { field: :assistance_required, before: 2 }
    else => none
  }
}
