// Compares the reader with a slow model of its rules, which shares none of its code.
import mayday { Field, Refusal, Value, read_transcript }

// One byte for each character, in capitals, with plain spaces, and a space at the end. A comma that
// ends a clause becomes "|", and a full stop that does becomes "~".
fn outline(line: Str) -> Text {
  plain = line.char_list().map(c => if c.is_space() { ' ' } else if c > 'z' { '?' } else { c })
  "{Text.from_chars(plain).upper_ascii()} ".replace(", ", "| ").replace(". ", "~ ")
}

// Returns what follows a phrase, if the words begin with it.
fn after(words: Str, phrase: Str) -> Text? {
  var rest = copy words.trim_start()
  for word in phrase.words() {
    if not "{rest} ".starts_with("{word} ") { return none }
    rest = copy rest[word.size..].trim_start()
  }

  rest
}

// Returns what comes before a phrase, if the words end with it.
fn before(words: Str, phrase: Str) -> Text? {
  for at in 0..words.size {
    if (at == 0 or words[at - 1] == ' ') and after(words[at..], phrase) == "" { return words[..at] }
  }

  none
}

const rows: List<(Text, Field)> = [
  ("PERSONS ON BOARD", :persons_on_board),
  ("THIS IS", :vessel_name),
  ("RECEIVED FROM", :vessel_name),
  ("CALL SIGN", :call_sign),
  ("MMSI", :identity_number),
  ("POSITION", :position),
  ("MY POSITION IS", :position),
  ("I AM", :nature_of_distress),
  ("WE ARE", :nature_of_distress),
  ("I REQUIRE", :assistance_required),
  ("WE REQUIRE", :assistance_required),
]

// Returns the cue that the words begin with, its field, and what follows it.
fn row_of(words: Str) -> (Text, Field, Text)? {
  for (cue, field) in rows {
    if (after(words, cue) else after(words, "{cue}:")) is some(rest) { return (cue, field, rest) }
  }

  none
}

type Previous = line_start | skipped | plain_mayday | first_row | name_and_comma | other_words

fn model(text: Str) -> List<Value> fails Refusal {
  clauses = text.split('\n').list().flat_map(line => {
    outline(line).replace("|", "~").split('~').map(clause => copy clause.trim())
  })

  opening = clauses.first_where(clause => clause != "") else ""
  if after(opening, "MAYDAY") is none { fail :not_mayday }

  var is_heading = after(opening, "MAYDAY RELAY") is not none, values = List<Value>()
  for index, line in text.split('\n').list() {
    shape = outline(line)
    var previous = Previous.line_start, end = -1
    for clause in shape.replace("|", "~").split('~') {
      end += clause.size + 1
      var words = copy clause.trim_start()
      if words == "" { continue }

      loop {
        if (after(words, "MAYDAY RELAY") else after(words, "ALL STATIONS")) is some(rest) {
          words = rest
          previous = :skipped
        } else {
          words = after(words, "MAYDAY") else break
          previous = :plain_mayday
          is_heading = false
        }
      }

      is_own_number = is_heading
        and row_of(words) is some(("MMSI", _, number))
        and number.trim().size == 9
        and number.trim().parse_digits(10) is not none

      if words.trim() is "" | "OVER" or is_own_number {
        previous = :skipped
        continue
      }

      var start = end - words.size, field: Field? = none
      closed = before(words, "PERSONS ON BOARD") else before(words, "PERSON ON BOARD")
      if closed is some(rest) {
        words = rest
        field = :persons_on_board
        is_heading = false
      } else if row_of(words) is some((cue, cued, rest)) {
        words = rest
        start = end - words.size
        field = cued
        if cue is not "THIS IS" | "CALL SIGN" | "MMSI" { is_heading = false }
        if is_heading and cue == "THIS IS" { field = :station_name }
        if is_heading and cue == "CALL SIGN" { field = :station_call_sign }
      } else {
        field = match previous {
          :plain_mayday => :vessel_name
          :line_start | :skipped | :first_row => :other_information
          :name_and_comma => values[values.size - 1].field
          :other_words => none
        }
      }

      if words.trim() == "" { fail :cue_without_value(index + 1) }
      if field is some(begun) {
        values.push(Value { field: begun, text: "", line: index + 1, character: start + 1 })
      }

      edit value = values[values.size - 1]
      value.text = Text.from_chars(line.char_list()[value.character - 1..start + words.trim().size])
      previous = if closed is not none {
        :first_row
      } else if value.field is :vessel_name | :station_name and shape.get(end) == '|' {
        :name_and_comma
      } else {
        :other_words
      }
    }
  }

  who: List<Field> = [:vessel_name, :call_sign, :identity_number, :station_name, :station_call_sign]
  var kept = List<Value>()
  for value in values {
    is_repeat = kept.any(earlier => earlier.field == value.field and earlier.text == value.text)
    if not (is_repeat and who.has(value.field)) { kept.push(value) }
  }

  kept
}

fn expect_as_modeled(text: Str) {
  expected = model(text) catch refusal {
    _ = read_transcript(text) catch actual {
      expect (text, actual) == (text, refusal)
      return
    }

    panic("this should be refused: {text}")
  }

  expect (text, read_transcript(text).values) == (text, expected)
}

// Few names, so that they're often repeated, and scraps of phrases, so that they often nearly fit.
const pieces: List<Text> = [
  "Mayday",
  "mayday  RELAY",
  "All stations",
  "over",
  "This is Tern",
  "this\tis: Tern",
  "Tern",
  "Received from Tern",
  "call sign Tern",
  "MMSI 235001234",
  "mmsi: 2350",
  "235001234",
  "Position 50.5",
  "My position is: 5,1",
  "I am É\u{1f6df}",
  "we are Tern",
  "I require 4",
  "We require: 4",
  "4 persons on board",
  "1 Person on board",
  "Persons on board 4",
  "on board",
  "relay",
  "is",
  "I",
  "my",
  ":",
  ".",
  "position",
]

const joints: List<Text> = [" ", ", ", ". ", "\n", ",\r\n", " \u{a0}", " , . ", ""]

test "every three pieces of a call or a relay are read as the model reads them" {
  set_time_limit(120s)
  opening = each("Mayday, ", "Mayday relay ")
  joint = each(joints[..4])
  for a in pieces {
    for b in pieces {
      for c in pieces { expect_as_modeled("{opening}{a}{joint}{b}, {c}") }
    }
  }
}

test "a drawn transcript is read as the model reads it" (steps: List<(u8, u8)>) {
  var text = each("", "Mayday ", "Mayday relay, ")

  // Every prefix is tried, since a long transcript would often be refused.
  for (piece, joint) in steps {
    text.add(pieces[Int(piece) % pieces.size] + joints[Int(joint) % joints.size])
    expect_as_modeled(text)
  }
}

test "any text at all is read as the model reads it" (text: Text) {
  expect_as_modeled(each("", "Mayday ", "Mayday relay this is ") + text)
}
