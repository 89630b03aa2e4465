// Reads a message from the words that were logged, leaving each value just as it was written.
import ./clauses { clause_size, words_of }
import ./cues { Opener, opener_of, part_of }
import ./message { Entry, Field }

// A value, and where it starts in the transcript. Both numbers count from 1, and a character is a
// Unicode code point.
pub data Value { field: Field, text: Text, line: Int, character: Int }

// The values of a transcript, in the order that they were logged.
pub data Reading { values: List<Value> }

// Returns the values as a message to check.
pub fn Reading.message(self) -> List<Entry> { @values.map(value => Entry(value.field, value.text)) }

pub type Refusal =
  // The transcript's first word isn't MAYDAY, or it has no words.
  | not_mayday
  // This is the first line on which a cue has no value in its clause.
  | cue_without_value(Int)

pub Refusal is Shown {
  fn text(self) -> Text {
    match self {
      :not_mayday => "the transcript doesn't open with MAYDAY"
      :cue_without_value(line) => "a cue has no value on line {line}"
    }
  }
}

pub fn values_in(transcript: Str) -> List<Value> fails Refusal {
  lines = transcript.split('\n').list()
  var is_heading = match opening_of(lines) {
    some(:mayday_relay) => true
    some(:mayday) => false
    else => fail :not_mayday
  }

  var values = List<Value>()
  for index, line in lines {
    chars = line.char_list()
    spans = spans_in(chars, edit is_heading) else fail :cue_without_value(index + 1)
    values.extend(spans.map(span => Value {
      field: span.field,
      text: Text.from_chars(chars[span.start..span.end]),
      line: index + 1,
      character: span.start + 1,
    }))
  }

  values
}

// The phrase that opens the first clause with any words, if it's one of those that are skipped.
fn opening_of(lines: [Str]) -> Opener? {
  for line in lines {
    words = words_of(line.char_list())
    if not words.is_empty() {
      return opener_of(words[..clause_size(words)].map(word => word.capitals))
    }
  }

  none
}

// Which of a line's characters are a value, counted from 0.
data Span { field: Field, start: Size, end: Size }

// Returns none if a cue has no value.
fn spans_in(line: [Char], edit is_heading: Bool) -> List<Span>? {
  words = words_of(line)
  var spans = List<Span>(), done = 0

  // The field that words without a cue would begin, or none if they'd continue the last value.
  var next: Field? = :other_information
  while done < words.size {
    clause = words[done..done + clause_size(words[done..])]
    done += clause.size
    part = part_of(clause.map(word => word.capitals), edit is_heading) else {
      next = :other_information
      continue
    }

    if part.start == part.end { return none }
    last = clause[part.end - 1]
    if (part.field else next) is some(field) {
      spans.push(Span { field, start: clause[part.start].start, end: last.end })
    } else {
      spans[spans.size - 1].end = last.end
    }

    next = if part.is_closed {
      :other_information
    } else {
      another_name(spans[spans.size - 1].field, last.mark)
    }
  }

  spans
}

// A comma after a name leads to another name.
fn another_name(field: Field, mark: Char?) -> Field? {
  if field is :vessel_name | :station_name and mark == ',' { field } else { none }
}

// Calls repeat who's calling, and a relay needn't do so as often.
pub fn without_repeats(take values: List<Value>) -> List<Value> {
  var kept = List<Value>(), heard = Set<(Field, Text)>()
  for value in take values {
    if tells_who(value.field) {
      if heard.has((value.field, value.text)) { continue }
      heard.add((value.field, value.text))
    }

    kept.push(value)
  }

  kept
}

fn tells_who(field: Field) -> Bool {
  field is :vessel_name | :call_sign | :identity_number | :station_name | :station_call_sign
}
