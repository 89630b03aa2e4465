// Reads a message from the words that were logged, leaving each value just as it was written.
import ./clauses { Word, clause_size, words_of }
import ./cues { Opener, opener_of, read_clause }
import ./lemmas/set_phrases { phrases_stay_whole }
import ./message { Entry, Field }
import ./reading_rules {
  are_in_order, capitals_of, chars_of, is_at_its_place, is_in_set_phrase, is_repeat, keeps_words,
  stands_at,
}

// A value, and where it starts in the transcript. Both numbers count from 1, and a character is a
// Unicode code point.
pub data Value { field: Field, text: Text, line: Int, character: Int }

// The values of a transcript, in the order that they were logged.
pub data Reading { values: List<Value> }

// Returns the values as a message to check.
pub fn Reading.message(self) -> List<Entry> {
  claim result.size == @values.size and every at, entry in result {
    entry.field == @values[at].field and entry.value == @values[at].text
  }

  @values.map(value => Entry(value.field, value.text))
}

pub type Refusal =
  // The transcript's first word isn't MAYDAY, or it has no words.
  | not_mayday
  // This is the first line on which a cue has no value in its clause.
  | cue_without_value(Int)

pub Refusal is Shown {
  fn text(self) -> Text {
    match self {
      :not_mayday => "the transcript doesn't open with MAYDAY"
      :cue_without_value(line) => "a cue has no value on line {line}"
    }
  }
}

pub fn values_in(lines: [Str]) -> List<Value> fails Refusal {
  claim if succeeds {
    are_in_order(result) and every value in result { is_at_its_place(value, lines) }
  }

  claim if succeeds {
    every index, line in lines { keeps_words(result, index + 1, words_of(line.char_list())) }
  }

  var is_heading = match opening_of(lines) {
    some(:mayday_relay) => true
    some(:mayday) => false
    else => fail :not_mayday
  }

  var values = List<Value>()
  for index, line in lines {
    invariant every i in 0..index { keeps_words(values, i + 1, words_of(lines[i].char_list())) }
    invariant every value in values { value.line <= index and is_at_its_place(value, lines) }

    chars = line.char_list()
    spans = spans_in(chars, index + 1, edit is_heading)
    values.extend(values_at(spans, chars, index + 1))
  }

  values
}

// The phrase that opens the first clause with any words, if it's one of those that are skipped.
fn opening_of(lines: [Str]) -> Opener? {
  for line in lines {
    words = words_of(line.char_list())
    if not words.is_empty() {
      return opener_of(words[..clause_size(words)].map(word => word.capitals))
    }
  }

  none
}

// Which of a line's characters are a value, counted from 0.
data Span { field: Field, start: Size, end: Size }

// Whether the spans are in order, with none empty, overlapping or past the limit.
spec fn are_apart(spans: [Span], limit: Int) -> Bool {
  every j, span in spans {
    span.start < span.end <= limit and every i in 0..j { spans[i].end <= span.start }
  }
}

// Whether each of the first words is part of a set phrase or of one of the spans.
spec fn keep_first_words(spans: [Span], words: [Word], count: Int) -> Bool {
  every at, word in words {
    at >= count
      or is_in_set_phrase(capitals_of(words), at)
      or any span in spans { span.start <= word.start and word.end <= span.end }
  }
}

// What a bare clause would do, if one came next.
type Bare = begins(Field) | continues_last_value

fn spans_in(line: [Char], line_number: Int, edit is_heading: Bool) -> List<Span> fails Refusal {
  claim if succeeds { are_apart(result, line.size) }
  claim if succeeds {
    keep_first_words(result, words_of(line), words_of(line).size)
  }

  words = words_of(line)
  var spans = List<Span>(), done = 0, bare = Bare.begins(:other_information)
  while done < words.size {
    invariant keep_first_words(spans, words, done)
    invariant are_apart(spans, if done == 0 { 0 } else { words[done - 1].end })

    clause = words[done..done + clause_size(words[done..])]
    proof phrases_stay_whole(capitals_of(words), done, done + clause.size)
    prove capitals_of(words)[done..done + clause.size] == clause.map(word => word.capitals)
    done += clause.size
    match read_clause(clause.map(word => word.capitals), edit is_heading) {
      :skipped => bare = :begins(:other_information)
      :cue_without_value => fail :cue_without_value(line_number)
      :introduced(part) => {
        last = clause[part.end - 1]
        spans.push(Span { field: part.field, start: clause[part.start].start, end: last.end })
        bare = if part.is_closed {
          :begins(:other_information)
        } else {
          bare_after(part.field, last.mark)
        }
      }
      :bare => {
        last = clause[clause.size - 1]
        match bare {
          :begins(field) => spans.push(Span { field, start: clause[0].start, end: last.end })
          :continues_last_value => spans[spans.size - 1].end = last.end
        }

        bare = bare_after(spans[spans.size - 1].field, last.mark)
      }
    }
  }

  spans
}

// A comma after a name leads to another name. Any other value runs on.
fn bare_after(field: Field, mark: Char?) -> Bare {
  is_name = field is :vessel_name | :station_name
  if is_name and mark == ',' { :begins(field) } else { :continues_last_value }
}

fn values_at(spans: [Span], chars: [Char], line: Int) -> List<Value> {
  proved require are_apart(spans, chars.size)
  claim result.size == spans.size and every i, value in result {
    value.line == line
      and value.character == spans[i].start + 1
      and chars_of(value.text).size == spans[i].end - spans[i].start
      and stands_at(value.text, chars, value.character)
  }

  spans.map(span => Value {
    field: span.field,
    text: text_of(chars[span.start..span.end]),
    line,
    character: span.start + 1,
  })
}

// This is only here for its claim, without which `values_at` can't be proved.
fn text_of(chars: [Char]) -> Text {
  claim chars_of(result) == chars

  Text.from_chars(chars)
}

// Calls repeat who's calling, and a relay needn't do so as often.
pub fn without_repeats(values: [Value]) -> List<Value> {
  claim every value in result { values.has(value) }
  claim if are_in_order(values) { are_in_order(result) }
  claim if are_in_order(values) {
    every value in values { result.has(value) or is_repeat(value, result) }
  }

  var kept = List<Value>(), heard = Set<(Field, Text)>()
  for at, value in values {
    invariant every earlier in kept { values[..at].has(earlier) }
    invariant every key in heard {
      any earlier in kept { (earlier.field, earlier.text) == key }
    }

    if tells_who(value.field) {
      if heard.has((value.field, value.text)) { continue }
      heard.add((value.field, value.text))
    }

    kept.push(value)
  }

  kept
}

fn tells_who(field: Field) -> Bool {
  field is :vessel_name | :call_sign | :identity_number | :station_name | :station_call_sign
}
