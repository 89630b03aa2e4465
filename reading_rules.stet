// The terms that the claims about reading a transcript are stated in. They call none of the code.
import ./clauses { Word }
import ./transcript { Value }

pub spec fn chars_of(text: Str) -> [Char] { text.chars.remaining() }

// Whether a text stands in a line at this character, counted from 1.
pub spec fn stands_at(text: Str, line: [Char], character: Int) -> Bool {
  end = character - 1 + chars_of(text).size
  1 <= character <= end <= line.size and line[character - 1..end] == chars_of(text)
}

// Whether a value is exactly the transcript's text at its place, and isn't empty.
pub spec fn is_at_its_place(value: Value, lines: [Str]) -> Bool {
  1 <= value.line <= lines.size
    and stands_at(value.text, chars_of(lines[value.line - 1]), value.character)
}

// Whether a value is over by the time that the transcript reaches this place.
pub spec fn is_over_by(value: Value, line: Int, character: Int) -> Bool {
  value.line < line
    or (value.line == line and value.character + chars_of(value.text).size <= character)
}

pub spec fn are_in_order(values: [Value]) -> Bool {
  every j, later in values {
    every i in 0..j { is_over_by(values[i], later.line, later.character) }
  }
}

// Whether a character is neither a space nor a mark that ends a clause.
pub spec fn is_in_word(line: [Char], at: Int) -> Bool {
  0 <= at < line.size
    and not line[at].is_space()
    and (line[at] is not ',' | '.' or (at + 1 < line.size and not line[at + 1].is_space()))
}

// Whether each word is a whole one, and ends before the next starts.
pub spec fn are_whole_words(words: [Word], line: [Char]) -> Bool {
  (every word in words {
    word.start < word.end <= line.size
      and (every at in word.start..word.end { is_in_word(line, at) })
      and not is_in_word(line, word.start - 1)
      and not is_in_word(line, word.end)
  })
    and every j, later in words {
      every i in 0..j { words[i].end < later.start }
    }
}

// Whether these words, in capitals, are exactly one cue or one thing that's skipped.
pub spec fn is_set_phrase(words: [Text]) -> Bool {
  match words {
    ["MAYDAY"] | ["MAYDAY", "RELAY"] | ["ALL", "STATIONS"] | ["OVER"] => true
    ["PERSON", "ON", "BOARD"] | ["PERSONS", "ON", "BOARD" | "BOARD:"] => true
    ["THIS", "IS" | "IS:"] | ["RECEIVED", "FROM" | "FROM:"] | ["CALL", "SIGN" | "SIGN:"] => true
    ["MMSI" | "MMSI:" | "POSITION" | "POSITION:"] | ["MY", "POSITION", "IS" | "IS:"] => true
    ["I", "AM" | "AM:"] | ["WE", "ARE" | "ARE:"] | ["I" | "WE", "REQUIRE" | "REQUIRE:"] => true
    ["MMSI" | "MMSI:", number] => number.size == 9
      and every byte in number.bytes { '0' <= byte <= '9' }
    else => false
  }
}

// Whether a word is part of a whole set phrase.
pub spec fn is_in_set_phrase(words: [Text], at: Int) -> Bool {
  opaque
  any start in 0..words.size {
    any end in start..words.size + 1 { start <= at < end and is_set_phrase(words[start..end]) }
  }
}

pub spec fn capitals_of(words: [Word]) -> [Text] { words.map(word => word.capitals) }

// Whether a value has the whole of a word on this line.
pub spec fn covers(value: Value, line: Int, word: Word) -> Bool {
  value.line == line
    and value.character - 1 <= word.start
    and word.end <= value.character - 1 + chars_of(value.text).size
}

// Whether each word of a line is part of a set phrase or of one of the values.
pub spec fn keeps_words(values: [Value], line: Int, words: [Word]) -> Bool {
  opaque
  every at, word in words {
    is_in_set_phrase(capitals_of(words), at) or any value in values { covers(value, line, word) }
  }
}

// Whether a value is a name, a call sign or an identity number that's exactly an earlier one of its
// field.
pub spec fn is_repeat(value: Value, values: [Value]) -> Bool {
  value.field is :vessel_name | :call_sign | :identity_number | :station_name | :station_call_sign
    and any earlier in values {
      earlier.field == value.field
        and earlier.text == value.text
        and is_over_by(earlier, value.line, value.character)
    }
}

// Whether each word of a line is part of a set phrase, of one of the values, or of a text in the
// transcript that repeats one of them.
pub spec fn loses_no_word(values: [Value], lines: [Str], line: Int, words: [Word]) -> Bool {
  every at, word in words {
    is_in_set_phrase(capitals_of(words), at) or any said: Value {
      covers(said, line, word)
        and is_at_its_place(said, lines)
        and (values.has(said) or is_repeat(said, values))
    }
  }
}
