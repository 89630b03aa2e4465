// The terms that the claims about reading a transcript are stated in. They call none of the code.
import ./clauses { Word }
import ./transcript { Value }

pub spec fn chars_of(text: Str) -> [Char] { text.chars.remaining() }

// Whether a text stands in a line at this character, counted from 1.
pub spec fn stands_at(text: Str, line: [Char], character: Int) -> Bool {
  end = character - 1 + chars_of(text).size
  1 <= character <= end <= line.size and line[character - 1..end] == chars_of(text)
}

// Whether a value is exactly the transcript's text at its place, and isn't empty.
pub spec fn is_at_its_place(value: Value, lines: [Str]) -> Bool {
  1 <= value.line <= lines.size
    and stands_at(value.text, chars_of(lines[value.line - 1]), value.character)
}

// Whether a value is over by the time that the transcript reaches this place.
pub spec fn ends_before(value: Value, line: Int, character: Int) -> Bool {
  value.line < line
    or (value.line == line and value.character + chars_of(value.text).size <= character)
}

pub spec fn are_in_order(values: [Value]) -> Bool {
  every j, later in values {
    every i in 0..j { ends_before(values[i], later.line, later.character) }
  }
}

// Whether a character is neither a space nor a mark that ends a clause.
pub spec fn is_in_word(line: [Char], at: Int) -> Bool {
  0 <= at < line.size
    and not line[at].is_space()
    and (line[at] is not ',' | '.' or (at + 1 < line.size and not line[at + 1].is_space()))
}

// Whether each word is a whole one, and ends before the next starts.
pub spec fn are_whole_words(words: [Word], line: [Char]) -> Bool {
  (every word in words {
    word.start < word.end <= line.size
      and (every at in word.start..word.end { is_in_word(line, at) })
      and not is_in_word(line, word.start - 1)
      and not is_in_word(line, word.end)
  })
    and every j, later in words {
      every i in 0..j { words[i].end < later.start }
    }
}
