// How a line of a transcript divides into words and clauses.
import ./reading_rules { are_whole_words, is_in_word }

// `start` and `end` count the line's characters from 0. `mark` is the comma or full stop that ends
// the word's clause, if it's the last word there.
pub data Word { start: Size, end: Size, capitals: Text, mark: Char? }

pub fn words_of(line: [Char]) -> List<Word> {
  claim are_whole_words(result, line)
  claim every at in 0..line.size {
    if is_in_word(line, at) {
      any word in result { word.start <= at < word.end }
    }
  }

  claim every word in result { is_in_capitals(word, line) }

  var words = List<Word>(), start = 0
  for at in 0..line.size {
    invariant are_whole_words(words, line) and start <= at
    invariant if is_in_word(line, at) {
      (every i in start..at { is_in_word(line, i) })
        and not is_in_word(line, start - 1)
        and every word in words { word.end < start }
    }

    invariant every word in words { word.end <= at and is_in_capitals(word, line) }
    invariant every i in 0..at {
      if is_in_word(line, i) {
        (i >= start and is_in_word(line, at)) or any word in words { word.start <= i < word.end }
      }
    }

    end = at + 1
    if is_gap(line, at) {
      start = end
    } else if end == line.size or is_gap(line, end) {
      capitals = Text.from_chars(line[start..end]).upper_ascii()
      words.push(Word { start, end, capitals, mark: opening_mark(line[end..]) })
    }
  }

  words
}

spec fn is_in_capitals(word: Word, line: [Char]) -> Bool {
  word.start <= word.end <= line.size
    and word.capitals == Text.from_chars(line[word.start..word.end]).upper_ascii()
}

// Returns how many of the words are in the first one's clause.
pub fn clause_size(words: [Word]) -> Size {
  claim min(1, words.size) <= result <= words.size

  last = words.find_where(word => word.mark is not none) else return words.size
  last + 1
}

fn is_gap(line: [Char], at: Size) -> Bool {
  require at < line.size

  line[at].is_space() or is_mark(line, at)
}

fn is_mark(line: [Char], at: Size) -> Bool {
  require at < line.size

  line[at] is ',' | '.' and (at + 1 == line.size or line[at + 1].is_space())
}

// Only the first mark after a word counts. Any others end clauses that have no words.
fn opening_mark(rest: [Char]) -> Char? {
  at = try rest.find_where(c => not c.is_space())
  if is_mark(rest, at) { rest[at] } else { none }
}
