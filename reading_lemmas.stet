// Why a set phrase that's found in part of a line is one in the whole line.
import ./reading_rules { is_in_set_phrase, is_set_phrase }

pub proof fn phrase_has_its_words(words: [Text], start: Int, end: Int) {
  require 0 <= start <= end <= words.size
  claim if is_set_phrase(words[start..end]) {
    every at in start..end { is_in_set_phrase(words, at) }
  }
}

pub proof fn phrases_stay_whole(words: [Text], from: Int, to: Int) {
  require 0 <= from <= to <= words.size
  claim every at in from..to {
    if is_in_set_phrase(words[from..to], at - from) { is_in_set_phrase(words, at) }
  } by {
    prove every start in 0..to - from {
      every end in start..to - from + 1 {
        if start <= at - from < end and is_set_phrase(words[from..to][start..end]) {
          is_in_set_phrase(words, at)
        }
      }
    } by {
      prove words[from..to][start..end] == words[from + start..from + end]
      phrase_has_its_words(words, from + start, from + end)
    }
  }
}
