// Why a set phrase that's found in part of a line is one in the whole line.
import ../reading_rules { is_in_set_phrase }

pub proof fn phrases_stay_whole(words: [Text], from: Int, to: Int) {
  require 0 <= from <= to <= words.size
  claim every at in from..to {
    if is_in_set_phrase(words[from..to], at - from) { is_in_set_phrase(words, at) }
  }
}
