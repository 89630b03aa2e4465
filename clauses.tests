// Writes each clause's words in capitals, and then its mark in brackets.
fn clauses_in(line: Str) -> List<Text> {
  words = words_of(line.char_list())
  var found = List<Text>(), first = 0
  while first < words.size {
    clause = words[first..first + clause_size(words[first..])]
    mark = if clause[clause.size - 1].mark is some(c) { " [{c}]" } else { "" }
    found.push(clause.map(word => word.capitals).join(" ") + mark)
    first += clause.size
  }

  found
}

test "a comma or a full stop only ends a clause before a space or the line's end" {
  expect clauses_in("50 06.5 N, 1,200 m. Over.") == ["50 06.5 N [,]", "1,200 M [.]", "OVER [.]"]
  expect clauses_in("Jr., wait... .5; a! b") == ["JR. [,]", "WAIT.. [.]", ".5; A! B"]
}

test "a clause with no words is ignored, along with its mark" {
  expect clauses_in(each("", " \r", ". , .")) == []
  expect clauses_in(", a , . b. , c") == ["A [,]", "B [.]", "C"]
}

test "any white space is a space, and nothing else is" {
  space = each("\t", "\r", "\u{b}", "\u{85}", "\u{a0}", "\u{2028}", "\u{3000}")
  expect clauses_in("a{space}b,{space}c.{space}") == ["A B [,]", "C [.]"]
  expect clauses_in("a\u{200b}b,\u{feff}c") == ["A\u{200b}B,\u{feff}C"]
}

test "a word's place is counted in code points, and only its ASCII letters change case" {
  expect words_of(" é\u{1f6df}a  ſı.".char_list()) == [
    Word { start: 1, end: 4, capitals: "é\u{1f6df}A", mark: none },
    Word { start: 6, end: 8, capitals: "ſı", mark: '.' },
  ]
}
