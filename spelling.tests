import ./tests/characters { characters_up_to, characters_with, exceptions }

// The words are written out again, so that a slip in the table is noticed.
const letters = "Alfa Alpha Bravo Charlie Delta Echo Foxtrot Golf Hotel India Juliett Juliet Kilo "
  + "Lima Mike November Oscar Papa Quebec Romeo Sierra Tango Uniform Victor Whiskey X-ray Xray "
  + "Yankee Zulu"

const digits = "Zero One Two Three Four Five Six Seven Eight Nine Niner 0 1 2 3 4 5 6 7 8 9"

test "each word stands for its first letter or its digit, in any ASCII case" {
  words = "{letters} {digits}"
  expect spelled_by(each(words, words.upper_ascii(), words.lower_ascii()))
    == "AABCDEFGHIJJKLMNOPQRSTUVWXXYZ012345678990123456789"

  expect spelled_by("x-RaY nInEr") == "X9"
}

test "a spelling is two or more of the words, and nothing else" {
  logged = each(
    "",
    " ",
    "Kilo",
    " 7 ",
    "GKF",
    "Golf K Foxtrot",
    "Golf-Kilo-Foxtrot",
    "Golf, Kilo, Foxtrot",
    "Golf Kilo Foxtrot.",
    "Golf Kilo over",
    "GolfKilo Foxtrot",
    "Golf 27",
    "Golf X ray",
    "Golf Whisky",
    "Golf \u{212a}ilo",
    "Golf \u{17f}ierra",
    "Golf \u{667}",
  )

  expect spelled_by(logged) is none
}

test "any white space may stand between and around the words, and no other character may" {
  spaces = characters_with(["White_Space"])
  wrong = exceptions(characters_up_to(0xffff), c => {
    expected: Text? = if spaces.has(c) { "GK" } else { none }
    ["{c}Golf Kilo", "Golf{c}Kilo", "Golf {c}{c} Kilo", "Golf Kilo{c}"].all(
      logged => spelled_by(logged) == expected
    )
  })

  expect wrong == []
}

test "a word with a character more or less is only known if it's in the alphabet too" {
  known = "{letters} {digits}".lower_ascii().words().map(word => copy word)
  word = each(known)
  for at in 0..=word.size {
    var near = "aehirty-1".char_list().map(c => "{word[..at]}{c}{word[at..]}")
    if at < word.size { near.push(word[..at] + word[at + 1..]) }
    for other in near {
      expect (spelled_by("Golf {other}") is not none) == known.has(other)
    }
  }
}
