// Call signs that are spelled out in the radio alphabet, as in "Golf Kilo Foxtrot".
import unicode
import ./message { Field }
import ./names { is_punctuation }
import ./station_rules { is_confirmed, meaning_of }

// Whether a station's detail matches what's `listed` in its entry. A name can't be spelled.
pub fn matches_entry(field: Field, value: Str, listed: Str) -> Bool {
  claim result == is_confirmed(field, value, listed)

  value == listed or (field == :station_call_sign and spelled_by(value) == listed)
}

// Returns the call sign that some words spell, or none unless they're two or more of the alphabet's
// and nothing else.
pub fn spelled_by(logged: Str) -> Text? {
  spec said = unicode.words(logged)
  claim (result is not none)
    == (not logged.is_blank()
      and said.size >= 2
      and every word in said { meaning_of(word.upper_ascii()) is not none })

  claim if result is some(spelled) {
    spelled.size == said.size
      and every at, word in said { meaning_of(word.upper_ascii()) == spelled[at] }
  }

  // So a spelling never has a blank looked up.
  claim if result is some(spelled) { not spelled.is_blank() }

  words = unicode.words(logged)
  if logged.is_blank() or words.size < 2 { return none }

  var call_sign = ""
  for word in words { call_sign.push(try symbol_of(word.upper_ascii())) }
  call_sign
}

// The same, but punctuation parts words too. This reads a call sign in the original, where finding
// a spelling can only refuse a station.
pub fn loosely_spelled_by(logged: Str) -> Text? {
  claim if spelled_by(logged) is some(spelled) { result == spelled }
  claim if result is some(spelled) { not logged.is_blank() and not spelled.is_blank() }

  if logged.is_blank() { return none }
  spelled_by(logged) else spelled_by(without_punctuation(logged))
}

// Puts a space for each mark, apart from the hyphen of X-ray.
fn without_punctuation(logged: Str) -> Text {
  chars = logged.upper_ascii().replace("X-RAY", "XRAY").char_list()
  Text.from_chars(chars.map(c => if is_punctuation(c) { ' ' } else { c }))
}

table symbol_of(word: Str) -> Ascii? {
  claim (result is none) == (meaning_of(word) is none)
  claim if result is some(symbol) { meaning_of(word) == symbol and '0' <= symbol <= 'Z' }

  "ALFA" or "ALPHA"        => 'A'
  "BRAVO"                  => 'B'
  "CHARLIE"                => 'C'
  "DELTA"                  => 'D'
  "ECHO"                   => 'E'
  "FOXTROT"                => 'F'
  "GOLF"                   => 'G'
  "HOTEL"                  => 'H'
  "INDIA"                  => 'I'
  "JULIETT" or "JULIET"    => 'J'
  "KILO"                   => 'K'
  "LIMA"                   => 'L'
  "MIKE"                   => 'M'
  "NOVEMBER"               => 'N'
  "OSCAR"                  => 'O'
  "PAPA"                   => 'P'
  "QUEBEC"                 => 'Q'
  "ROMEO"                  => 'R'
  "SIERRA"                 => 'S'
  "TANGO"                  => 'T'
  "UNIFORM"                => 'U'
  "VICTOR"                 => 'V'
  "WHISKEY"                => 'W'
  "X-RAY" or "XRAY"        => 'X'
  "YANKEE"                 => 'Y'
  "ZULU"                   => 'Z'
  "0" or "ZERO"            => '0'
  "1" or "ONE"             => '1'
  "2" or "TWO"             => '2'
  "3" or "THREE"           => '3'
  "4" or "FOUR"            => '4'
  "5" or "FIVE"            => '5'
  "6" or "SIX"             => '6'
  "7" or "SEVEN"           => '7'
  "8" or "EIGHT"           => '8'
  "9" or "NINE" or "NINER" => '9'
  else                     => none
}
