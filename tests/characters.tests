// Helpers for the tests that try a rule on every character.
import unicode

pub fn characters_up_to(last: Int) -> List<Char> {
  var found = List<Char>()
  for code in 0..=last {
    if Char.of(u32(code)) is some(c) { found.push(c) }
  }

  found
}

pub fn all_characters() -> List<Char> { characters_up_to(0x10ffff) }

pub fn defined_characters() -> List<Char> {
  all_characters().filter(c => unicode.category(c) is not :unassigned | :private_use)
}

// The characters that have any of these Unicode properties.
pub fn characters_with(properties: [Str]) -> Set<Char> {
  var found = Set<Char>()
  for property in properties {
    ranges = unicode.property_ranges(property) else panic("Unicode has this property")
    for range in ranges.chunks(2) {
      for code in range[0]..=range[1] {
        found.add(Char.of(u32(code)) else panic("it's a character"))
      }
    }
  }

  found
}

// The codes of the first few characters that break a rule, which are enough to show what's wrong.
pub fn exceptions(characters: [Char], rule: fn(Char) -> Bool) -> List<Text> {
  characters.filter(c => not rule(c)).first_items(8).map(c => Int(c).hex(4))
}

test "a sweep leaves out no character, and names those that break its rule" {
  expect all_characters().size == 0x110000 - 0x800  // Surrogates aren't characters.
  expect exceptions(defined_characters(), c => c is not 'A' | '\u{e01ef}') == ["0041", "e01ef"]
}
