// Which names and call signs sound the same on the air.
import unicode
import ./lemmas/sounds { keys_decide_overlap }
import ./station_rules { overlaps }

// This is looser than the other comparisons, because here it's a match that fails the check. A
// vessel mustn't pass for another station just because its name was logged in capitals.
pub fn any_sound_alike(values: [Text], others: [Text]) -> Bool {
  claim result == overlaps(values, others)

  // No station is taken for the vessel, or for the last sender, when they gave nothing to go by.
  claim if result {
    any other in others { not other.is_blank() }
  }

  if others.is_empty() { return false }
  keys = sounds_of(others)
  for value in values {
    if value.is_blank() { continue }
    proof keys_decide_overlap(value, others, keys)
    if has_sound(keys, value) { return true }
  }

  false
}

// The keys of all the names that aren't blank.
pub fn sounds_of(names: [Text]) -> Set<Text> {
  claim every key: Text {
    result.has(key) == any name in names { not name.is_blank() and sound_keys(name).has(key) }
  }

  var keys = Set<Text>()
  for name in names {
    if not name.is_blank() { keys.extend(sound_keys(name)) }
  }

  keys
}

pub fn has_sound(keys: Set<Text>, name: Str) -> Bool {
  claim result == any key in sound_keys(name) { keys.has(key) }

  sound_keys(name).any(key => keys.has(key))
}

// Two names share a key if they differ only in case, spaces, punctuation, accents or characters
// that aren't drawn. The claims take this as the meaning of sounding alike, so it's only tested.
pub fn sound_keys(name: Str) -> List<Text> {
  claim result.size > 0

  drawn = without(name, unicode.is_default_ignorable)

  // The iota under ᾳ is an accent, but in capitals it's a letter. So ᾳ is both ΑΙ and Α, which
  // aren't each other, and one key won't do.
  if not drawn.contains(iota_subscript) { return [sound_key(drawn)] }
  [sound_key(drawn), sound_key(drawn.replace(iota_subscript, ""))]
}

const iota_subscript = "\u{345}"

// In Turkish, ı goes with I and i with İ. A name doesn't say which language's capitals it's in, so
// all four count as one letter. The dot of İ goes with the other accents.
fn sound_key(name: Str) -> Text { without(unicode.name_key(name), is_silent).replace("ı", "i") }

// Returns the rest of the text, with each mark apart from its letter. Marks that were parted by a
// dropped character have to be put in order again.
fn without(text: Str, is_dropped: fn(Char) -> Bool) -> Text {
  unicode.nfd(Text.from_chars(unicode.nfd(text).char_list().filter(c => not is_dropped(c))))
}

fn is_silent(c: Char) -> Bool {
  c.is_space() or is_punctuation(c) or c is '\u{300}'..='\u{36f}'
}

pub fn is_punctuation(c: Char) -> Bool { unicode.category(c).label.starts_with("P") }
