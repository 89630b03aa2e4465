// Which names and call signs sound the same on the air.
import unicode

// Two names share a key if they differ only in case, spaces, punctuation, accents or characters
// that aren't drawn. The claims take this as the meaning of sounding alike, so it's only tested.
pub fn sound_keys(name: Str) -> List<Text> {
  claim result.size > 0

  drawn = without(name, unicode.is_default_ignorable)

  // The iota under ᾳ is an accent, but in capitals it's a letter. So ᾳ is both ΑΙ and Α, which
  // aren't each other, and one key won't do.
  if not drawn.contains(iota_subscript) { return [sound_key(drawn)] }
  [sound_key(drawn), sound_key(drawn.replace(iota_subscript, ""))]
}

const iota_subscript = "\u{345}"

// In Turkish, ı goes with I and i with İ. A name doesn't say which language's capitals it's in, so
// all four count as one letter. The dot of İ goes with the other accents.
fn sound_key(name: Str) -> Text { without(unicode.name_key(name), is_silent).replace("ı", "i") }

// Returns the rest of the text, with each mark apart from its letter. Marks that were parted by a
// dropped character have to be put in order again.
fn without(text: Str, is_dropped: fn(Char) -> Bool) -> Text {
  unicode.nfd(Text.from_chars(unicode.nfd(text).char_list().filter(c => not is_dropped(c))))
}

fn is_silent(c: Char) -> Bool {
  c.is_space() or is_punctuation(c) or c is '\u{300}'..='\u{36f}'
}

pub fn is_punctuation(c: Char) -> Bool { unicode.category(c).label.starts_with("P") }
