// Which names and call signs sound the same on the air.
import unicode

// Two names have the same key if they differ only in case, in spaces at either end, in characters
// that aren't drawn, or in the encoding of accents. The claims take this as the meaning of sounding
// alike, so it's only tested.
pub fn sound_key(name: Str) -> Text {
  drawn = Text.from_chars(name.char_list().filter(c => not unicode.is_default_ignorable(c)))

  // In Turkish, ı goes with I and i with İ. A name doesn't say which language's capitals it's in,
  // so all four count as one letter. That can leave an accent to be joined to its i again.
  unicode.name_key(unicode.name_key(drawn).replace("ı", "i").replace("i\u{307}", "i"))
}
