// Why looking for a value's keys in one set is the same as comparing it with each name.
import ../names { sound_keys }
import ../station_rules { overlaps }

// A value sounds like one of the names exactly when it has one of their keys.
pub proof fn keys_decide_overlap(value: Text, names: [Text], keys: Set<Text>) {
  require not value.is_blank(), value.size <= Size.max_items()
  require every name in names { name.size <= Size.max_items() }
  require every key: Text {
    keys.has(key) == any name in names { not name.is_blank() and sound_keys(name).has(key) }
  }

  claim overlaps([value], names) == any key in sound_keys(value) { keys.has(key) }

  prove sound_keys(value).has(sound_keys(value)[0])
}
