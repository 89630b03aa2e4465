// Checks and prints two messages of half a million entries. That takes seconds, and would take
// hours if each value were compared with every other.
import mayday { Entry, Field, Station, Vessel }

const copies = 50_000

fn main() -> u8 {
  var original = List<Entry>(), relay = List<Entry>()
  for at in 0..copies {
    for field in Field.all {
      original.push(Entry(field, "said {at}"))
      relay.push(Entry(field, if field.is_verbatim { "said {at}" } else { "GKF" }))
    }
  }

  relay.push(Entry(:position, "the last word"))
  original.push(Entry(:other_information, "{"é".repeat(1_000_000)}1"))
  relay.push(Entry(:other_information, "{"é".repeat(1_000_000)}2"))
  relay.push(Entry(:station_name, "GKG"))
  report = mayday.check(
    original,
    relay,
    find_vessel: number => Vessel { name: "name of {number}", call_sign: "sign of {number}" },
    find_station: _ => Station { name: "GKF", call_sign: "GKF" },
  )

  text = "{report}"
  lines = text.lines()
  is_right = lines.size == 11
    and lines[0] == "FAIL: position, other information, station name"
    and lines[4].ends_with(`"said 49999", "the last word"`)
    and lines[4].count(`"said `) == 2 * copies
    and lines[8].ends_with(`(value 50001, character 1000001: "2" instead of "1")`)
    and lines[9].contains(
      `(value 50001, character 3: "G" instead of "F"); the original has "said 0"`
    )
    and lines[9].ends_with(`"said 49999"`)
    and lines[9].count(`"said `) == copies

  if not is_right {
    Log.line("the report is wrong, and starts with {text.first_bytes(80)}")
  }

  if is_right { 0 } else { 1 }
}
