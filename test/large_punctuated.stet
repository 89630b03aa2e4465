// Checks a relay that gives very many call signs, against an original that spells as many with
// punctuation, and one at great length. Comparing each with every other would take hours.
import mayday { Entry }

const copies = 100_000

fn spelled(number: Int) -> Text {
  "Golf-X-ray-" + "{number}".char_list().map(digit => "{digit}").join(", ")
}

fn main() -> u8 {
  var original = List<Entry>(), relay = List<Entry>()
  for at in 0..copies {
    original.push(Entry(:station_call_sign, spelled(copies - 1 + at)))
    relay.push(Entry(:station_call_sign, "GX{at}"))
  }

  long = Entry(:call_sign, "X-ray/".repeat(1_000_000))
  report = mayday.check(original + [long], relay + [long], _ => none, _ => none)

  // Only the relay's last call sign is in the original.
  text = "{report}"
  is_right = report.faults(:station_call_sign) == [:no_register_entry, :unchanged]
    and text.ends_with(`"Golf-X-ray-1, 9, 9, 9, 9, 8"`)

  if not is_right {
    Log.line("the report is wrong, and starts with {text.first_bytes(80)}")
  }

  if is_right { 0 } else { 1 }
}
