// Checks a relay that spells its call sign very often, and once at great length, against an
// original that spells it as often.
import mayday { Entry, Station }

const copies = 200_000

fn main() -> u8 {
  original = List.filled(copies, Entry(:station_call_sign, "golf kilo foxtrot"))
  relay = [Entry(:station_name, "Falmouth Coastguard")]
    + List.filled(copies, Entry(:station_call_sign, "Golf Kilo Foxtrot"))
    + [Entry(:station_call_sign, "Golf ".repeat(1_000_000))]

  falmouth = Station { name: "Falmouth Coastguard", call_sign: "GKF" }
  report = mayday.check(
    original,
    relay,
    find_vessel: _ => none,
    find_station: call_sign => if call_sign == "GKF" { falmouth } else { none },
  )

  text = "{report}"
  is_right = text.starts_with("FAIL: station call sign\n")
    and report.faults(:station_call_sign) == [:differs_from_register("GKF"), :unchanged]
    and text.contains(`Golf " should be "GKF"; `)

  if not is_right {
    Log.line("the report is wrong, and starts with {text.first_bytes(80)}")
  }

  if is_right { 0 } else { 1 }
}
