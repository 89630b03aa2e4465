// When a call sign in the original, the vessel's or its sender's, is the relaying station's.
import mayday { Entry, Fault, Field, Report, Station }

const stations: List<Station> = [
  Station { name: "Falmouth Coastguard", call_sign: "GKF" },
  Station { name: "Sea Otter", call_sign: "MABC7" },
  Station { name: "Puffin", call_sign: "AJX9" },
  Station { name: "Rescue Helicopter", call_sign: "India Juliet" },
  Station { name: "Petrel", call_sign: "IJ" },
]

// Falmouth is also found by its former call sign.
fn listed_station(call_sign: Str) -> Station? {
  current = if call_sign == "GKX" { "GKF" } else { call_sign }
  stations.first_where(listed => listed.call_sign == current)
}

// A relay that gives its station's details, and then repeats the vessel's fields.
fn relay_of(original: [Entry], name: Str, call_signs: [Str]) -> List<Entry> {
  [Entry(:station_name, name)]
    + call_signs.map(call_sign => Entry(:station_call_sign, call_sign))
    + original.filter(entry => entry.field.is_verbatim)
}

fn check_sender(original: [Entry], name: Str, call_signs: [Str]) -> Report {
  mayday.check(original, relay_of(original, name, call_signs), _ => none, listed_station)
}

fn last_line(found: Report) -> Text { "{found}".lines()[10] }

test "a call sign that the original spells is the vessel's, even if it isn't listed" {
  original: List<Entry> = [Entry(:call_sign, "Mike Delta Echo Foxtrot Two")]
  expect last_line(check_sender(original, "Falmouth Coastguard", ["MDEF2"]))
    == `  station call sign: no register entry confirms "MDEF2"; `
      + `"MDEF2" is the distressed vessel's own`
}

test "a call sign that the original spells is unchanged, even if it isn't the entry's" {
  original: List<Entry> = [Entry(:station_call_sign, "Mike Delta Echo Foxtrot Two")]
  expect check_sender(original, "Falmouth Coastguard", ["GKF", "MDEF2"]).faults(:station_call_sign)
    == [:differs_from_register("GKF"), :unchanged]

  expect check_sender(original, "Falmouth Coastguard", ["MDEF2"]).faults(:station_call_sign)
    == [:no_register_entry, :unchanged]
}

test "a former call sign isn't the one that the original spells" {
  (field, ending): (Field, Str) =
    each((:station_call_sign, `; the original has "Golf Kilo Foxtrot"`), (:call_sign, ""))

  expect last_line(check_sender([Entry(field, "Golf Kilo Foxtrot")], "Falmouth Coastguard", [
    "GKX",
  ])) == `  station call sign: "GKX" should be "GKF" (character 3: "X" instead of "F")` + ending
}

test "the vessel's call sign and the sender's are judged apart, even if they sound the same" {
  (sender, vessel, faults): (Str, Str, List<Fault>) = each(
    ("India Juliet", "india juliet", [:vessels_own]),
    ("INDIA JULIET", "India Juliet", [:unchanged]),
    ("India Juliet", "MABC7", []),
  )

  found =
    check_sender([Entry(:station_call_sign, sender), Entry(:call_sign, vessel)], "Petrel", ["IJ"])

  expect found.faults(:station_call_sign) == faults
  expect found.passes() == faults.is_empty()
}
