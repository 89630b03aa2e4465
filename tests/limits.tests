// Limits of the check, by which a bad relay can pass. Beside each is a near relay that does fail.
import mayday { Entry, Fault, Field, Report, Station, Vessel, check }
import ./helpers {
  all_faults, check_relay, check_sender, check_transcripts, listed_station, relay_of,
}

test "a vessel that gives its call sign as its name isn't known by that call sign" {
  heading = "Mayday relay, this is Sea Otter, call sign MABC7. "
  as_name = "Mayday, this is MABC7, position 50 06 N"
  expect check_transcripts(as_name, heading + as_name).passes()

  as_call_sign = "Mayday, call sign MABC7, position 50 06 N"
  expect all_faults(check_transcripts(as_call_sign, heading + as_call_sign))
    == [(:station_call_sign, :vessels_own)]
}

test "a vessel isn't known by a longer name, or by its identity number with spaces" {
  said = each(Entry(:vessel_name, "Yacht Sea Otter"), Entry(:identity_number, "235 001 234"))
  expect check_sender([said], "Sea Otter", ["MABC7"]).passes()
  expect all_faults(check_sender([Entry(:identity_number, "235001234")], "Sea Otter", ["MABC7"]))
    == [(:station_name, :vessels_own), (:station_call_sign, :vessels_own)]
}

test "an apostrophe in a name is only ignored if Unicode classes it as punctuation" {
  name = each("O\u{2bc}Brien", "O`Brien")
  expect check_sender([Entry(:vessel_name, name)], "O'Brien", ["EI22"]).passes()
  expect all_faults(check_sender([Entry(:vessel_name, "O\u{2019}Brien")], "O'Brien", ["EI22"]))
    == [(:station_name, :vessels_own)]
}

test "words that are listed aren't read as a spelling, even if both entries are one station's" {
  words = "Mike Alfa Bravo Charlie Seven"
  original: List<Entry> = [Entry(:call_sign, words)]
  relay = relay_of(original, "Sea Otter", ["MABC7"])
  second_entry = Station { name: "Sea Otter", call_sign: words }
  listed_twice = check(
    original,
    relay,
    _ => none,
    asked => if asked == words { second_entry } else { listed_station(asked) },
  )

  expect listed_twice.passes()
  expect all_faults(check_relay(original, relay)) == [(:station_call_sign, :vessels_own)]
}

test "a call sign in the vessel register isn't read as a spelling" {
  original: List<Entry> = [Entry(:identity_number, "235009999")]
  vessels = Map.of_pairs([("235009999", Vessel { name: "Tern", call_sign: "Golf Kilo Foxtrot" })])
  (call_sign, faults): (Str, List<(Field, Fault)>) =
    each(("GKF", []), ("Golf Kilo Foxtrot", [(:station_call_sign, :vessels_own)]))

  relay = relay_of(original, "Falmouth Coastguard", [call_sign])
  report = check(original, relay, number => vessels.get(number), listed_station)
  expect all_faults(report) == faults
  expect report.passes() == faults.is_empty()
}

// Checks a relay of a relay that alters the number on its second line, which has this opening.
fn check_altered_number(opening: Str) -> Report {
  check_transcripts(
    "Mayday relay, this is Kittiwake, call sign MDEF2\n{opening}MMSI 235001234, position 50 06 N",
    "Mayday relay, this is Falmouth Coastguard, call sign GKF\n"
      + "{opening}MMSI 235009999, position 50 06 N",
  )
}

test "an identity number in a relay's heading is taken for the station's, and isn't compared" {
  in_heading = check_altered_number("")
  expect in_heading.passes()
  expect "{in_heading}".lines()[3] == "  identity number: not given"

  after_heading = "{check_altered_number("Mayday, ")}"
  expect after_heading.lines()[0] == "FAIL: identity number"
  expect after_heading.lines()[3]
    == `  identity number: "235001234" was altered to "235009999" `
      + `(character 6: "9" instead of "1")`
}
