// The relaying station's name and call sign, which a relay has to fill in afresh.
import mayday { Entry, Report, Station, check }
import ./helpers {
  all_faults, call, changed, check_relay, check_sender, check_transcripts, falmouth, listed_station,
  printed_line, registered_vessel, sent_by, without,
}

// Checks a relay that's faithful to the vessel, and has these station details.
fn check_details(details: [Entry]) -> Report { check_relay(call(), details + call()) }

test "the station's details may stand anywhere, and be repeated" {
  at = each(0..=8)
  expect check_relay(call(), call()[..at] + falmouth().reversed() + call()[at..]).passes()
  expect check_details(falmouth() + falmouth()).passes()
}

test "a relay has to say who sent it" {
  expect all_faults(check_details(each([], sent_by("", [" "]))))
    == [(:station_name, :missing), (:station_call_sign, :missing)]

  expect all_faults(check_details(without(falmouth(), :station_name)))
    == [(:station_name, :missing)]
  expect all_faults(check_details(without(falmouth(), :station_call_sign)))
    == [(:station_name, :no_register_entry), (:station_call_sign, :missing)]
}

test "an unlisted station fails" {
  expect all_faults(check_sender(call(), "Falmouth Coastguard", ["XXX"]))
    == [(:station_name, :no_register_entry), (:station_call_sign, :no_register_entry)]
}

test "the station's name has to be the one that's listed for its call sign" {
  name = each("Valentia Radio", "FALMOUTH COASTGUARD", "Falmouth")
  expect all_faults(check_sender(call(), name, ["GKF"]))
    == [(:station_name, :differs_from_register("Falmouth Coastguard"))]
}

test "the line of a station's detail points to where it differs from the register" {
  found = check_sender(call(), "Falmouth Coast Guard", ["GKF"])
  expect all_faults(found) == [(:station_name, :differs_from_register("Falmouth Coastguard"))]
  expect printed_line(found, :station_name)
    == `station name: "Falmouth Coast Guard" should be "Falmouth Coastguard" `
      + `(character 15: " " instead of "g")`
}

test "a relay can't come from two stations" {
  expect all_faults(check_details(falmouth() + sent_by("Valentia Radio", ["EJK"]))) == [
    (:station_name, :differs_from_register("Falmouth Coastguard")),
    (:station_call_sign, :differs_from_register("GKF")),
  ]
}

test "a lenient lookup doesn't let a wrong call sign through" {
  relay = sent_by("Falmouth Coastguard", ["gkf"]) + call()
  found = check(call(), relay, registered_vessel, sign => listed_station(sign.upper_ascii()))
  expect all_faults(found) == [(:station_call_sign, :differs_from_register("GKF"))]
}

test "the printed verdict is a fail when only the station's call sign is wrong" {
  found = check_details(falmouth() + [Entry(:station_call_sign, "EJK")])
  expect "{found}".lines()[0] == "FAIL: station call sign"
}

test "the vessel can't be its own relay" {
  expect all_faults(check_sender(call(), "Sea Otter", ["MABC7"]))
    == [(:station_name, :vessels_own), (:station_call_sign, :vessels_own)]
}

test "a blank detail is missing, even if the register's is blank too" {
  blank = each("", " \t", "\u{a0}\u{200b}")
  found = check(call(), sent_by(blank, [blank]) + call(), registered_vessel, _ => Station {
    name: blank,
    call_sign: blank,
  })

  expect all_faults(found) == [(:station_name, :missing), (:station_call_sign, :missing)]
}

test "a blank copy of a detail is neither the vessel's own nor the last sender's" {
  original = sent_by("", [""]) + changed(call(), :vessel_name, "")
  expect all_faults(check_relay(original, falmouth() + original)) == [
    (:station_name, :differs_from_register("Falmouth Coastguard")),
    (:station_call_sign, :differs_from_register("GKF")),
  ]
}

test "a blank copy of a detail isn't taken for a name in which nothing can be heard" {
  name = Entry(each(:vessel_name, :station_name), each("\u{ad}", "-", "\u{301}"))
  relay = falmouth() + [Entry(:station_name, each("", " "))] + without([name], :station_name)
  expect all_faults(check_relay([name], relay))
    == [(:station_name, :differs_from_register("Falmouth Coastguard"))]
}

test "the register gives away a vessel that only gave its number" {
  number = Entry(:identity_number, "235001234")
  original: List<Entry> = each([number], [Entry(:identity_number, "235001243"), number])
  expect all_faults(check_sender(original, "Sea Otter", ["MABC7"]))
    == [(:station_name, :vessels_own), (:station_call_sign, :vessels_own)]
}

test "a relay of a relay has to replace the earlier station's details" {
  first_relay = sent_by("Valentia Radio", ["EJK"]) + call()
  expect check_relay(first_relay, falmouth() + call()).passes()
  expect all_faults(check_relay(first_relay, first_relay))
    == [(:station_name, :unchanged), (:station_call_sign, :unchanged)]

  expect all_faults(check_relay(first_relay, sent_by("Valentia Radio", ["GKF"]) + call()))
    == [(:station_name, :differs_from_register("Falmouth Coastguard")), (:station_name, :unchanged)]
}

fn last_two_lines(original: Str, relay: Str) -> (Bool, List<Text>) {
  found = check_transcripts(original, relay)
  (found.passes(), "{found}".lines().last_items(2).map(line => copy line))
}

test "words that run on into the call sign of the original's sender are shown" {
  (passes, lines) = last_two_lines(
    "Mayday relay, this is Kittiwake, call sign MDEF2. Yacht Sea Otter is sinking. "
      + "Position 50 06 N",
    "Mayday relay, this is Falmouth Coastguard, call sign GKF. Position 50 06 N",
  )

  expect passes
  expect lines == [
    `  station name: ok, "Falmouth Coastguard"; the original has "Kittiwake"`,
    `  station call sign: ok, "GKF"; the original has "MDEF2. Yacht Sea Otter is sinking"`,
  ]
}

test "words that run on into the sender's name are shown, whatever that detail's faults" {
  (heading, state) =
    each(("this is Falmouth Coastguard, ", `ok, "Falmouth Coastguard"`), ("", "missing"))

  (passes, lines) = last_two_lines(
    "Mayday relay, this is Kittiwake, Sea Otter sinking, 4 aboard",
    "Mayday relay, {heading}call sign GKF",
  )

  expect passes == (state != "missing")
  expect lines == [
    "  station name: {state}" + `; the original has "Kittiwake", "Sea Otter sinking", "4 aboard"`,
    `  station call sign: ok, "GKF"`,
  ]
}
