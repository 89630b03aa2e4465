// How the check treats a station's call sign that's spelled out.
import mayday { Entry, Fault, Station, Value }
import ./helpers { all_faults, call, changed, check_relay, check_sender, falmouth, relay_of }

test "a spelled call sign passes, and is quoted as it was logged" {
  (name, logged) = each(
    ("Falmouth Coastguard", "Golf Kilo Foxtrot"),
    ("Kittiwake", "MIKE delta  Echo Foxtrot Two"),
    ("Kittiwake", "Mike Delta Echo Foxtrot 2"),
    ("Puffin", "Alpha Juliet Xray Niner"),
    ("Puffin", "Alfa Juliett X-ray Nine"),
    ("Petrel", " India Juliet "),
  )

  found = check_sender(call(), name, [logged])
  expect found.passes()
  expect "{found}".lines().last() == "  station call sign: ok, \"{logged}\""
}

test "words that don't spell a listed call sign have no entry" {
  (name, logged) = each(
    ("Falmouth Coastguard", "Golf Kilo Echo"),
    ("Falmouth Coastguard", "Golf K Foxtrot"),
    ("Falmouth Coastguard", "Golf-Kilo-Foxtrot"),
    ("Falmouth Coastguard", "Golf, Kilo, Foxtrot"),
    ("Gannet", "Kilo"),
  )

  expect all_faults(check_sender(call(), name, [logged]))
    == [(:station_name, :no_register_entry), (:station_call_sign, :no_register_entry)]
}

test "each copy of the call sign has to be the entry's, or spell it" {
  expect check_sender(call(), "Falmouth Coastguard", ["Golf Kilo Foxtrot", "GKF"]).passes()
  expect check_sender(call(), "Petrel", ["IJ", "India Juliet"]).passes()
  expect all_faults(check_sender(call(), "Rescue Helicopter", [
    "India Juliet",
    each("IJ", "India Juliett"),
  ])) == [(:station_call_sign, :differs_from_register("India Juliet"))]
}

test "a line points to the first copy that doesn't match, unless that one is spelled" {
  (logged, words): (List<Str>, Str) = each(
    (
      ["Golf Kilo Foxtrot", "GKE"],
      `"Golf Kilo Foxtrot", "GKE" should be "GKF" (value 2, character 3: "E" instead of "F")`,
    ),
    (["GKF", "Golf Kilo Echo"], `"GKF", "Golf Kilo Echo" should be "GKF"`),
    (["GKF", "Golf Kilo Echo", "GKE"], `"GKF", "Golf Kilo Echo", "GKE" should be "GKF"`),
    (
      ["GKF", "Golf K", "Golf Kilo"],
      `"GKF", "Golf K", "Golf Kilo" should be "GKF" (value 2, character 2: "o" instead of "K")`,
    ),
  )

  expect "{check_sender(call(), "Falmouth Coastguard", logged)}".lines().last()
    == "  station call sign: {words}"
}

test "a lenient lookup doesn't let a spelling of another call sign through" {
  call_sign = each("gkf", "G K F", "GKF2", "GK")
  relay = relay_of(call(), "Falmouth Coastguard", ["Golf Kilo Foxtrot"])
  found =
    mayday.check(call(), relay, _ => none, _ => Station { name: "Falmouth Coastguard", call_sign })

  expect all_faults(found) == [(:station_call_sign, :differs_from_register(call_sign))]
}

test "a station's name can't be spelled" {
  relay = relay_of(call(), "Golf Kilo", ["GKF"])
  found = mayday.check(call(), relay, _ => none, _ => Station { name: "GK", call_sign: "GKF" })
  expect "{found}".lines()[0] == "FAIL: station name"
  expect "{found}".lines()[9]
    == `  station name: "Golf Kilo" should be "GK" (character 2: "o" instead of "K")`
}

test "the vessel's call sign can't be spelled, unless the vessel spelled it" {
  spelled = changed(call(), :call_sign, "Mike Alfa Bravo Charlie Seven")
  relay = falmouth() + spelled
  lines = "{check_relay(call(), relay)}".lines().map(line => copy line)
  expect lines[0] == "FAIL: call sign"
  expect lines[2].ends_with(`(character 2: "i" instead of "A")`)
  expect check_relay(spelled, relay).passes()
}

test "a spelled call sign is read from a transcript as it was logged, and passes" {
  reading = mayday.read_transcript(
    "Mayday relay, this is Falmouth Coastguard, call sign Golf Kilo Foxtrot. "
      + "Mayday Sea Otter, call sign MABC7, position 50 06 N"
  )

  expect reading.values[1]
    == Value { field: :station_call_sign, text: "Golf Kilo Foxtrot", line: 1, character: 54 }

  original = call()[..2] + [Entry(:position, "50 06 N")]
  expect check_relay(original, reading.message()).passes()
}

test "spelling doesn't disguise the vessel's call sign, or the last sender's" {
  theirs = each("MDEF2", "m.d.e.f. 2", "Mike-Delta-Echo-Foxtrot-Two")
  (source, fault): (Entry, Fault) = each(
    (Entry(:call_sign, theirs), :vessels_own),
    (Entry(:identity_number, "235005678"), :vessels_own),
    (Entry(:station_call_sign, theirs), :unchanged),
  )

  found = check_sender([source], "Kittiwake", ["Mike Delta Echo Foxtrot Two"])
  expect all_faults(found) == [(:station_call_sign, fault)]
}

test "a station that's listed as words can relay for the call sign that they spell" {
  source = Entry(each(:call_sign, :station_call_sign), "IJ")
  expect check_sender([source], "Rescue Helicopter", ["India Juliet"]).passes()
}
