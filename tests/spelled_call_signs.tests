// How the check treats a station's call sign that's spelled out.
import mayday { Entry, Fault, Field, Report, Station, Value, Vessel }

const stations: List<Station> = [
  Station { name: "Falmouth Coastguard", call_sign: "GKF" },
  Station { name: "Kittiwake", call_sign: "MDEF2" },
  Station { name: "Puffin", call_sign: "AJX9" },
  Station { name: "Gannet", call_sign: "K" },
  Station { name: "Rescue Helicopter", call_sign: "India Juliet" },
  Station { name: "Petrel", call_sign: "IJ" },
]

fn listed_station(call_sign: Str) -> Station? {
  stations.first_where(listed => listed.call_sign == call_sign)
}

fn call(call_sign: Str = "MABC7") -> List<Entry> {
  [Entry(:vessel_name, "Sea Otter"), Entry(:call_sign, call_sign), Entry(:position, "50 06 N")]
}

fn sent_by(name: Str, call_signs: [Str]) -> List<Entry> {
  [Entry(:station_name, name)] + call_signs.map(call_sign => Entry(:station_call_sign, call_sign))
}

fn check_relay(original: [Entry], relay: [Entry]) -> Report {
  mayday.check(original, relay, _ => none, listed_station)
}

fn check_sender(name: Str, call_signs: [Str]) -> Report {
  check_relay(call(), sent_by(name, call_signs) + call())
}

data ListDown { call_sign: Text }

// Checks a relay with a station list that fails when it's asked for one call sign.
fn check_without(lost: Str, original: [Entry], relay: [Entry]) -> Report {
  mayday.check(
    original,
    relay,
    _ => none,
    call_sign => {
      if call_sign == lost { fail ListDown { call_sign } }
      listed_station(call_sign)
    },
  )
}

fn all_faults(found: Report) -> List<(Field, Fault)> {
  found.lines.flat_map(line => line.faults.map(fault => (line.field, fault)))
}

test "a spelled call sign passes, and is quoted as it was logged" {
  (name, logged) = each(
    ("Falmouth Coastguard", "Golf Kilo Foxtrot"),
    ("Kittiwake", "MIKE delta  Echo Foxtrot Two"),
    ("Kittiwake", "Mike Delta Echo Foxtrot 2"),
    ("Puffin", "Alpha Juliet Xray Niner"),
    ("Puffin", "Alfa Juliett X-ray Nine"),
    ("Petrel", " India Juliet "),
  )

  found = check_sender(name, [logged])
  expect found.passes()
  expect "{found}".lines().last() == "  station call sign: ok, \"{logged}\""
}

test "if either lookup fails, the check fails in the same way" {
  lost = each("Golf Kilo Foxtrot", "GKF")
  relay = sent_by("Falmouth Coastguard", ["Golf Kilo Foxtrot"]) + call()
  expect check_without(lost, call(), relay) fails ListDown { call_sign: lost }
}

test "words that don't spell a listed call sign have no entry" {
  (name, logged) = each(
    ("Falmouth Coastguard", "Golf Kilo Echo"),
    ("Falmouth Coastguard", "Golf K Foxtrot"),
    ("Falmouth Coastguard", "Golf-Kilo-Foxtrot"),
    ("Falmouth Coastguard", "Golf, Kilo, Foxtrot"),
    ("Gannet", "Kilo"),
  )

  expect all_faults(check_sender(name, [logged]))
    == [(:station_name, :no_register_entry), (:station_call_sign, :no_register_entry)]
}

test "a station that's listed as words is found before the one that they spell" {
  relay = sent_by("Rescue Helicopter", ["India Juliet"]) + call()
  expect check_without("IJ", call(), relay).passes()
  expect "{check_sender("Petrel", ["India Juliet"])}".lines()[0] == "FAIL: station name"
  expect check_sender("Petrel", ["India Juliett"]).passes()
}

test "each copy of the call sign has to be the entry's, or spell it" {
  expect check_sender("Falmouth Coastguard", ["Golf Kilo Foxtrot", "GKF"]).passes()
  expect check_sender("Petrel", ["IJ", "India Juliet"]).passes()
  expect all_faults(check_sender("Rescue Helicopter", [
    "India Juliet",
    each("IJ", "India Juliett"),
  ])) == [(:station_call_sign, :differs_from_register("India Juliet"))]
}

test "a line points to the first copy that doesn't match, unless that one is spelled" {
  (logged, words): (List<Str>, Str) = each(
    (
      ["Golf Kilo Foxtrot", "GKE"],
      `"Golf Kilo Foxtrot", "GKE" should be "GKF" (value 2, character 3: "E" instead of "F")`,
    ),
    (["GKF", "Golf Kilo Echo"], `"GKF", "Golf Kilo Echo" should be "GKF"`),
    (["GKF", "Golf Kilo Echo", "GKE"], `"GKF", "Golf Kilo Echo", "GKE" should be "GKF"`),
    (
      ["GKF", "Golf K", "Golf Kilo"],
      `"GKF", "Golf K", "Golf Kilo" should be "GKF" (value 2, character 2: "o" instead of "K")`,
    ),
  )

  expect "{check_sender("Falmouth Coastguard", logged)}".lines().last()
    == "  station call sign: {words}"
}

test "a lenient lookup doesn't let a spelling of another call sign through" {
  call_sign = each("gkf", "G K F", "GKF2", "GK")
  relay = sent_by("Falmouth Coastguard", ["Golf Kilo Foxtrot"]) + call()
  found =
    mayday.check(call(), relay, _ => none, _ => Station { name: "Falmouth Coastguard", call_sign })

  expect all_faults(found) == [(:station_call_sign, :differs_from_register(call_sign))]
}

test "a station's name can't be spelled" {
  relay = sent_by("Golf Kilo", ["GKF"]) + call()
  found = mayday.check(call(), relay, _ => none, _ => Station { name: "GK", call_sign: "GKF" })
  expect "{found}".lines()[0] == "FAIL: station name"
  expect "{found}".lines()[9]
    == `  station name: "Golf Kilo" should be "GK" (character 2: "o" instead of "K")`
}

test "the vessel's call sign can't be spelled, unless the vessel spelled it" {
  spelled = call("Mike Alfa Bravo Charlie Seven")
  relay = sent_by("Falmouth Coastguard", ["GKF"]) + spelled
  lines = "{check_relay(call(), relay)}".lines().map(line => copy line)
  expect lines[0] == "FAIL: call sign"
  expect lines[2].ends_with(`(character 2: "i" instead of "A")`)
  expect check_relay(spelled, relay).passes()
}

test "a spelled call sign is read from a transcript as it was logged, and passes" {
  reading = mayday.read_transcript(
    "Mayday relay, this is Falmouth Coastguard, call sign Golf Kilo Foxtrot. "
      + "Mayday Sea Otter, call sign MABC7, position 50 06 N"
  )

  expect reading.values[1]
    == Value { field: :station_call_sign, text: "Golf Kilo Foxtrot", line: 1, character: 54 }

  expect check_relay(call(), reading.message()).passes()
}

// Checks a faithful relay of an original that has just this entry. The vessel register has the call
// sign "MDEF2" for any number.
fn check_after(source: Entry, details: [Entry]) -> Report {
  said: List<Entry> = if source.field.is_verbatim { [source] } else { [] }
  own = Vessel { name: "Sea Otter", call_sign: "MDEF2" }
  mayday.check([source], details + said, _ => own, listed_station)
}

test "spelling doesn't disguise the vessel's call sign, or the last sender's" {
  theirs = each("MDEF2", "m.d.e.f. 2", "Mike-Delta-Echo-Foxtrot-Two")
  (source, fault): (Entry, Fault) = each(
    (Entry(:call_sign, theirs), :vessels_own),
    (Entry(:identity_number, "235001234"), :vessels_own),
    (Entry(:station_call_sign, theirs), :unchanged),
  )

  found = check_after(source, sent_by("Kittiwake", ["Mike Delta Echo Foxtrot Two"]))
  expect all_faults(found) == [(:station_call_sign, fault)]
}

test "a station that's listed as words can relay for the call sign that they spell" {
  source = Entry(each(:call_sign, :station_call_sign), "IJ")
  expect check_after(source, sent_by("Rescue Helicopter", ["India Juliet"])).passes()
}

test "a spelling in the original is no disguise either, however the relay gives the call sign" {
  theirs = "mike delta echo foxtrot 2"
  (source, fault): (Entry, Fault) =
    each((Entry(:call_sign, theirs), :vessels_own), (Entry(:station_call_sign, theirs), :unchanged))

  found = check_after(source, sent_by("Kittiwake", [each("MDEF2", "Mike Delta Echo Foxtrot Two")]))
  expect all_faults(found) == [(:station_call_sign, fault)]
}

test "that holds with a list that finds spellings itself, or has spaces in its call signs" {
  call_sign = each("MABC7", "mabc 7")
  original = call("Mike Alfa Bravo Charlie Seven")
  relay = sent_by("Tern", [call_sign]) + original
  found = mayday.check(original, relay, _ => none, _ => Station { name: "Tern", call_sign })
  expect all_faults(found) == [(:station_call_sign, :vessels_own)]
}

test "a station can relay for another that's listed as the words that spell its call sign" {
  source = Entry(each(:call_sign, :station_call_sign), "India Juliet")
  expect check_after(source, sent_by("Petrel", [each("IJ", "India Juliett")])).passes()
}

test "the original's call sign is only looked up if it spells the relaying station's" {
  lost = "India Juliet"
  original = call(lost)
  expect check_without(lost, original, sent_by("Puffin", ["AJX9"]) + original).passes()
  expect check_without(lost, original, sent_by("Petrel", ["IJ"]) + original) fails ListDown {
    call_sign: lost,
  }
}
