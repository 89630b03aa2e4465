// What the lookups are asked, and what the check does when one of them fails.
import mayday { Entry, Fault, Field, Report, Station, Vessel, check }
import ./helpers {
  all_faults, call, changed, check_sender, falmouth, listed_station, registered_vessel, relay_of,
  sent_by, stations,
}

data RegisterDown {}
data ListDown { call_sign: Text }

fn unreachable_vessel(_number: Str) -> Vessel? { fail RegisterDown {} }
fn unreachable_station(call_sign: Str) -> Station? { fail ListDown { call_sign } }

test "a lookup's failure isn't mistaken for a missing entry" {
  relay = falmouth() + call()
  expect check(call(), relay, unreachable_vessel, listed_station) fails RegisterDown {}
  expect check(call(), relay, registered_vessel, unreachable_station) fails ListDown {
    call_sign: "GKF",
  }
}

port StationList {
  find(call_sign: Str) readonly -> Station?
}

type FakeStationList {}

FakeStationList is StationList {
  fn find(self, call_sign: Str) -> Station? { listed_station(call_sign) }
}

test "a lookup may read through a port" with StationList = FakeStationList {} {
  found = check(call(), falmouth() + call(), registered_vessel, sign => StationList.find(sign))
  expect found.passes()
  expect StationList.find.calls.size == 1
}

test "the station is looked up first, and then the vessel's spellings, and then the sender's"
    with StationList = FakeStationList {} {
  original: List<Entry> = [
    Entry(:station_call_sign, "Golf-Kilo-Foxtrot"),
    Entry(:call_sign, "Mike Delta"),
    Entry(:call_sign, "golf kilo foxtrot"),
  ]

  relay = relay_of(original, "Falmouth Coastguard", ["Golf Kilo Foxtrot"])
  _ = check(original, relay, registered_vessel, sign => StationList.find(sign))
  expect StationList.find.calls.map(asked => asked.args.call_sign)
    == ["Golf Kilo Foxtrot", "GKF", "golf kilo foxtrot", "Golf-Kilo-Foxtrot"]
}

test "without an identity number, the vessel is known only by what it said" {
  original: List<Entry> = [Entry(:call_sign, "MABC7")]
  relay = sent_by("SEA OTTER", ["EIXY2"]) + original
  expect check(original, relay, unreachable_vessel, listed_station).passes()
}

test "a blank identity number isn't that of a yacht that's registered without one" {
  blank = each("", " ")
  original = changed(call(), :identity_number, blank)
  found = check(
    original,
    sent_by("Kittiwake", ["MDEF2"]) + original,
    number => if number == blank { Vessel { name: "Kittiwake", call_sign: "MDEF2" } } else { none },
    _ => Station { name: "Kittiwake", call_sign: "MDEF2" },
  )

  expect all_faults(found) == []
}

test "a blank call sign isn't that of a boat that's listed without one" {
  (details, faults): (List<Entry>, List<(Field, Fault)>) = each(
    (
      sent_by("Puffin", [""]),
      [(:station_name, :no_register_entry), (:station_call_sign, :missing)],
    ),
    (sent_by("Tern", [""]), [(:station_name, :no_register_entry), (:station_call_sign, :missing)]),
    (
      [Entry(:station_call_sign, "")] + falmouth(),
      [(:station_call_sign, :differs_from_register("GKF"))],
    ),
  )

  listed = stations + [Station { name: "Puffin", call_sign: "" }]
  found = check(call(), details + call(), registered_vessel, sign => {
    listed.first_where(station => station.call_sign == sign)
  })

  expect all_faults(found) == faults
}

// Checks a relay with a station list that fails when it's asked for one call sign.
fn check_without(lost: Str, original: [Entry], relay: [Entry]) -> Report {
  check(
    original,
    relay,
    _ => none,
    call_sign => {
      if call_sign == lost { fail ListDown { call_sign } }
      listed_station(call_sign)
    },
  )
}

test "the check fails if looking up a spelling does, or looking up what it spells" {
  lost = each("Golf Kilo Foxtrot", "GKF")
  relay = relay_of(call(), "Falmouth Coastguard", ["Golf Kilo Foxtrot"])
  expect check_without(lost, call(), relay) fails ListDown { call_sign: lost }
}

test "a station that's listed as words is found before the one that they spell" {
  relay = relay_of(call(), "Rescue Helicopter", ["India Juliet"])
  expect check_without("IJ", call(), relay).passes()
  expect "{check_sender(call(), "Petrel", ["India Juliet"])}".lines()[0] == "FAIL: station name"
  expect check_sender(call(), "Petrel", ["India Juliett"]).passes()
}

test "the original's call sign is only looked up if it spells the relaying station's" {
  lost = "India Juliet"
  original = changed(call(), :call_sign, lost)
  expect check_without(lost, original, relay_of(original, "Puffin", ["AJX9"])).passes()
  expect check_without(lost, original, relay_of(original, "Petrel", ["IJ"])) fails ListDown {
    call_sign: lost,
  }
}

// Checks a relay with a station list that fails when it's asked for the vessel's call sign.
fn check_without_vessels_entry(vessel: Str, name: Str, call_sign: Str) -> Report {
  original: List<Entry> = [Entry(:call_sign, vessel)]
  check_without(vessel, original, relay_of(original, name, [call_sign]))
}

test "the list is only asked about a spelling of the call sign that the relay gives" {
  lost = "Mike Delta"
  expect check_without_vessels_entry(lost, "Tern", each("MD", "m.d.")) fails ListDown {
    call_sign: lost,
  }

  expect check_without_vessels_entry(lost, "Tern", each("ME", "Mike Echo", "mike delta")) succeeds
  expect check_without_vessels_entry("Golf Kilo Foxtrot", "Falmouth Coastguard", "GKX") succeeds
}
