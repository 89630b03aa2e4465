// The call, the registers and the short cuts that the tests of the check share.
import mayday { Entry, Fault, Field, Report, Station, Vessel }

pub fn call() -> List<Entry> {
  [
    Entry(:vessel_name, "Sea Otter"),
    Entry(:call_sign, "MABC7"),
    Entry(:identity_number, "235001234"),
    Entry(:position, "50°06'N 005°32'W"),
    Entry(:nature_of_distress, "sinking"),
    Entry(:assistance_required, "immediate assistance"),
    Entry(:persons_on_board, "4"),
    Entry(:other_information, "taking to the liferaft"),
  ]
}

pub fn without(entries: [Entry], field: Field) -> List<Entry> {
  entries.filter(entry => entry.field != field)
}

pub fn changed(entries: [Entry], field: Field, value: Str) -> List<Entry> {
  entries.map(entry => if entry.field == field { Entry(field, value) } else { entry })
}

// A station's details.
pub fn sent_by(name: Str, call_signs: [Str]) -> List<Entry> {
  [Entry(:station_name, name)] + call_signs.map(call_sign => Entry(:station_call_sign, call_sign))
}

pub fn falmouth() -> List<Entry> { sent_by("Falmouth Coastguard", ["GKF"]) }

// A relay that gives its station's details, and then repeats the vessel's fields.
pub fn relay_of(original: [Entry], name: Str, call_signs: [Str]) -> List<Entry> {
  sent_by(name, call_signs) + without(without(original, :station_name), :station_call_sign)
}

pub const stations: List<Station> = [
  Station { name: "Falmouth Coastguard", call_sign: "GKF" },
  Station { name: "Valentia Radio", call_sign: "EJK" },
  Station { name: "Sea Otter", call_sign: "MABC7" },
  Station { name: "SEA OTTER", call_sign: "EIXY2" },
  Station { name: "Kittiwake", call_sign: "MDEF2" },
  Station { name: "Puffin", call_sign: "AJX9" },
  Station { name: "Gannet", call_sign: "K" },
  Station { name: "Rescue Helicopter", call_sign: "India Juliet" },
  Station { name: "Petrel", call_sign: "IJ" },
  Station { name: "O'Brien", call_sign: "EI22" },
]

// Falmouth is also found by its former call sign.
pub fn listed_station(call_sign: Str) -> Station? {
  current = if call_sign == "GKX" { "GKF" } else { call_sign }
  stations.first_where(listed => listed.call_sign == current)
}

pub fn registered_vessel(number: Str) -> Vessel? {
  match number {
    "235001234" => Vessel { name: "Sea Otter", call_sign: "MABC7" }
    "235005678" => Vessel { name: "Tern", call_sign: "MDEF2" }
    else => none
  }
}

pub fn check_relay(original: [Entry], relay: [Entry]) -> Report {
  mayday.check(original, relay, registered_vessel, listed_station)
}

// Checks a relay that's faithful to the vessel, and comes from this station.
pub fn check_sender(original: [Entry], name: Str, call_signs: [Str]) -> Report {
  check_relay(original, relay_of(original, name, call_signs))
}

pub fn check_transcripts(original: Str, relay: Str) -> Report {
  check_relay(mayday.read_transcript(original).message(), mayday.read_transcript(relay).message())
}

// Lists every fault, so that a test also notices one that it didn't expect.
pub fn all_faults(report: Report) -> List<(Field, Fault)> {
  report.lines.flat_map(line => line.faults.map(fault => (line.field, fault)))
}

pub fn printed_line(report: Report, field: Field) -> Text { "{report.lines[Int(field)]}" }
