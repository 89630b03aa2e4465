// A trainer's tool. Two trainees relay the same call, one as a coast station and one as a ship.
import mayday { Entry, Station, Vessel }

data Ship { number: Text, name: Text, call_sign: Text }
data Registers { ships: List<Ship>, coast: List<Station> }

fn Registers.vessel(self, number: Str) -> Vessel? {
  ship = try @ships.first_where(ship => ship.number == number)
  Vessel { name: ship.name, call_sign: ship.call_sign }
}

// A ship may relay a call too, so this looks in both lists.
fn Registers.station(self, call_sign: Str) -> Station? {
  if @coast.first_where(listed => listed.call_sign == call_sign) is some(listed) { return listed }
  ship = try @ships.first_where(ship => ship.call_sign == call_sign)
  Station { name: ship.name, call_sign: ship.call_sign }
}

fn mark(original: [Entry], relay: [Entry], registers: Registers) {
  report = mayday.check(
    original,
    relay,
    find_vessel: number => registers.vessel(number),
    find_station: call_sign => registers.station(call_sign),
  )

  Console.print("{report}")
}

fn main() {
  registers = Registers {
    ships: [
      Ship { number: "235001234", name: "Sea Otter", call_sign: "MABC7" },
      Ship { number: "235005678", name: "Kittiwake", call_sign: "MDEF2" },
    ],
    coast: [Station { name: "Falmouth Coastguard", call_sign: "GKF" }],
  }

  original: List<Entry> = [
    Entry(:vessel_name, "Sea Otter"),
    Entry(:call_sign, "MABC7"),
    Entry(:identity_number, "235001234"),
    Entry(:position, "50 06 N 005 32 W"),
    Entry(:nature_of_distress, "sinking"),
    Entry(:persons_on_board, "4"),
  ]

  careful = [Entry(:station_name, "Falmouth Coastguard"), Entry(:station_call_sign, "GKF")]
  mark(original, careful + original, registers)

  hurried = [
    Entry(:station_name, "Sea Otter"),
    Entry(:station_call_sign, "MDEF2"),
    Entry(:call_sign, "MABC7"),
    Entry(:vessel_name, "Sea Otter"),
    Entry(:identity_number, "235001234"),
    Entry(:position, "50 06 N 005 23 W"),
    Entry(:nature_of_distress, "sinking"),
  ]

  mark(original, hurried, registers)
}
