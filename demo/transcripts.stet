// A logging console. It checks a relay against a call, from the words that were logged for each.
import mayday { Station }

const logged_call = """
  Mayday, mayday, mayday
  This is Sea Otter, Sea Otter, Sea Otter, call sign MABC7
  My position is 50 06.5 N, 005 32.1 W. We are sinking.
  4 persons on board, one injured. Over.
  """

const logged_relay = """
  Mayday relay, all stations, this is Kittiwake, call sign MDEF2
  Received from Sea Otter, call sign MABC7
  Position: 50 06.5 N, 005 23.1 W
  We are sinking, persons on board 4. Over
  """

fn main() {
  stations = Map.of_pairs([("MDEF2", Station { name: "Kittiwake", call_sign: "MDEF2" })])
  call = mayday.read_transcript(logged_call)
  relay = mayday.read_transcript(logged_relay)
  report = mayday.check(
    call.message(),
    relay.message(),
    find_vessel: _ => none,
    find_station: call_sign => stations.get(call_sign),
  )

  Console.print("{report}")
  for value in relay.values {
    if not report.faults(value.field).is_empty() {
      Console.print("Look at line {value.line}, character {value.character} of the relay.")
    }
  }
}
