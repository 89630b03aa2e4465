// Compares the verdict with a slow model of the rules, which shares none of the package's code.
import mayday { Entry, Field, Station }
import ./helpers { all_faults, call, check_relay, relay_of, sent_by, stations }

// Few values, so that slips often collide, cancel out or happen to be right.
table Word | text: Str {
  blank    | ""
  otter    | "Sea Otter"
  capitals | "SEA OTTER"
  hyphened | "Sea-Otter"
  own_sign | "MABC7"
  spaced   | "MABC 7"
  namesake | "EIXY2"
  number   | "235001234"
  coast    | "Falmouth Coastguard"
  its_sign | "GKF"
  dotted   | "G.K.F."
  spelled  | "Golf Kilo Foxtrot"
  misheard | "Golf Kilo Echo"
  own_said | "Mike Alfa Bravo Charlie Seven"
  parted   | "Golf-Kilo-Foxtrot"
}

type Slip = drop(u8) | insert(u8, Field, Word) | reword(u8, Word) | exchange(u8, u8)

fn with_slips(entries: [Entry], slips: [Slip]) -> List<Entry> {
  var out = copy entries
  for slip in slips {
    size = out.size
    match slip {
      :insert(at, field, word) => out.insert(Int(at) % (size + 1), Entry(field, word.text))
      :drop(at) => if size > 0 { _ = out.remove(Int(at) % size) }
      :reword(at, word) => if size > 0 { out[Int(at) % size].value = word.text }
      :exchange(a, b) => if size > 0 { out.swap(Int(a) % size, Int(b) % size) }
    }
  }

  out
}

// This is enough for the words above, which are all ASCII.
fn bare_capitals(word: Str) -> Text {
  word.upper_ascii().replace(" ", "").replace("-", "").replace(".", "")
}

// What each spelling here spells.
const spellings: List<(Text, Text)> = [
  ("Golf Kilo Foxtrot", "GKF"),
  ("Golf Kilo Echo", "GKE"),
  ("Echo Juliett Kilo", "EJK"),
  ("Mike Alfa Bravo Charlie Seven", "MABC7"),
  ("mike alpha bravo charlie 7", "MABC7"),
  ("Echo India X-ray Yankee Two", "EIXY2"),
]

// The stations that the model knows. None of them is listed as words.
const senders: List<Station> =
  stations.filter(listed => listed.call_sign is "GKF" | "EJK" | "MABC7" | "EIXY2")

fn unspelled(entry: Entry) -> Entry {
  if entry.field is not :call_sign | :station_call_sign { return entry }
  spelling = spellings.first_where(((words, _)) => words == entry.value) else return entry
  Entry(entry.field, spelling.1)
}

// The spec's rules for whole messages, with none of the package's code.
fn should_pass(original: [Entry], relay: [Entry]) -> Bool {
  details = relay.filter(entry => entry.field is :station_name | :station_call_sign)
  said = original.filter(entry => entry.field is not :station_name | :station_call_sign)
  if relay.filter(entry => not details.has(entry)) != said { return false }

  // Only in the original can punctuation part the words of a spelling.
  spaced = original.map(entry => Entry(entry.field, entry.value.replace("-", " ")))
  var taken = spaced.map(entry => (entry.field, bare_capitals(unspelled(entry).value)))
  if original.has(Entry(:identity_number, "235001234")) {
    taken.extend([(:vessel_name, "SEAOTTER"), (:call_sign, "MABC7")])
  }

  senders.any(listed => {
    name = bare_capitals(listed.name)
    Set.of(details.map(entry => unspelled(entry)))
        == Set.of(sent_by(listed.name, [listed.call_sign]))
      and not taken.has((:vessel_name, name))
      and not taken.has((:station_name, name))
      and not taken.has((:call_sign, listed.call_sign))
      and not taken.has((:station_call_sign, listed.call_sign))
  })
}

test "the verdict agrees with a plain model" (by_vessel: List<Slip>, by_station: List<Slip>) {
  original = with_slips(call(), by_vessel)
  listed = each(senders)
  spelled = spellings.filter(((_, call_sign)) => call_sign == listed.call_sign)
  logged = each([listed.call_sign] + spelled.map(((words, _)) => words))

  // Every prefix is tried, since a long run of slips would nearly always fail.
  for count in 0..=by_station.size {
    relay = with_slips(relay_of(original, listed.name, [logged]), by_station[..count])
    found = check_relay(original, relay)
    expect found.passes() == should_pass(original, relay)

    // The claims only say which faults there are, and not that each is listed once.
    faults = all_faults(found)
    expect faults.all(fault => faults.count(other => other == fault) == 1)
  }
}
