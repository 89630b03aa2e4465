// When a call sign in the original, the vessel's or its sender's, is the relaying station's.
import mayday { Entry, Fault, Field, Report, Station }
import ./characters { characters_with, defined_characters, exceptions }
import ./helpers { all_faults, call, changed, check_sender, listed_station, relay_of }

fn last_line(report: Report) -> Text { "{report}".lines()[10] }

test "a spelling in the original is no disguise, however the relay gives the call sign" {
  theirs = "mike delta echo foxtrot 2"
  (source, fault): (Entry, Fault) =
    each((Entry(:call_sign, theirs), :vessels_own), (Entry(:station_call_sign, theirs), :unchanged))

  found = check_sender([source], "Kittiwake", [each("MDEF2", "Mike Delta Echo Foxtrot Two")])
  expect all_faults(found) == [(:station_call_sign, fault)]
}

test "the vessel's spelling is seen even if the list finds it, or has spaces in its call signs" {
  call_sign = each("MABC7", "mabc 7")
  original = changed(call(), :call_sign, "Mike Alfa Bravo Charlie Seven")
  relay = relay_of(original, "Tern", [call_sign])
  found = mayday.check(original, relay, _ => none, _ => Station { name: "Tern", call_sign })
  expect all_faults(found) == [(:station_call_sign, :vessels_own)]
}

test "a station can relay for another that's listed as the words that spell its call sign" {
  source = Entry(each(:call_sign, :station_call_sign), "India Juliet")
  expect check_sender([source], "Petrel", [each("IJ", "India Juliett")]).passes()
}

test "a call sign that the original spells is the vessel's, even if it isn't listed" {
  original: List<Entry> = [Entry(:call_sign, "Mike Delta Echo Foxtrot Three")]
  expect last_line(check_sender(original, "Falmouth Coastguard", ["MDEF3"]))
    == `  station call sign: no register entry confirms "MDEF3"; `
      + `"MDEF3" is the distressed vessel's own`
}

test "a call sign that the original spells is unchanged, even if it isn't the entry's" {
  original: List<Entry> = [Entry(:station_call_sign, "Mike Delta Echo Foxtrot Three")]
  expect check_sender(original, "Falmouth Coastguard", ["GKF", "MDEF3"]).faults(:station_call_sign)
    == [:differs_from_register("GKF"), :unchanged]

  expect check_sender(original, "Falmouth Coastguard", ["MDEF3"]).faults(:station_call_sign)
    == [:no_register_entry, :unchanged]
}

test "a former call sign isn't the one that the original spells" {
  (field, ending): (Field, Str) =
    each((:station_call_sign, `; the original has "Golf Kilo Foxtrot"`), (:call_sign, ""))

  expect last_line(check_sender([Entry(field, "Golf Kilo Foxtrot")], "Falmouth Coastguard", [
    "GKX",
  ])) == `  station call sign: "GKX" should be "GKF" (character 3: "X" instead of "F")` + ending
}

test "the vessel's call sign and the sender's are judged apart, even if they sound the same" {
  (sender, vessel, faults): (Str, Str, List<Fault>) = each(
    ("India Juliet", "india juliet", [:vessels_own]),
    ("INDIA JULIET", "India Juliet", [:unchanged]),
    ("India Juliet", "MABC7", []),
  )

  found =
    check_sender([Entry(:station_call_sign, sender), Entry(:call_sign, vessel)], "Petrel", ["IJ"])

  expect found.faults(:station_call_sign) == faults
  expect found.passes() == faults.is_empty()
}

test "words are only a listed call sign if they find that entry themselves" {
  original: List<Entry> = [
    Entry(:station_call_sign, "INDIA JULIET"),
    Entry(:call_sign, "India Juliet"),
  ]
  found = mayday.check(
    original,
    relay_of(original, "Petrel", ["IJ"]),
    _ => none,
    asked => {
      if asked == "India Juliet" {
        none
      } else {
        listed_station(asked.replace("INDIA JULIET", "India Juliet"))
      }
    },
  )

  expect found.faults(:station_call_sign) == [:vessels_own, :unchanged]
}

test "a spelling of the words that the relay spells its call sign with is another call sign" {
  original: List<Entry> = [Entry(:call_sign, "Tango Whiskey Oscar Oscar November Echo")]
  tern = Station { name: "Tern", call_sign: "21" }
  relay = relay_of(original, "Tern", ["Two One"])
  expect mayday
    .check(original, relay, _ => none, asked => if asked == "21" { tern } else { none })
    .passes()
}

// Call signs as they might be logged. `sound` is what's left of one without case, spaces and
// punctuation. The last two columns are what it stands for in the original, and what it spells in a
// relay.
table Logged       | text: Str            | sound: Str        | in_original: Str | in_relay: Str? {
  falmouth         | "GKF"                | "GKF"             | "GKF"            | none
  dotted           | "g.k.f."             | "GKF"             | "GKF"            | none
  falmouth_spelled | "Golf Kilo Foxtrot"  | "GOLFKILOFOXTROT" | "GKF"            | "GKF"
  former           | "GKX"                | "GKX"             | "GKX"            | none
  former_spelled   | "Golf Kilo X-ray"    | "GOLFKILOXRAY"    | "GKX"            | "GKX"
  unlisted         | "MD"                 | "MD"              | "MD"             | none
  unlisted_spelled | "Mike Delta"         | "MIKEDELTA"       | "MD"             | "MD"
  petrel           | "IJ"                 | "IJ"              | "IJ"             | none
  petrel_spelled   | "India Juliett"      | "INDIAJULIETT"    | "IJ"             | "IJ"
  helicopter       | "India Juliet"       | "INDIAJULIET"     | "INDIAJULIET"    | "IJ"
  hyphened         | "India-Juliet"       | "INDIAJULIET"     | "IJ"             | none
  commas           | "Golf, Kilo, X-ray." | "GOLFKILOXRAY"    | "GKX"            | none
  like_helicopter  | "india juliet"       | "INDIAJULIET"     | "IJ"             | "IJ"
}

// Whether a relay gives one of the original's call signs as its own, by none of the package's code.
// It does if they sound the same as they were logged, or if they stand for the same call sign.
fn is_given_in(relayed: [Logged], theirs: Logged) -> Bool {
  entry = listed_station(relayed[0].text) else listed_station(relayed[0].in_relay else "")
  relayed.any(ours => {
    meant = if entry is some(found) and ours.in_relay == found.call_sign {
      found.call_sign[..]
    } else {
      ours.sound
    }

    ours.sound == theirs.sound or meant == theirs.in_original
  })
}

test "a call sign is the vessel's, or unchanged, exactly when a plain model says so" {
  vessel = each(Logged.all)
  first = each(Logged.all)
  for sender in Logged.all {
    for second in Logged.all {
      original: List<Entry> = [
        Entry(:station_call_sign, sender.text),
        Entry(:call_sign, vessel.text),
      ]
      faults =
        check_sender(original, "Petrel", [first.text, second.text]).faults(:station_call_sign)
      expect faults.has(:vessels_own) == is_given_in([first, second], vessel)
      expect faults.has(:unchanged) == is_given_in([first, second], sender)
    }
  }
}

test "punctuation in the vessel's spelling doesn't let it pass as its own relay" {
  original: List<Entry> = [
    Entry(
      :call_sign,
      each(
        "Mike, Alfa, Bravo, Charlie, Seven",
        "Mike-Alfa-Bravo-Charlie-Seven",
        "Mike/Alfa/Bravo/Charlie/7.",
      ),
    ),
  ]
  own = check_sender(original, "Sea Otter", ["MABC7"])
  expect "{own}".lines()[0] == "FAIL: station call sign"
  expect own.faults(:station_call_sign) == [:vessels_own]
  expect check_sender(original, "Falmouth Coastguard", ["GKF"]).passes()

  // The relay's own spelling still can't have any.
  hyphened = check_sender(original, "Falmouth Coastguard", ["Golf-Kilo-Foxtrot"])
  expect hyphened.faults(:station_name) == [:no_register_entry]
  expect hyphened.faults(:station_call_sign) == [:no_register_entry]
}

test "punctuation in the last sender's spelling doesn't hide an unchanged call sign" {
  found = check_sender([Entry(:station_call_sign, "Alfa-Juliett-X-ray-Nine")], "Puffin", ["AJX9"])
  expect not found.passes()
  expect last_line(found)
    == `  station call sign: "AJX9" was left unchanged from the original; `
      + `the original has "Alfa-Juliett-X-ray-Nine"`
}

fn is_vessels_call_sign(vessel: Str, call_sign: Str) -> Bool {
  found = check_sender([Entry(:call_sign, vessel)], "Tern", [call_sign])
  found.faults(:station_call_sign).has(:vessels_own)
}

test "white space and punctuation part the words of the original's spelling, and nothing else does" {
  set_time_limit(120s)
  parting = characters_with(["White_Space", "Punctuation"])
  wrong = exceptions(defined_characters(), c => {
    is_vessels_call_sign("Golf{c}Kilo", "GK") == parting.has(c)
  })

  expect wrong == []
}

table Spoken | word: Str | symbol: Str {
  alfa       | "Alfa"    | "A"
  xray       | "XRAY"    | "X"
  hyphened   | "X-ray"   | "X"
  mixed_case | "x-RaY"   | "X"
  nine       | "niner"   | "9"
  digit      | "7"       | "7"
}

table Gap | text: Str {
  space   | " "
  hyphen  | "-"
  comma   | ", "
  stops   | "..."
  dash    | "\u{a0}\u{2014}"
  bracket | ")_("
}

test "no run of gaps between or around its words disguises a spelling in the original" (
  first: Spoken,
  second: (Gap, Spoken),
  rest: List<(Gap, Spoken)>,
  start: Gap?,
  end: Gap?,
) {
  var logged = (start?.text else "") + first.word, call_sign = copy first.symbol
  for (gap, spoken) in [second] + rest {
    logged.add(gap.text + spoken.word)
    call_sign.add(spoken.symbol)
  }

  logged.add(end?.text else "")
  expect is_vessels_call_sign(logged, call_sign)
  expect not is_vessels_call_sign(logged, call_sign + "A")
}

test "words that are run together, broken up or mixed with others spell nothing in the original" {
  (vessel, call_sign) = each(
    ("Kilo.", "K"),
    ("Golf, K, Foxtrot", "GKF"),
    ("GolfKilo-Foxtrot", "GKF"),
    ("Golf-Kilo-Foxtrot, over", "GKF"),
    ("Golf X ray", "GX"),
    ("Golf X.ray", "GX"),
    ("Golf X--ray", "GX"),
    ("Golf X\u{2011}ray", "GX"),
    ("GolfX-ray", "GX"),
    ("Golf Fo-xtrot", "GF"),
  )

  expect not is_vessels_call_sign(vessel, call_sign)
}
