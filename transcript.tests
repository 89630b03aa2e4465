import ./mayday { Report, Station, check, read_transcript }

fn placed(text: Str) -> List<Text> {
  read_transcript(text).values.map(value => {
    "{value.line}:{value.character} {value.field.label}: {value.text}"
  })
}

fn said(text: Str) -> List<Text> {
  read_transcript(text).message().map(entry => "{entry.field.label}: {entry.value}")
}

const opening_cues: List<(Text, Field)> = [
  ("persons on board", :persons_on_board),
  ("this is", :vessel_name),
  ("received from", :vessel_name),
  ("call sign", :call_sign),
  ("mmsi", :identity_number),
  ("position", :position),
  ("my position is", :position),
  ("i am", :nature_of_distress),
  ("we are", :nature_of_distress),
  ("i require", :assistance_required),
  ("we require", :assistance_required),
]

test "each cue gives its field, in any case and spacing, with or without a colon" {
  (phrase, field) = each(opening_cues)
  cue = each(phrase, phrase.upper_ascii().replace(" ", "\t\u{a0}")) + each("", ":")
  expect read_transcript("Mayday\n{cue}  a \t b ").values
    == [Value { field, text: "a \t b", line: 2, character: cue.char_count() + 3 }]
}

test "a cue has to be whole words at the start of a clause" {
  words = each(
    "Positions 50 N",
    "Position:50 N",
    "Position:: 50 N",
    "Our position 50 N",
    "This: is Tern",
    "Thıs ıs Tern",
    "Person on board 1",
    "4 persons on board:",
    "4persons on board",
    "Call, sign MABC7",
    "Over over",
  )

  expect said("Mayday\n{words}") == ["other information: {words}"]
}

test "the first row that fits gives the field" {
  expect said("Mayday this is 1 person on board") == ["persons on board: this is 1"]
  expect said("Mayday 4 persons on board") == ["persons on board: 4"]
  expect said("Mayday position is : over") == ["position: is : over"]
}

test "only words that directly follow a plain MAYDAY in their clause are a name" {
  expect said("Mayday all stations mayday relay mayday Tern") == ["vessel name: Tern"]
  skipped = each("Mayday,", "Mayday all stations", "Mayday mayday relay", "Mayday over.")
  expect said("{skipped} Tern") == ["other information: Tern"]
  expect said("Mayday, relay") == ["other information: relay"]
}

test "words with no cue continue a value, with whatever stands between" {
  expect said("Mayday, position 50 N , .\t5 W. Drifting.") == ["position: 50 N , .\t5 W. Drifting"]
  expect said("Mayday, persons on board 4, one injured") == ["persons on board: 4, one injured"]
  expect said("Mayday, call sign MABC7, MABC7") == ["call sign: MABC7, MABC7"]
}

test "after a name and a comma comes another name" {
  expect placed("Mayday Bora Bora, Game Over, Pole Position. Over") == [
    "1:8 vessel name: Bora Bora",
    "1:19 vessel name: Game Over",
    "1:30 vessel name: Pole Position",
  ]

  expect said("Mayday Tern, . Puffin") == ["vessel name: Tern", "vessel name: Puffin"]
  expect said("Mayday Tern. , Puffin") == ["vessel name: Tern. , Puffin"]
}

test "a new line, skipped words or a closing cue begins other information" {
  between = each("\n", ",\n", ", over, ", ". Mayday. ", ", all stations ", ", all stations, ")
  expect said("Mayday Tern{between}red, white")
    == ["vessel name: Tern", "other information: red, white"]

  expect said("Mayday, 4 persons on board, one injured, two sick")
    == ["persons on board: 4", "other information: one injured, two sick"]
}

test "other information may be repeated, and a call may have no values" {
  expect placed("Mayday\nRed hull, white sails\nRed hull, white sails\nWe are 3 persons on board")
    == [
      "2:1 other information: Red hull, white sails",
      "3:1 other information: Red hull, white sails",
      "4:1 persons on board: We are 3",
    ]

  expect placed(each("Mayday", "\n . \nmayday over.\n")) == []
}

test "only a line feed ends a line" {
  expect placed("Mayday\rTern\u{2028}II\r\n\n\u{1f6df}\u{301}, I am\u{85}aground") == [
    "1:8 vessel name: Tern\u{2028}II",
    "3:1 other information: \u{1f6df}\u{301}",
    "3:10 nature of distress: aground",
  ]
}

test "a transcript whose first word isn't MAYDAY is refused, whatever else is wrong with it" {
  text = each(
    "",
    " \n.\n",
    "PAN PAN, this is Sea Otter, position",
    "All stations, Mayday",
    "Over\nMayday",
    "Mayday! This is Tern",
    "Mayday: Tern",
    "Mayday,mayday",
    "\u{feff}Mayday",
  )

  expect read_transcript(text) fails :not_mayday
}

test "a cue with no value in its clause is refused, at the first such line" {
  expect read_transcript("Mayday Sea Otter\n\nPosition, 50 06 N") fails :cue_without_value(3)
  expect read_transcript("Mayday person on board") fails :cue_without_value(1)

  cue = each(opening_cues).0 + each("", ":", " .")
  expect read_transcript("\nMayday {cue}\nTern\n{cue}") fails :cue_without_value(2)
}

test "a refusal says what's wrong" {
  expect "{Refusal.not_mayday}" == "the transcript doesn't open with MAYDAY"
  expect "{Refusal.cue_without_value(3)}" == "a cue has no value on line 3"
}

const call = """
  MAYDAY MAYDAY MAYDAY
  This is Sea Otter, Sea Otter, Sea Otter
  Call sign MABC7, MMSI 235001234
  Mayday Sea Otter, call sign MABC7, MMSI 235001234
  My position is 50 06.5 N, 005 32.1 W. We are sinking.
  I require immediate assistance, 4 persons on board, one injured
  Over.
  """

test "a whole call reads as eight values, with or without carriage returns" {
  expect placed(call.replace("\n", each("\n", "\r\n"))) == [
    "2:9 vessel name: Sea Otter",
    "3:11 call sign: MABC7",
    "3:23 identity number: 235001234",
    "5:16 position: 50 06.5 N, 005 32.1 W",
    "5:46 nature of distress: sinking",
    "6:11 assistance required: immediate assistance",
    "6:33 persons on board: 4",
    "6:53 other information: one injured",
  ]
}

test "a name is only left out if the whole of it is exactly an earlier one" {
  expect placed("Mayday mayday mayday this is St. Mary, St. Mary, St Mary")
    == ["1:30 vessel name: St. Mary", "1:50 vessel name: St Mary"]

  other = each("Tern. Two", "TERN", "Tern\u{200b}")
  expect said("Mayday Tern, {other}, Tern") == ["vessel name: Tern", "vessel name: {other}"]
}

test "only who's calling is left out when it's repeated, and only within its field" {
  (cue, field) = each(opening_cues)
  is_left_out = field is :vessel_name | :call_sign | :identity_number
  expect said("Mayday\n{cue} 7\n{cue} 7").size == if is_left_out { 1 } else { 2 }
  expect said("Mayday 7, call sign 7, MMSI 7")
    == ["vessel name: 7", "call sign: 7", "identity number: 7"]
}

const relay = """
  Mayday relay, mayday relay, mayday relay
  All stations, all stations, all stations
  This is Kittiwake, Kittiwake, Kittiwake, call sign MDEF2, MMSI 235005678
  Received from Sea Otter, call sign MABC7, MMSI 235001234
  Position: 50 06.5 N, 005 32.1 W
  We are sinking, we require immediate assistance
  Persons on board 4
  one injured. Over
  """

fn checked(original: Str, relayed: Str) -> Report {
  kittiwake = Station { name: "Kittiwake", call_sign: "MDEF2" }
  check(
    read_transcript(original).message(),
    read_transcript(relayed).message(),
    find_vessel: _ => none,
    find_station: call_sign => if call_sign == "MDEF2" { kittiwake } else { none },
  )
}

test "a relay reads as its station's details, and then the call's values" {
  expect placed(relay) == [
    "3:9 station name: Kittiwake",
    "3:52 station call sign: MDEF2",
    "4:15 vessel name: Sea Otter",
    "4:36 call sign: MABC7",
    "4:48 identity number: 235001234",
    "5:11 position: 50 06.5 N, 005 32.1 W",
    "6:8 nature of distress: sinking",
    "6:28 assistance required: immediate assistance",
    "7:18 persons on board: 4",
    "8:1 other information: one injured",
  ]

  expect checked(call, relay).passes()
}

test "a relay that's checked against itself has left its station's details unchanged" {
  found = checked(relay, relay)
  expect found.failed_fields() == [:station_name, :station_call_sign]
  expect found.failed_fields().all(field => found.faults(field) == [:unchanged])
}

test "a slip in a relay's transcript reaches the report" {
  report = "{checked(call, relay.replace("32.1", "23.1").replace("\none injured. Over", ""))}"
  lines = report.lines()
  expect lines[0] == "FAIL: position, other information"
  expect lines[4].starts_with("  position: ")
  expect lines[4].ends_with(`(character 16: "2" instead of "3")`)
  expect lines[8] == `  other information: "one injured" was dropped`
}

test "a relay that opens with a plain MAYDAY has no heading" {
  plain = relay.replace("Mayday relay, mayday relay, mayday relay", "Mayday, mayday, mayday")
  expect placed(plain)[0] == "3:9 vessel name: Kittiwake"

  found = checked(call, plain)
  expect "{found}".lines()[0]
    == "FAIL: vessel name, call sign, identity number, station name, station call sign"

  expect found.faults(:station_name) == [:missing]
  expect found.faults(:station_call_sign) == [:missing]
}

test "a plain MAYDAY ends the heading" {
  text = "MAYDAY RELAY. This is Falmouth Coastguard, call sign GKF. MAYDAY. "
    + "This is \u{c9}lodie, MMSI 227001234, 1 person on board"

  expect placed(text) == [
    "1:23 station name: Falmouth Coastguard",
    "1:54 station call sign: GKF",
    "1:75 vessel name: \u{c9}lodie",
    "1:88 identity number: 227001234",
    "1:99 persons on board: 1",
  ]

  expect said("Mayday relay mayday this is Tern") == ["vessel name: Tern"]
}

test "any cue but THIS IS, CALL SIGN and MMSI ends the heading, which never starts later" {
  words = each(opening_cues.map(cue => "{cue.0} 7") + ["this is 7 persons on board", "7", "over"])
  lasts = words is "this is 7" | "call sign 7" | "mmsi 7" | "7" | "over"
  expect said("\n. Mayday relay\n{words}\nMayday relay call sign GKF").last()
    == if lasts { "station call sign: GKF" } else { "call sign: GKF" }

  expect said("Mayday\nMayday relay call sign GKF") == ["call sign: GKF"]
}

test "only MMSI and nine ASCII digits are skipped as the station's own number" {
  expect said("Mayday relay{each(" ", ", ")}MMSI{each("", ":")} 235005678. 9")
    == ["other information: 9"]

  number = each("23500567", "2350056789", "235 005 678", "235005678 9", "+35005678", "2350056٨")
  expect said("Mayday relay, MMSI {number}") == ["identity number: {number}"]
  expect read_transcript("Mayday relay, MMSI, 235005678") fails :cue_without_value(1)
}

test "a vessel that relays its own call isn't left out as a repeat of the station" {
  own = "Mayday Kittiwake, call sign MDEF2"
  found = checked(own, "Mayday relay this is Kittiwake, call sign MDEF2, call sign MDEF2\n{own}")
  expect found.lines[Int(Field.station_call_sign)].relayed == ["MDEF2"]
  expect found.failed_fields() == [:station_name, :station_call_sign]
  expect found.failed_fields().all(field => found.faults(field) == [:vessels_own])
}

test "words with no cue run on, and a cue is taken at its word, as README.md warns" {
  expect said("Mayday Tern. Taking water") == ["vessel name: Tern. Taking water"]
  expect said("Mayday Tern Tern Tern") == ["vessel name: Tern Tern Tern"]
  expect said("Mayday Tern, taking water") == ["vessel name: Tern", "vessel name: taking water"]
  expect said("Mayday, we are 2 miles off") == ["nature of distress: 2 miles off"]
  expect said("Mayday, we are sinking over") == ["nature of distress: sinking over"]
  expect said("Mayday I Am Legend") == ["nature of distress: Legend"]
  expect said("Mayday, this is I Am Legend") == ["vessel name: I Am Legend"]
  expect said("Mayday relay, this is Tern, Tern") == ["station name: Tern"]

  // A name or a call sign that has run on into other words no longer gives the vessel away.
  own = "Mayday Kittiwake. Taking water, call sign MDEF2, MDEF2"
  expect checked(own, "Mayday relay this is Kittiwake, call sign MDEF2\n{own}").passes()
}
