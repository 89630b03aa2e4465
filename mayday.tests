import unicode
import ./tests/helpers {
  all_faults, call, changed, check_relay, check_sender, falmouth, listed_station, printed_line,
  registered_vessel, relay_of, sent_by, stations, without,
}

// Checks a relay that has the right station details, and says `repeated` for the vessel.
fn check_repeat(original: [Entry], repeated: [Entry]) -> Report {
  check_relay(original, falmouth() + repeated)
}

// Checks a relay that's faithful to the vessel, and has these station details.
fn check_details(details: [Entry]) -> Report { check_relay(call(), details + call()) }

test "a faithful relay passes, with a line for every field" {
  found = check_repeat(call(), call())
  expect found.passes() and found.failed_fields().is_empty()
  expect found.lines.map(line => line.field) == Field.all
}

test "an altered field fails the check and is named" {
  entry = each(call())
  found = check_repeat(call(), changed(call(), entry.field, "5"))
  expect not found.passes()
  expect found.failed_fields() == [entry.field]
  expect found.faults(entry.field) == [:altered]
  expect found.lines[Int(entry.field)].original == [entry.value]
  expect found.lines[Int(entry.field)].relayed == ["5"]
}

test "the same meaning in other characters is an alteration" {
  (said, relayed) = each(
    ("Otter", "OTTER"),
    ("Otter", "Otter "),
    ("Otter", " Otter"),
    ("Sea Otter", "Sea\u{a0}Otter"),
    ("Ren\u{e9}", "Rene\u{301}"),
    ("4", "04"),
    ("4", ""),
  )

  field = each(call()).field
  found = check_repeat(changed(call(), field, said), changed(call(), field, relayed))
  expect all_faults(found) == [(field, :altered)]
}

test "the line of an altered field points to the first difference" {
  original: List<Entry> = [Entry(:position, "50 06 N 005 32 W"), Entry(:persons_on_board, "1")]
  found =
    check_repeat(original, [Entry(:position, "50 06 N 005 23 W"), Entry(:persons_on_board, "12")])

  expect printed_line(found, :position)
    == `position: "50 06 N 005 32 W" was altered to "50 06 N 005 23 W" `
      + `(character 13: "2" instead of "3")`

  expect printed_line(found, :persons_on_board)
    == `persons on board: "1" was altered to "12" (character 2: "2" instead of nothing)`
}

test "a difference between values that look the same is spelled out" {
  (said, relayed, pointer) = each(
    ("MABC7", "M\u{410}BC7", `(character 2: "\u{0410}" instead of "A")`),
    ("Ren\u{e9}", "Rene\u{301}", `(character 4: "e" instead of "\u{00e9}")`),
  )

  found = check_repeat([Entry(:vessel_name, said)], [Entry(:vessel_name, relayed)])
  expect printed_line(found, :vessel_name)
    == "vessel name: \"{said}\" was altered to \"{relayed}\" {pointer}"
}

test "the line of a repeated field says which value differs, if any does" {
  name = Entry(:vessel_name, "Sea Otter")
  clipped = check_repeat([name, name, name], [name, Entry(:vessel_name, "Sea Otte")])
  expect printed_line(clipped, :vessel_name)
    .ends_with(`"Sea Otte" (value 2, character 9: nothing instead of "r")`)

  once = check_repeat([name, name, name], [name])
  expect printed_line(once, :vessel_name).ends_with(`was altered to "Sea Otter"`)
}

test "a field that only one message has is dropped or added" {
  field = each(call()).field
  expect all_faults(check_repeat(call(), without(call(), field))) == [(field, :dropped)]
  expect all_faults(check_repeat(without(call(), field), call())) == [(field, :added)]
}

test "a field that the vessel never gave needn't be relayed" {
  short = without(call(), each(call()).field)
  expect check_repeat(short, short).passes()
  expect check_repeat([], []).passes()
}

test "a right value can't hide a second, wrong one" {
  twice = call() + [Entry(:position, "51°06'N 005°32'W")]
  expect all_faults(check_repeat(call(), twice)) == [(:position, :altered)]
  expect all_faults(check_repeat(twice, call())) == [(:position, :altered)]
  expect check_repeat(twice, twice).passes()
}

test "a line keeps every value of a field that's repeated" {
  field = each(Field.all)
  original = ["B", "A", "B"].map(value => Entry(field, value))
  relay = ["B", "B", "", "C"].map(value => Entry(field, value))
  line = check_relay(original, relay).lines[Int(field)]
  expect line.original == ["B", "A", "B"] and line.relayed == ["B", "B", "", "C"]
}

fn swapped(entries: [Entry], i: Int, j: Int) -> List<Entry> {
  var moved = copy entries
  moved.swap(i, j)
  moved
}

test "two fields that change places are both reported" {
  at = each(0..7)
  first = call()[at].field
  second = call()[at + 1].field
  found = check_repeat(call(), swapped(call(), at, at + 1))
  expect all_faults(found) == [(first, :reordered(second)), (second, :reordered(first))]
}

test "a field can be both altered and reordered, while another is dropped" {
  relayed = without(changed(swapped(call(), 2, 3), :position, "off the Lizard"), :vessel_name)
  expect all_faults(check_repeat(call(), relayed)) == [
    (:vessel_name, :dropped),
    (:identity_number, :reordered(:position)),
    (:position, :altered),
    (:position, :reordered(:identity_number)),
  ]
}

test "moving only the second mention of a field is a change of order" {
  corrected = call() + [Entry(:position, "51°06'N 005°32'W")]
  expect all_faults(check_repeat(corrected, swapped(corrected, 7, 8)))
    == [(:position, :reordered(:other_information)), (:other_information, :reordered(:position))]

  expect all_faults(check_repeat(corrected, swapped(corrected, 3, 8))) == [(:position, :altered)]
}

test "a change of places is reported even if a field is also given more or less often" {
  name = Entry(:vessel_name, "Sea Otter")
  position = Entry(:position, "50°06'N 005°32'W")
  thrice: List<Entry> = [name, name, name, position]
  moved: List<Entry> = [position, name]
  (original, repeated) = each((thrice, moved), (moved, thrice))
  expect all_faults(check_repeat(original, repeated)) == [
    (:vessel_name, :altered),
    (:vessel_name, :reordered(:position)),
    (:position, :reordered(:vessel_name)),
  ]

  expect all_faults(check_repeat(thrice, [name, position])) == [(:vessel_name, :altered)]
}

test "among repeats that don't pair off, nothing short of an outright swap is a move" {
  name = Entry(:vessel_name, "Sea Otter")
  position = Entry(:position, "50°06'N 005°32'W")
  expect all_faults(check_repeat([name, position, name], [name, name, position, position]))
    == [(:position, :altered)]
}

test "the station's details may stand anywhere, and be repeated" {
  at = each(0..=8)
  expect check_relay(call(), call()[..at] + falmouth().reversed() + call()[at..]).passes()
  expect check_details(falmouth() + falmouth()).passes()
}

test "a relay has to say who sent it" {
  expect all_faults(check_details(each([], sent_by("", [" "]))))
    == [(:station_name, :missing), (:station_call_sign, :missing)]

  expect all_faults(check_details(without(falmouth(), :station_name)))
    == [(:station_name, :missing)]
  expect all_faults(check_details(without(falmouth(), :station_call_sign)))
    == [(:station_name, :no_register_entry), (:station_call_sign, :missing)]
}

test "an unlisted station fails" {
  expect all_faults(check_sender(call(), "Falmouth Coastguard", ["XXX"]))
    == [(:station_name, :no_register_entry), (:station_call_sign, :no_register_entry)]
}

test "the station's name has to be the one that's listed for its call sign" {
  name = each("Valentia Radio", "FALMOUTH COASTGUARD", "Falmouth")
  expect all_faults(check_sender(call(), name, ["GKF"]))
    == [(:station_name, :differs_from_register("Falmouth Coastguard"))]
}

test "the line of a station's detail points to where it differs from the register" {
  found = check_sender(call(), "Falmouth Coast Guard", ["GKF"])
  expect all_faults(found) == [(:station_name, :differs_from_register("Falmouth Coastguard"))]
  expect printed_line(found, :station_name)
    == `station name: "Falmouth Coast Guard" should be "Falmouth Coastguard" `
      + `(character 15: " " instead of "g")`
}

test "a relay can't come from two stations" {
  expect all_faults(check_details(falmouth() + sent_by("Valentia Radio", ["EJK"]))) == [
    (:station_name, :differs_from_register("Falmouth Coastguard")),
    (:station_call_sign, :differs_from_register("GKF")),
  ]
}

test "a lenient lookup doesn't let a wrong call sign through" {
  relay = sent_by("Falmouth Coastguard", ["gkf"]) + call()
  found = check(call(), relay, registered_vessel, sign => listed_station(sign.upper_ascii()))
  expect all_faults(found) == [(:station_call_sign, :differs_from_register("GKF"))]
}

test "the printed verdict is a fail when only the station's call sign is wrong" {
  found = check_details(falmouth() + [Entry(:station_call_sign, "EJK")])
  expect "{found}".lines()[0] == "FAIL: station call sign"
}

test "the vessel can't be its own relay" {
  expect all_faults(check_sender(call(), "Sea Otter", ["MABC7"]))
    == [(:station_name, :vessels_own), (:station_call_sign, :vessels_own)]
}

test "a namesake of the vessel is refused, whatever its capitals" {
  unregistered = changed(call(), :identity_number, "235009999")
  expect all_faults(check_sender(unregistered, "SEA OTTER", ["EIXY2"]))
    == [(:station_name, :vessels_own)]
}

// Checks a faithful relay from a station that's listed just as the relay gives it.
fn check_listed(original: [Entry], name: Str, call_sign: Str, vessel: Vessel? = none) -> Report {
  relay = relay_of(original, name, [call_sign])
  check(original, relay, _ => vessel, _ => Station { name, call_sign })
}

test "the vessel can't be its own relay with other spaces and punctuation" {
  original: List<Entry> = [Entry(:vessel_name, "Sea-Otter"), Entry(:call_sign, "MABC 7")]
  found = check_listed(original, "SEA OTTER", "MABC7")
  expect "{found}".lines()[0] == "FAIL: station name, station call sign"
  expect all_faults(found) == [(:station_name, :vessels_own), (:station_call_sign, :vessels_own)]
}

test "the last sender's details are unchanged if they were only respelled" {
  call_sign = each("G.K.F.", "G K F")
  original = sent_by("Falmouth Coast Guard", [call_sign]) + [Entry(:vessel_name, "Sea Otter")]
  expect all_faults(check_listed(original, "Falmouth Coastguard", "GKF"))
    == [(:station_name, :unchanged), (:station_call_sign, :unchanged)]
}

test "the vessel's registered name is still its own in bare capitals" {
  (name, bare) = each(("Νίκος", "ΝΙΚΟΣ"), ("Élodie", "ELODIE"))
  vessel = Vessel { name, call_sign: "SVA34" }
  found = check_listed([Entry(:identity_number, "237001234")], bare, "SVA12", vessel)
  expect "{found}".lines()[0] == "FAIL: station name"
  expect all_faults(found) == [(:station_name, :vessels_own)]
}

test "a station that differs from the vessel by a digit or a letter passes" {
  (own, name, call_sign) = each(("Sea Otter", "Sea Otter 2", "MABC72"), ("Søren", "Soren", "OXAB2"))
  original: List<Entry> = [Entry(:vessel_name, own), Entry(:call_sign, "MABC7")]
  expect check_listed(original, name, call_sign).passes()
}

// The code and its claims both rely on `sound_keys`, so these say what it has to ignore.
test "a detail that sounds like the vessel's or the last sender's is refused, and no other is" {
  (own, sent, is_alike) = each(
    ("Otter", "OTTER", true),
    ("\u{d8}rn", "\u{f8}RN", true),
    ("Işık", "IŞIK", true),
    ("Deniz", "DENİZ", true),
    ("Kır", "Kir", true),
    ("R\u{131}\u{301}o", "R\u{cd}O", true),
    ("Żak", "Zak", true),
    ("Otter", " Otter ", true),
    ("Otter", "Ot\u{ad}ter", true),
    ("Otter", "\u{feff}Otter \u{200b}", true),
    ("Otter", "Otter\u{a0}", true),
    ("Ren\u{e9}", "Rene\u{301}", true),
    ("Ren\u{e9}", "Rene", true),
    ("Otter", "Otter II", false),
    ("Otter 2", "Otter II", false),
    ("Otter 2", "Otter ²", false),
    ("A+B", "AB", false),
    ("Łódź", "Lodz", false),
    ("が", "か", false),
    ("?", "...", true),
    ("Θρᾴκη", "ΘΡΑΚΗ", true),
    ("Θρᾴκη", "ΘΡΑΙ-ΚΗ", true),
    ("Θράκη", "ΘΡΑΙΚΗ", false),
  )

  (theirs, ours) = each((own, sent), (sent, own))
  (detail, vessel_field): (Field, Field) =
    each((:station_name, :vessel_name), (:station_call_sign, :call_sign))

  (source, fault): (Entry, Fault) = each(
    (Entry(vessel_field, theirs), :vessels_own),
    (Entry(:identity_number, "235001234"), :vessels_own),
    (Entry(detail, theirs), :unchanged),
  )

  details = changed(falmouth(), detail, ours)
  found = check(
    [source],
    details + without([source], detail),
    _ => Vessel { name: theirs, call_sign: theirs },
    _ => Station { name: details[0].value, call_sign: details[1].value },
  )

  expect all_faults(found) == if is_alike { [(detail, fault)] } else { [] }
}

fn is_vessels_name(vessel_name: Str, station_name: Str) -> Bool {
  found = check_relay([Entry(:vessel_name, vessel_name)], [Entry(:station_name, station_name)])
  found.faults(:station_name).has(:vessels_own)
}

fn is_accent_mark(c: Char) -> Bool { 0x300 <= Int(c) <= 0x36f }

// Other ways to write a name, which differ from it only in case, in accents or in their encoding.
fn respellings(name: Str) -> List<Text> {
  forms: List<Text> = [
    unicode.upper(name),
    unicode.lower(name),
    unicode.lower_simple(name),
    unicode.nfc(name),
    unicode.nfd(name),
    Text.from_chars(unicode.nfd(name).char_list().filter(c => not is_accent_mark(c))),
  ]

  forms.filter(form => form != name)
}

test "no character's case, accent or encoding disguises the vessel, nor does a blank around it" {
  var disguises = List<(Text, Text)>()
  for code in 0..=0x10ffff {
    c = Char.of(u32(code)) else continue
    if unicode.category(c) is :unassigned | :private_use { continue }

    name = "Sea{c}Otter"
    var forms = respellings(name)
    if "{c}".is_blank() { forms.extend(["{c}{name}", "{name}{c}"]) }
    for form in forms {
      if not is_vessels_name(name, form) { disguises.push((name, form)) }
    }
  }

  expect disguises == []
}

fn is_in_class(c: Char, ranges: [Int]) -> Bool {
  ranges.chunks(2).any(range => range[0] <= Int(c) <= range[1])
}

test "spaces, punctuation, accents and zero-width characters are ignored, and nothing else is" {
  set_time_limit(120s)
  ignored = ["White_Space", "Punctuation", "Default_Ignorable_Code_Point"].flat_map(
    class => unicode.property_ranges(class) else panic("Unicode has this class")
  )

  var wrong = List<Text>()
  for code in 0..=0x10ffff {
    c = Char.of(u32(code)) else continue
    if unicode.category(c) is :unassigned | :private_use { continue }

    is_ignored = is_in_class(c, ignored) or is_accent_mark(c)
    if is_vessels_name("{c}Sea{c}Otter{c}", "SeaOtter") != is_ignored { wrong.push(code.hex(4)) }
  }

  expect wrong.first_items(8) == []
}

// Letters whose capitals, accents or encodings are awkward. The Hebrew one has two marks that
// aren't accents, and that are encoded in either order.
const awkward: List<Text> =
  "a I ı İ ß é ø ι ᾳ ῇ й 한 \u{5d1}\u{5b1}\u{5b0}".words().map(w => copy w)

const fillers: List<Char> = " \t\u{a0}\u{3000}\u{200b}-.'’_\u{301}\u{307}\u{36f}".char_list()

type Respelling = upper | lower | compose | decompose | fill(u8, u8)

fn respelled(name: Str, steps: [Respelling]) -> Text {
  var out = copy name
  for step in steps {
    out = match step {
      :upper => unicode.upper(out)
      :lower => unicode.lower(out)
      :compose => unicode.nfc(out)
      :decompose => unicode.nfd(out)
      :fill(at, filler) => {
        var chars = out.char_list()
        chars.insert(Int(at) % (chars.size + 1), fillers[Int(filler) % fillers.size])
        Text.from_chars(chars)
      }
    }
  }

  out
}

test "no run of respellings disguises the vessel" (
  letters: List<u8>,
  by_vessel: List<Respelling>,
  by_station: List<Respelling>,
) {
  name = "A" + letters.map(letter => awkward[Int(letter) % awkward.size]).join("")
  expect is_vessels_name(respelled(name, by_vessel), respelled(name, by_station))
}

// Names with the same key differ only in case, outer spaces, zero-width characters or encoding.
fn case_key(name: Str) -> Text {
  drawn = Text.from_chars(name.char_list().filter(c => not unicode.is_default_ignorable(c)))
  unicode.name_key(unicode.name_key(drawn).replace("ı", "i").replace("i\u{307}", "i"))
}

test "ignoring accents never parts two names that are the same with their accents" {
  pieces = awkward + ["", "α", "i", " ", "-", "\u{ad}", "\u{301}", "\u{307}", "\u{345}", "\u{5b0}"]
  names = pieces.flat_map(a => pieces.flat_map(b => pieces.map(c => a + b + c)))
  var parted = List<(Text, Text)>()
  for _, alike in names.filter(name => not name.is_blank()).group_by(name => case_key(name)) {
    for name in alike {
      if not is_vessels_name(alike[0], name) { parted.push((alike[0], name)) }
    }
  }

  expect parted.first_items(8) == []
}

test "a blank detail is missing, even if the register's is blank too" {
  blank = each("", " \t", "\u{a0}\u{200b}")
  found = check(call(), sent_by(blank, [blank]) + call(), registered_vessel, _ => Station {
    name: blank,
    call_sign: blank,
  })

  expect all_faults(found) == [(:station_name, :missing), (:station_call_sign, :missing)]
}

test "a blank copy of a detail is neither the vessel's own nor the last sender's" {
  original = sent_by("", [""]) + changed(call(), :vessel_name, "")
  expect all_faults(check_relay(original, falmouth() + original)) == [
    (:station_name, :differs_from_register("Falmouth Coastguard")),
    (:station_call_sign, :differs_from_register("GKF")),
  ]
}

test "a blank copy of a detail isn't taken for a name in which nothing can be heard" {
  name = Entry(each(:vessel_name, :station_name), each("\u{ad}", "-", "\u{301}"))
  relay = falmouth() + [Entry(:station_name, each("", " "))] + without([name], :station_name)
  expect all_faults(check_relay([name], relay))
    == [(:station_name, :differs_from_register("Falmouth Coastguard"))]
}

test "the register gives away a vessel that only gave its number" {
  number = Entry(:identity_number, "235001234")
  original: List<Entry> = each([number], [Entry(:identity_number, "235001243"), number])
  expect all_faults(check_sender(original, "Sea Otter", ["MABC7"]))
    == [(:station_name, :vessels_own), (:station_call_sign, :vessels_own)]
}

test "a relay repeats what was said, and not what the register has" {
  misspoken = changed(call(), :call_sign, "MACB7")
  expect check_repeat(misspoken, misspoken).passes()
  expect all_faults(check_repeat(misspoken, call())) == [(:call_sign, :altered)]
}

test "a relay of a relay has to replace the earlier station's details" {
  first_relay = sent_by("Valentia Radio", ["EJK"]) + call()
  expect check_repeat(first_relay, call()).passes()
  expect all_faults(check_relay(first_relay, first_relay))
    == [(:station_name, :unchanged), (:station_call_sign, :unchanged)]

  expect all_faults(check_relay(first_relay, sent_by("Valentia Radio", ["GKF"]) + call()))
    == [(:station_name, :differs_from_register("Falmouth Coastguard")), (:station_name, :unchanged)]
}

fn last_two_lines(original: Str, relay: Str) -> (Bool, List<Text>) {
  found = check_relay(read_transcript(original).message(), read_transcript(relay).message())
  (found.passes(), "{found}".lines().last_items(2).map(line => copy line))
}

test "words that run on into the call sign of the original's sender are shown" {
  (passes, lines) = last_two_lines(
    "Mayday relay, this is Kittiwake, call sign MDEF2. Yacht Sea Otter is sinking. "
      + "Position 50 06 N",
    "Mayday relay, this is Falmouth Coastguard, call sign GKF. Position 50 06 N",
  )

  expect passes
  expect lines == [
    `  station name: ok, "Falmouth Coastguard"; the original has "Kittiwake"`,
    `  station call sign: ok, "GKF"; the original has "MDEF2. Yacht Sea Otter is sinking"`,
  ]
}

test "words that run on into the sender's name are shown, whatever that detail's faults" {
  (heading, state) =
    each(("this is Falmouth Coastguard, ", `ok, "Falmouth Coastguard"`), ("", "missing"))

  (passes, lines) = last_two_lines(
    "Mayday relay, this is Kittiwake, Sea Otter sinking, 4 aboard",
    "Mayday relay, {heading}call sign GKF",
  )

  expect passes == (state != "missing")
  expect lines == [
    "  station name: {state}" + `; the original has "Kittiwake", "Sea Otter sinking", "4 aboard"`,
    `  station call sign: ok, "GKF"`,
  ]
}

// Few values, so that slips often collide, cancel out or happen to be right.
table Word | text: Str {
  blank    | ""
  otter    | "Sea Otter"
  capitals | "SEA OTTER"
  hyphened | "Sea-Otter"
  own_sign | "MABC7"
  spaced   | "MABC 7"
  namesake | "EIXY2"
  number   | "235001234"
  coast    | "Falmouth Coastguard"
  its_sign | "GKF"
  dotted   | "G.K.F."
  spelled  | "Golf Kilo Foxtrot"
  misheard | "Golf Kilo Echo"
  own_said | "Mike Alfa Bravo Charlie Seven"
  parted   | "Golf-Kilo-Foxtrot"
}

type Slip = drop(u8) | insert(u8, Field, Word) | reword(u8, Word) | exchange(u8, u8)

fn with_slips(entries: [Entry], slips: [Slip]) -> List<Entry> {
  var out = copy entries
  for slip in slips {
    size = out.size
    match slip {
      :insert(at, field, word) => out.insert(Int(at) % (size + 1), Entry(field, word.text))
      :drop(at) => if size > 0 { _ = out.remove(Int(at) % size) }
      :reword(at, word) => if size > 0 { out[Int(at) % size].value = word.text }
      :exchange(a, b) => if size > 0 { out.swap(Int(a) % size, Int(b) % size) }
    }
  }

  out
}

// This is enough for the words above, which are all ASCII.
fn bare_capitals(word: Str) -> Text {
  word.upper_ascii().replace(" ", "").replace("-", "").replace(".", "")
}

// What each spelling here spells.
const spellings: List<(Text, Text)> = [
  ("Golf Kilo Foxtrot", "GKF"),
  ("Golf Kilo Echo", "GKE"),
  ("Echo Juliett Kilo", "EJK"),
  ("Mike Alfa Bravo Charlie Seven", "MABC7"),
  ("mike alpha bravo charlie 7", "MABC7"),
  ("Echo India X-ray Yankee Two", "EIXY2"),
]

// The stations that the model knows. None of them is listed as words.
const senders: List<Station> =
  stations.filter(listed => listed.call_sign is "GKF" | "EJK" | "MABC7" | "EIXY2")

fn unspelled(entry: Entry) -> Entry {
  if entry.field is not :call_sign | :station_call_sign { return entry }
  spelling = spellings.first_where(((words, _)) => words == entry.value) else return entry
  Entry(entry.field, spelling.1)
}

// The spec's rules for whole messages, with none of the package's code.
fn should_pass(original: [Entry], relay: [Entry]) -> Bool {
  details = relay.filter(entry => entry.field is :station_name | :station_call_sign)
  said = original.filter(entry => entry.field is not :station_name | :station_call_sign)
  if relay.filter(entry => not details.has(entry)) != said { return false }

  // Only in the original can punctuation part the words of a spelling.
  spaced = original.map(entry => Entry(entry.field, entry.value.replace("-", " ")))
  var taken = spaced.map(entry => (entry.field, bare_capitals(unspelled(entry).value)))
  if original.has(Entry(:identity_number, "235001234")) {
    taken.extend([(:vessel_name, "SEAOTTER"), (:call_sign, "MABC7")])
  }

  senders.any(listed => {
    name = bare_capitals(listed.name)
    Set.of(details.map(entry => unspelled(entry)))
        == Set.of(sent_by(listed.name, [listed.call_sign]))
      and not taken.has((:vessel_name, name))
      and not taken.has((:station_name, name))
      and not taken.has((:call_sign, listed.call_sign))
      and not taken.has((:station_call_sign, listed.call_sign))
  })
}

test "the verdict agrees with a plain model" (by_vessel: List<Slip>, by_station: List<Slip>) {
  original = with_slips(call(), by_vessel)
  listed = each(senders)
  spelled = spellings.filter(((_, call_sign)) => call_sign == listed.call_sign)
  logged = each([listed.call_sign] + spelled.map(((words, _)) => words))

  // Every prefix is tried, since a long run of slips would nearly always fail.
  for count in 0..=by_station.size {
    relay = with_slips(relay_of(original, listed.name, [logged]), by_station[..count])
    found = check_relay(original, relay)
    expect found.passes() == should_pass(original, relay)

    // The claims only say which faults there are, and not that each is listed once.
    faults = all_faults(found)
    expect faults.all(fault => faults.count(other => other == fault) == 1)
  }
}
