// When the station's name or call sign sounds the same as the vessel's, or the last sender's.
import mayday { Entry, Fault, Field, Report, Station, Vessel, check }
import unicode
import ./characters { characters_with, defined_characters, exceptions }
import ./helpers {
  all_faults, call, changed, check_relay, check_sender, falmouth, relay_of, sent_by, without,
}

test "a namesake of the vessel is refused, whatever its capitals" {
  unregistered = changed(call(), :identity_number, "235009999")
  expect all_faults(check_sender(unregistered, "SEA OTTER", ["EIXY2"]))
    == [(:station_name, :vessels_own)]
}

// Checks a faithful relay from a station that's listed just as the relay gives it.
fn check_listed(original: [Entry], name: Str, call_sign: Str, vessel: Vessel? = none) -> Report {
  relay = relay_of(original, name, [call_sign])
  check(original, relay, _ => vessel, _ => Station { name, call_sign })
}

test "the vessel can't be its own relay with other spaces and punctuation" {
  original: List<Entry> = [Entry(:vessel_name, "Sea-Otter"), Entry(:call_sign, "MABC 7")]
  found = check_listed(original, "SEA OTTER", "MABC7")
  expect "{found}".lines()[0] == "FAIL: station name, station call sign"
  expect all_faults(found) == [(:station_name, :vessels_own), (:station_call_sign, :vessels_own)]
}

test "the last sender's details are unchanged if they were only respelled" {
  call_sign = each("G.K.F.", "G K F")
  original = sent_by("Falmouth Coast Guard", [call_sign]) + [Entry(:vessel_name, "Sea Otter")]
  expect all_faults(check_listed(original, "Falmouth Coastguard", "GKF"))
    == [(:station_name, :unchanged), (:station_call_sign, :unchanged)]
}

test "the vessel's registered name is still its own in bare capitals" {
  (name, bare) = each(("Νίκος", "ΝΙΚΟΣ"), ("Élodie", "ELODIE"))
  vessel = Vessel { name, call_sign: "SVA34" }
  found = check_listed([Entry(:identity_number, "237001234")], bare, "SVA12", vessel)
  expect "{found}".lines()[0] == "FAIL: station name"
  expect all_faults(found) == [(:station_name, :vessels_own)]
}

test "a station that differs from the vessel by a digit or a letter passes" {
  (own, name, call_sign) = each(("Sea Otter", "Sea Otter 2", "MABC72"), ("Søren", "Soren", "OXAB2"))
  original: List<Entry> = [Entry(:vessel_name, own), Entry(:call_sign, "MABC7")]
  expect check_listed(original, name, call_sign).passes()
}

// The code and its claims both rely on `sound_keys`, so these say what it has to ignore.
test "a detail that sounds like the vessel's or the last sender's is refused, and no other is" {
  (own, sent, is_alike) = each(
    ("Otter", "OTTER", true),
    ("\u{d8}rn", "\u{f8}RN", true),
    ("Işık", "IŞIK", true),
    ("Deniz", "DENİZ", true),
    ("Kır", "Kir", true),
    ("R\u{131}\u{301}o", "R\u{cd}O", true),
    ("Żak", "Zak", true),
    ("Otter", " Otter ", true),
    ("Otter", "Ot\u{ad}ter", true),
    ("Otter", "\u{feff}Otter \u{200b}", true),
    ("Otter", "Otter\u{a0}", true),
    ("Ren\u{e9}", "Rene\u{301}", true),
    ("Ren\u{e9}", "Rene", true),
    ("Otter", "Otter II", false),
    ("Otter 2", "Otter II", false),
    ("Otter 2", "Otter ²", false),
    ("A+B", "AB", false),
    ("Łódź", "Lodz", false),
    ("が", "か", false),
    ("?", "...", true),
    ("Θρᾴκη", "ΘΡΑΚΗ", true),
    ("Θρᾴκη", "ΘΡΑΙ-ΚΗ", true),
    ("Θράκη", "ΘΡΑΙΚΗ", false),
  )

  (theirs, ours) = each((own, sent), (sent, own))
  (detail, vessel_field): (Field, Field) =
    each((:station_name, :vessel_name), (:station_call_sign, :call_sign))

  (source, fault): (Entry, Fault) = each(
    (Entry(vessel_field, theirs), :vessels_own),
    (Entry(:identity_number, "235001234"), :vessels_own),
    (Entry(detail, theirs), :unchanged),
  )

  details = changed(falmouth(), detail, ours)
  found = check(
    [source],
    details + without([source], detail),
    _ => Vessel { name: theirs, call_sign: theirs },
    _ => Station { name: details[0].value, call_sign: details[1].value },
  )

  expect all_faults(found) == if is_alike { [(detail, fault)] } else { [] }
}

fn is_vessels_name(vessel_name: Str, station_name: Str) -> Bool {
  found = check_relay([Entry(:vessel_name, vessel_name)], [Entry(:station_name, station_name)])
  found.faults(:station_name).has(:vessels_own)
}

fn is_accent_mark(c: Char) -> Bool { 0x300 <= Int(c) <= 0x36f }

// Other ways to write a name, which differ from it only in case, in accents or in their encoding.
fn respellings(name: Str) -> List<Text> {
  forms: List<Text> = [
    unicode.upper(name),
    unicode.lower(name),
    unicode.lower_simple(name),
    unicode.nfc(name),
    unicode.nfd(name),
    Text.from_chars(unicode.nfd(name).char_list().filter(c => not is_accent_mark(c))),
  ]

  forms.filter(form => form != name)
}

test "no character's case, accent or encoding disguises the vessel, nor does a blank around it" {
  wrong = exceptions(defined_characters(), c => {
    name = "Sea{c}Otter"
    var forms = respellings(name)
    if "{c}".is_blank() { forms.extend(["{c}{name}", "{name}{c}"]) }
    forms.all(form => is_vessels_name(name, form))
  })

  expect wrong == []
}

test "spaces, punctuation, accents and zero-width characters are ignored, and nothing else is" {
  set_time_limit(120s)
  ignored = characters_with(["White_Space", "Punctuation", "Default_Ignorable_Code_Point"])
  wrong = exceptions(defined_characters(), c => {
    is_vessels_name("{c}Sea{c}Otter{c}", "SeaOtter") == (ignored.has(c) or is_accent_mark(c))
  })

  expect wrong == []
}

// Letters whose capitals, accents or encodings are awkward. The Hebrew one has two marks that
// aren't accents, and that are encoded in either order.
const awkward: List<Text> =
  "a I ı İ ß é ø ι ᾳ ῇ й 한 \u{5d1}\u{5b1}\u{5b0}".words().map(w => copy w)

const fillers: List<Char> = " \t\u{a0}\u{3000}\u{200b}-.'’_\u{301}\u{307}\u{36f}".char_list()

type Respelling = upper | lower | compose | decompose | fill(u8, u8)

fn respelled(name: Str, steps: [Respelling]) -> Text {
  var out = copy name
  for step in steps {
    out = match step {
      :upper => unicode.upper(out)
      :lower => unicode.lower(out)
      :compose => unicode.nfc(out)
      :decompose => unicode.nfd(out)
      :fill(at, filler) => {
        var chars = out.char_list()
        chars.insert(Int(at) % (chars.size + 1), fillers[Int(filler) % fillers.size])
        Text.from_chars(chars)
      }
    }
  }

  out
}

test "no run of respellings disguises the vessel" (
  letters: List<u8>,
  by_vessel: List<Respelling>,
  by_station: List<Respelling>,
) {
  name = "A" + letters.map(letter => awkward[Int(letter) % awkward.size]).join("")
  expect is_vessels_name(respelled(name, by_vessel), respelled(name, by_station))
}

// Names with the same key differ only in case, outer spaces, zero-width characters or encoding.
fn case_key(name: Str) -> Text {
  drawn = Text.from_chars(name.char_list().filter(c => not unicode.is_default_ignorable(c)))
  unicode.name_key(unicode.name_key(drawn).replace("ı", "i").replace("i\u{307}", "i"))
}

test "ignoring accents never parts two names that are the same with their accents" {
  pieces = awkward + ["", "α", "i", " ", "-", "\u{ad}", "\u{301}", "\u{307}", "\u{345}", "\u{5b0}"]
  names = pieces.flat_map(a => pieces.flat_map(b => pieces.map(c => a + b + c)))
  var parted = List<(Text, Text)>()
  for _, alike in names.filter(name => not name.is_blank()).group_by(name => case_key(name)) {
    for name in alike {
      if not is_vessels_name(alike[0], name) { parted.push((alike[0], name)) }
    }
  }

  expect parted.first_items(8) == []
}
