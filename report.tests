import ./tests/characters { all_characters, exceptions }

fn shown(field: Field, original: [Text], relayed: [Text], faults: [Fault]) -> Text {
  "{Line { field, original, relayed, faults }}"
}

// The labels are written out again, so that a slip in the table of fields is noticed.
const labels: List<Text> = [
  "vessel name",
  "call sign",
  "identity number",
  "position",
  "nature of distress",
  "assistance required",
  "persons on board",
  "other information",
  "station name",
  "station call sign",
]

test "whichever fields fail, the verdict names just those, and every field's line follows it" {
  for choice in 0..1024 {
    failed = Field.all.filter(field => (choice >> Int(field)) % 2 == 1)
    found = Report.new(Field.all.map(field => Line {
      field,
      original: ["A"],
      relayed: if failed.has(field) { [] } else { ["A"] },
      faults: if failed.has(field) { [:dropped] } else { [] },
    }))

    named = failed.map(field => labels[Int(field)]).join(", ")
    var expected = if choice == 0 { "PASS" } else { "FAIL: {named}" }
    for field in Field.all {
      state = if failed.has(field) { `"A" was dropped` } else { `ok, "A"` }
      expected.add("\n  {labels[Int(field)]}: {state}")
      if field is :station_name | :station_call_sign { expected.add(`; the original has "A"`) }
    }

    expect "{found}" == expected
  }
}

test "a line says what became of its field" {
  expect shown(:position, [], [], []) == "position: not given"
  expect shown(:position, ["A", "B"], ["A", "B"], []) == `position: ok, "A", "B"`
  expect shown(:position, ["A"], [], [:dropped]) == `position: "A" was dropped`
  expect shown(:position, [], ["B"], [:added]) == `position: "B" was added`
  expect shown(:position, ["A"], ["B"], [:altered, :reordered(:call_sign)])
    == `position: "A" was altered to "B" (character 1: "B" instead of "A"); `
      + "changed places with call sign"
}

test "a line says what's wrong with a station's detail" {
  (fault, words): (Fault, Str) = each(
    (:missing, "missing"),
    (:no_register_entry, `no register entry confirms "B"`),
    (:differs_from_register("C"), `"B" should be "C" (character 1: "B" instead of "C")`),
    (:vessels_own, `"B" is the distressed vessel's own`),
    (:unchanged, `"B" was left unchanged from the original`),
  )

  expect shown(:station_name, [], ["B"], [fault]) == "station name: {words}"
  expect shown(:station_name, ["A"], ["B"], [fault])
    == "station name: {words}; the original has \"A\""
}

test "a detail's line ends with all that the original gave for it, even a blank" {
  expect shown(:station_call_sign, ["B", "", "A\n", "B"], ["C"], [])
    == `station call sign: ok, "C"; the original has "B", "", "A\u{000a}", "B"`

  expect shown(:station_name, [""], ["C"], [:no_register_entry, :vessels_own])
    == `station name: no register entry confirms "C"; "C" is the distressed vessel's own; `
      + `the original has ""`
}

test "a line quotes every value of a field that's repeated, in order" {
  said = `"B", "A", "B"`
  relayed = `"D", "", "C"`
  pointer = `(value 1, character 1: "D" instead of`
  (fault, words): (Fault, Text) = each(
    (:dropped, "{said} was dropped"),
    (:added, "{relayed} was added"),
    (:altered, "{said} was altered to {relayed} {pointer} \"B\")"),
    (:no_register_entry, "no register entry confirms {relayed}"),
    (:differs_from_register("C"), "{relayed} should be \"C\" {pointer} \"C\")"),
    (:vessels_own, "{relayed} is the distressed vessel's own"),
    (:unchanged, "{relayed} was left unchanged from the original"),
  )

  expect shown(:position, ["B", "A", "B"], ["D", "", "C"], [fault]) == "position: {words}"
}

test "a line gives every fault, however many it has" {
  faults = Field.all[..3].map(other => Fault.reordered(other)) + [Fault.altered]
  expect shown(:position, ["A"], ["B"], faults)
    == "position: changed places with vessel name; changed places with call sign; "
      + `changed places with identity number; "A" was altered to "B" `
      + `(character 1: "B" instead of "A")`
}

test "characters that can't be seen are escaped" {
  expect quoted("Sea\u{a0}Otter\u{200b}\n") == `"Sea\u{00a0}Otter\u{200b}\u{000a}"`
  expect quoted(`50°06'30" \`) == `"50°06'30\" \\"`
}

test "an alteration that adds a blank cell or a format character can be seen" {
  expect quoted("4\u{2800}\u{1d159}") == `"4\u{2800}\u{1d159}"`
  expect quoted("4\u{fff9}\u{13430}") == `"4\u{fff9}\u{13430}"`
}

test "a value can't start a line of its own" (said: Text, relayed: Text) {
  text = shown(:position, [said], [relayed], [:altered])
  expect text.char_list().all(c => not c.is_unsafe_to_print())
}

// Reads a quoted value back, as someone who knew the escapes would. Returns none if it's malformed.
fn unquoted(text: Str) -> Text? {
  var rest = try text.strip_prefix("\""), out = ""
  while rest != "\"" {
    if rest.strip_prefix("\\u\{") is some(escape) {
      (digits, after) = escape.cut('}')
      out.push_char(try Char.of(try u32.of(try digits.parse_digits(16))))
      rest = try after
    } else if rest.starts_with(`\"`) or rest.starts_with(`\\`) {
      out.push(rest[1])
      rest = rest[2..]
    } else {
      (c, size) = try rest.decode_char(0)
      if c is '"' | '\\' { return none }
      out.push_char(c)
      rest = rest[size..]
    }
  }

  out
}

test "a quoted value reads back whole, so no two values are quoted alike" (value: Text) {
  tail = each("", `", "`, `\`, `\u{000a}`, "\n", " \u{e0001}e\u{301} ", "50°06'N ".repeat(200))
  expect unquoted(quoted(value + tail)) == value + tail
}

test "each kind of character that can't be seen is escaped, and no letter is" {
  hidden =
    each("0000", "0009", "000d", "001b", "007f", "0085", "00ad", "2028", "202e", "3000", "e0001")
  c = Char.of(u32(hidden.parse_digits(16) else panic("it's hex"))) else panic("it's a character")
  expect quoted("Å{c} 海") == "\"Å\\u\{{hidden}} 海\""
}

test "a character is only printed as itself if it has a shape, and each letter with one is" {
  wrong = exceptions(all_characters(), c => {
    kind = unicode.category(c).label
    is_escaped = quoted("{c}") == "\"\\u\{{Int(c).hex(4)}}\""
    if kind.starts_with("C") or kind.starts_with("Z") or unicode.is_default_ignorable(c) {
      is_escaped == (c != ' ')
    } else {
      not (kind.starts_with("L") and is_escaped)
    }
  })

  expect wrong == []
}

// Each is the end of the relay's value, the end of the right one, and how their first characters
// are printed. Some of those start with the same byte.
const endings: List<(Text, Text, Text)> = [
  ("ab", "bb", `"a" instead of "b"`),
  ("\u{e8}x", "\u{e9}", `"\u{00e8}" instead of "\u{00e9}"`),
  ("\u{301}", "", `"\u{0301}" instead of nothing`),
  ("", "\u{1f6df}!", `nothing instead of "\u{1f6df}"`),
  ("\"", "\\", `"\"" instead of "\\"`),
  ("\n", " ", `"\u{000a}" instead of " "`),
]

test "an altered line points to the first difference, wherever it's put" (
  agreed: List<Text>,
  start: Text,
  said_later: List<Text>,
  relayed_later: List<Text>,
) {
  (relayed_end, said_end, sides) = each(endings)
  said = agreed + [start + said_end] + said_later
  relayed = agreed + [start + relayed_end] + relayed_later
  number = if said.size == 1 and relayed.size == 1 { "" } else { "value {agreed.size + 1}, " }
  expect shown(:position, said, relayed, [:altered])
    == "position: {quoted_list(said)} was altered to {quoted_list(relayed)} "
      + "({number}character {start.char_count() + 1}: {sides})"
}

test "a detail's line points to the first difference from the register, wherever it's put" (
  right_copies: u8,
  start: Text,
  previous: List<Text>,
  later: List<Text>,
) {
  (relayed_end, listed_end, sides) = each(endings)
  listed = start + listed_end
  relayed = List.filled(right_copies, listed) + [start + relayed_end] + later
  number = if relayed.size == 1 { "" } else { "value {Int(right_copies) + 1}, " }
  sender = if previous.is_empty() { "" } else { "; the original has {quoted_list(previous)}" }
  expect shown(:station_name, previous, relayed, [:differs_from_register(listed)])
    == "station name: {quoted_list(relayed)} should be {quoted(listed)} "
      + "({number}character {start.char_count() + 1}: {sides}){sender}"
}

test "a line points to nothing if only the number of values differs" (
  first: Text,
  agreed: List<Text>,
  extra: Text,
) {
  fewer = [first] + agreed
  (said, relayed) = each((fewer, fewer + [extra]), (fewer + [extra], fewer))
  expect shown(:position, said, relayed, [:altered])
    == "position: {quoted_list(said)} was altered to {quoted_list(relayed)}"
}

test "whichever character a line points to is printed in ASCII, and reads back as itself" {
  set_time_limit(120s)
  wrong = exceptions(all_characters(), c => {
    (_, pointer) = shown(:position, [""], ["{c}"], [:altered]).cut_text(" (character 1: ")
    side = (pointer else "").trim_suffix(" instead of nothing)")
    side.bytes.all(byte => byte is ' '..='~')
      and unquoted(side) == "{c}"
      and (c is not ' '..='~' or side == quoted("{c}"))
  })

  expect wrong == []
}
