// What the vessel said, which a relay has to repeat exactly and in order.
import mayday { Entry, Field, Report }
import ./helpers { all_faults, call, changed, check_relay, falmouth, printed_line, without }

// Checks a relay that has the right station details, and says `repeated` for the vessel.
fn check_repeat(original: [Entry], repeated: [Entry]) -> Report {
  check_relay(original, falmouth() + repeated)
}

test "a faithful relay passes, with a line for every field" {
  found = check_repeat(call(), call())
  expect found.passes() and found.failed_fields().is_empty()
  expect found.lines.map(line => line.field) == Field.all
}

test "an altered field fails the check and is named" {
  entry = each(call())
  found = check_repeat(call(), changed(call(), entry.field, "5"))
  expect not found.passes()
  expect found.failed_fields() == [entry.field]
  expect found.faults(entry.field) == [:altered]
  expect found.lines[Int(entry.field)].original == [entry.value]
  expect found.lines[Int(entry.field)].relayed == ["5"]
}

test "the same meaning in other characters is an alteration" {
  (said, relayed) = each(
    ("Otter", "OTTER"),
    ("Otter", "Otter "),
    ("Otter", " Otter"),
    ("Sea Otter", "Sea\u{a0}Otter"),
    ("Ren\u{e9}", "Rene\u{301}"),
    ("4", "04"),
    ("4", ""),
  )

  field = each(call()).field
  found = check_repeat(changed(call(), field, said), changed(call(), field, relayed))
  expect all_faults(found) == [(field, :altered)]
}

test "the line of an altered field points to the first difference" {
  original: List<Entry> = [Entry(:position, "50 06 N 005 32 W"), Entry(:persons_on_board, "1")]
  found =
    check_repeat(original, [Entry(:position, "50 06 N 005 23 W"), Entry(:persons_on_board, "12")])

  expect printed_line(found, :position)
    == `position: "50 06 N 005 32 W" was altered to "50 06 N 005 23 W" `
      + `(character 13: "2" instead of "3")`

  expect printed_line(found, :persons_on_board)
    == `persons on board: "1" was altered to "12" (character 2: "2" instead of nothing)`
}

test "a difference between values that look the same is escaped" {
  (said, relayed, pointer) = each(
    ("MABC7", "M\u{410}BC7", `(character 2: "\u{0410}" instead of "A")`),
    ("Ren\u{e9}", "Rene\u{301}", `(character 4: "e" instead of "\u{00e9}")`),
  )

  found = check_repeat([Entry(:vessel_name, said)], [Entry(:vessel_name, relayed)])
  expect printed_line(found, :vessel_name)
    == "vessel name: \"{said}\" was altered to \"{relayed}\" {pointer}"
}

test "the line of a repeated field says which value differs, if any does" {
  name = Entry(:vessel_name, "Sea Otter")
  clipped = check_repeat([name, name, name], [name, Entry(:vessel_name, "Sea Otte")])
  expect printed_line(clipped, :vessel_name)
    .ends_with(`"Sea Otte" (value 2, character 9: nothing instead of "r")`)

  once = check_repeat([name, name, name], [name])
  expect printed_line(once, :vessel_name).ends_with(`was altered to "Sea Otter"`)
}

test "a field that only one message has is dropped or added" {
  field = each(call()).field
  expect all_faults(check_repeat(call(), without(call(), field))) == [(field, :dropped)]
  expect all_faults(check_repeat(without(call(), field), call())) == [(field, :added)]
}

test "a field that the vessel never gave needn't be relayed" {
  short = without(call(), each(call()).field)
  expect check_repeat(short, short).passes()
  expect check_repeat([], []).passes()
}

test "a right value can't hide a second, wrong one" {
  twice = call() + [Entry(:position, "51°06'N 005°32'W")]
  expect all_faults(check_repeat(call(), twice)) == [(:position, :altered)]
  expect all_faults(check_repeat(twice, call())) == [(:position, :altered)]
  expect check_repeat(twice, twice).passes()
}

test "a line keeps every value of a field that's repeated" {
  field = each(Field.all)
  original = ["B", "A", "B"].map(value => Entry(field, value))
  relay = ["B", "B", "", "C"].map(value => Entry(field, value))
  line = check_relay(original, relay).lines[Int(field)]
  expect line.original == ["B", "A", "B"] and line.relayed == ["B", "B", "", "C"]
}

fn swapped(entries: [Entry], i: Int, j: Int) -> List<Entry> {
  var moved = copy entries
  moved.swap(i, j)
  moved
}

test "two fields that change places are both reported" {
  at = each(0..7)
  first = call()[at].field
  second = call()[at + 1].field
  found = check_repeat(call(), swapped(call(), at, at + 1))
  expect all_faults(found) == [(first, :reordered(second)), (second, :reordered(first))]
}

test "each of three fields that are relayed in reverse has changed places with both others" {
  original: List<Entry> = [
    Entry(:vessel_name, "Tern"),
    Entry(:position, "50 06 N"),
    Entry(:persons_on_board, "4"),
  ]
  report = "{check_repeat(original, original.reversed())}"
  lines = report.lines()
  expect lines[0] == "FAIL: vessel name, position, persons on board"
  expect [lines[1], lines[4], lines[7]] == [
    "  vessel name: changed places with position; changed places with persons on board",
    "  position: changed places with vessel name; changed places with persons on board",
    "  persons on board: changed places with vessel name; changed places with position",
  ]
}

test "a field can be both altered and reordered, while another is dropped" {
  relayed = without(changed(swapped(call(), 2, 3), :position, "off the Lizard"), :vessel_name)
  expect all_faults(check_repeat(call(), relayed)) == [
    (:vessel_name, :dropped),
    (:identity_number, :reordered(:position)),
    (:position, :altered),
    (:position, :reordered(:identity_number)),
  ]
}

test "moving only the second mention of a field is a change of order" {
  corrected = call() + [Entry(:position, "51°06'N 005°32'W")]
  expect all_faults(check_repeat(corrected, swapped(corrected, 7, 8)))
    == [(:position, :reordered(:other_information)), (:other_information, :reordered(:position))]

  expect all_faults(check_repeat(corrected, swapped(corrected, 3, 8))) == [(:position, :altered)]
}

test "a change of places is reported even if a field is also given more or less often" {
  name = Entry(:vessel_name, "Sea Otter")
  position = Entry(:position, "50°06'N 005°32'W")
  thrice: List<Entry> = [name, name, name, position]
  moved: List<Entry> = [position, name]
  (original, repeated) = each((thrice, moved), (moved, thrice))
  expect all_faults(check_repeat(original, repeated)) == [
    (:vessel_name, :altered),
    (:vessel_name, :reordered(:position)),
    (:position, :reordered(:vessel_name)),
  ]

  expect all_faults(check_repeat(thrice, [name, position])) == [(:vessel_name, :altered)]
}

test "among repeats that don't pair off, nothing short of an outright swap is a move" {
  name = Entry(:vessel_name, "Sea Otter")
  position = Entry(:position, "50°06'N 005°32'W")
  expect all_faults(check_repeat([name, position, name], [name, name, position, position]))
    == [(:position, :altered)]
}

test "a relay repeats what was said, and not what the register has" {
  misspoken = changed(call(), :call_sign, "MACB7")
  expect check_repeat(misspoken, misspoken).passes()
  expect all_faults(check_repeat(misspoken, call())) == [(:call_sign, :altered)]
}
