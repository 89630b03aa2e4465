fn call() -> List<Entry> {
  [
    Entry(:vessel_name, "Sea Otter"),
    Entry(:call_sign, "MABC7"),
    Entry(:identity_number, "235001234"),
    Entry(:position, "50°06'N 005°32'W"),
    Entry(:nature_of_distress, "sinking"),
    Entry(:assistance_required, "immediate assistance"),
    Entry(:persons_on_board, "4"),
    Entry(:other_information, "taking to the liferaft"),
  ]
}

fn without(entries: [Entry], field: Field) -> List<Entry> {
  entries.filter(entry => entry.field != field)
}

fn changed(entries: [Entry], field: Field, value: Str) -> List<Entry> {
  entries.map(entry => if entry.field == field { Entry(field, value) } else { entry })
}

// Checks a relay that says `repeated` for the vessel.
fn check_repeat(original: [Entry], repeated: [Entry]) -> Report { check(original, repeated) }

// Lists every fault, so that a test also notices one that it didn't expect.
fn all_faults(found: Report) -> List<(Field, Fault)> {
  found.lines.flat_map(line => line.faults.map(fault => (line.field, fault)))
}

test "a faithful relay passes, with a line for every field" {
  found = check_repeat(call(), call())
  expect found.passes() and found.failed_fields().is_empty()
  expect found.lines.map(line => line.field) == Field.all
}

test "an altered field fails the check and is named" {
  entry = each(call())
  found = check_repeat(call(), changed(call(), entry.field, "5"))
  expect not found.passes()
  expect found.failed_fields() == [entry.field]
  expect found.faults(entry.field) == [:altered]
  expect found.lines[Int(entry.field)].original == [entry.value]
  expect found.lines[Int(entry.field)].relayed == ["5"]
}

test "the same meaning in other characters is an alteration" {
  (said, relayed) = each(
    ("Otter", "OTTER"),
    ("Otter", "Otter "),
    ("Sea Otter", "Sea\u{a0}Otter"),
    ("Ren\u{e9}", "Rene\u{301}"),
    ("4", "04"),
    ("4", ""),
  )

  field = each(call()).field
  found = check_repeat(changed(call(), field, said), changed(call(), field, relayed))
  expect all_faults(found) == [(field, :altered)]
}

test "a field that only one message has is dropped or added" {
  field = each(call()).field
  expect all_faults(check_repeat(call(), without(call(), field))) == [(field, :dropped)]
  expect all_faults(check_repeat(without(call(), field), call())) == [(field, :added)]
}

test "a field that the vessel never gave needn't be relayed" {
  short = without(call(), each(call()).field)
  expect check_repeat(short, short).passes()
  expect check_repeat([], []).passes()
}

test "a right value can't hide a second, wrong one" {
  twice = call() + [Entry(:position, "51°06'N 005°32'W")]
  expect all_faults(check_repeat(call(), twice)) == [(:position, :altered)]
  expect all_faults(check_repeat(twice, call())) == [(:position, :altered)]
  expect check_repeat(twice, twice).passes()
}

fn swapped(entries: [Entry], i: Int, j: Int) -> List<Entry> {
  var moved = copy entries
  moved.swap(i, j)
  moved
}

test "two fields that change places are both reported" {
  at = each(0..7)
  first = call()[at].field
  second = call()[at + 1].field
  found = check_repeat(call(), swapped(call(), at, at + 1))
  expect all_faults(found) == [(first, :reordered(second)), (second, :reordered(first))]
}

test "a field can be both altered and reordered, while another is dropped" {
  relayed = without(changed(swapped(call(), 2, 3), :position, "off the Lizard"), :vessel_name)
  expect all_faults(check_repeat(call(), relayed)) == [
    (:vessel_name, :dropped),
    (:identity_number, :reordered(:position)),
    (:position, :altered),
    (:position, :reordered(:identity_number)),
  ]
}

test "moving only the second mention of a field is a change of order" {
  corrected = call() + [Entry(:position, "51°06'N 005°32'W")]
  expect all_faults(check_repeat(corrected, swapped(corrected, 7, 8)))
    == [(:position, :reordered(:other_information)), (:other_information, :reordered(:position))]

  expect all_faults(check_repeat(corrected, swapped(corrected, 3, 8))) == [(:position, :altered)]
}
