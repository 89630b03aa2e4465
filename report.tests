fn shown(field: Field, original: [Text], relayed: [Text], faults: [Fault]) -> Text {
  "{Line { field, original, relayed, faults }}"
}

test "a line says what became of its field" {
  expect shown(:position, [], [], []) == "position: not given"
  expect shown(:position, ["A", "B"], ["A", "B"], []) == `position: ok, "A", "B"`
  expect shown(:position, ["A"], [], [:dropped]) == `position: "A" was dropped`
  expect shown(:position, [], ["B"], [:added]) == `position: "B" was added`
  expect shown(:position, ["A"], ["B"], [:altered, :reordered(:call_sign)])
    == `position: "A" was altered to "B"; changed places with call sign`
}

test "a line says what's wrong with a station's detail" {
  (fault, words): (Fault, Str) = each(
    (:missing, "missing"),
    (:no_register_entry, `no register entry confirms "B"`),
    (:differs_from_register("C"), `"B" should be "C"`),
    (:vessels_own, `"B" is the distressed vessel's own`),
    (:unchanged, `"B" was left unchanged from the original`),
  )

  expect shown(:station_name, ["A"], ["B"], [fault]) == "station name: {words}"
}

test "characters that can't be seen are spelled out" {
  expect quoted("Sea\u{a0}Otter\u{200b}\n") == `"Sea\u{00a0}Otter\u{200b}\u{000a}"`
  expect quoted(`50°06'30" \`) == `"50°06'30\" \\"`
}

test "a value can't start a line of its own" (said: Text, relayed: Text) {
  text = shown(:position, [said], [relayed], [:altered])
  expect text.char_list().all(c => not c.is_unsafe_to_print())
}
