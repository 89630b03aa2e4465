import system { FakeLog, FakeStdout }

test "the slips in a logged relay are named, and the altered value's place is given" {
  var stdout = FakeStdout.new()
  with Console = edit stdout, Log = FakeLog.new() { expect main() == 0 }
  expect stdout.out.utf8_lossy().lines() == [
    "FAIL: position, other information",
    `  vessel name: ok, "Sea Otter"`,
    `  call sign: ok, "MABC7"`,
    `  identity number: not given`,
    `  position: "50 06.5 N, 005 32.1 W" was altered to "50 06.5 N, 005 23.1 W" `
      + `(character 16: "2" instead of "3")`,
    `  nature of distress: ok, "sinking"`,
    `  assistance required: not given`,
    `  persons on board: ok, "4"`,
    `  other information: "one injured" was dropped`,
    `  station name: ok, "Kittiwake"`,
    `  station call sign: ok, "MDEF2"`,
    "Look at line 3, character 11 of the relay.",
  ]
}
