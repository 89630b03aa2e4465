import system { FakeLog, FakeStdout }

test "the careful relay passes, and each slip in the hurried one is named" {
  var stdout = FakeStdout.new()
  with Console = edit stdout, Log = FakeLog.new() { main() }
  expect stdout.out.utf8_lossy().lines() == [
    "PASS",
    `  vessel name: ok, "Sea Otter"`,
    `  call sign: ok, "MABC7"`,
    `  identity number: ok, "235001234"`,
    `  position: ok, "50 06 N 005 32 W"`,
    `  nature of distress: ok, "sinking"`,
    `  assistance required: not given`,
    `  persons on board: ok, "4"`,
    `  other information: not given`,
    `  station name: ok, "Falmouth Coastguard"`,
    `  station call sign: ok, "GKF"`,
    "FAIL: vessel name, call sign, position, persons on board, station name",
    `  vessel name: changed places with call sign`,
    `  call sign: changed places with vessel name`,
    `  identity number: ok, "235001234"`,
    `  position: "50 06 N 005 32 W" was altered to "50 06 N 005 23 W" `
      + `(character 13: "2" instead of "3")`,
    `  nature of distress: ok, "sinking"`,
    `  assistance required: not given`,
    `  persons on board: "4" was dropped`,
    `  other information: not given`,
    `  station name: "Sea Otter" should be "Kittiwake" (character 1: "S" instead of "K"); `
      + `"Sea Otter" is the distressed vessel's own`,
    `  station call sign: ok, "MDEF2"`,
  ]
}
