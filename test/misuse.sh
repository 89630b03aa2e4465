#!/bin/sh
# A lookup can't change a record or a message (rule 7 of NOTES.md). It's the compiler that refuses
# one, so no ordinary test can show it. This writes callers' programs, and expects each that only
# reads to compile, and each that makes a change to be refused for that reason.
set -eu

mkdir -p tmp
program=tmp/misuse.stet
trap 'rm -f "$program"' EXIT

# Checks a program whose vessel lookup starts with $1, and whose station lookup starts with $2.
compile() {
  cat > "$program" <<EOF
import io
import mayday { Entry, Station, Vessel }

pub port Register {
  count() readonly -> Int
  erase()
}

pub type Shelf { records: Int }

Shelf is Register {
  fn count(self) -> Int { @records }
  fn erase(edit self) { @records = 0 }
}

pub fn save_register() { io.save("register.txt", "") catch _ {} }

pub fn passes(
  edit original: List<Entry>,
  edit relay: List<Entry>,
  edit vessels: Map<Text, Vessel>,
  edit stations: Map<Text, Station>,
) -> Bool {
  report = mayday.check(
    original,
    relay,
    find_vessel: number => { $1; vessels.get(number) },
    find_station: call_sign => { $2; stations.get(call_sign) },
  )

  report.passes()
}

fn main() {
  var original = List<Entry>(), relay = List<Entry>()
  var vessels = Map<Text, Vessel>(), stations = Map<Text, Station>()
  with Register = Shelf { records: 1 } {
    Console.print("{passes(edit original, edit relay, edit vessels, edit stations)}")
  }
}
EOF
  stet check "$program" 2>&1
}

reads='_ = Register.count()'
status=0

# Without this, a program that was broken in some other way could pass for one that's refused.
if ! output=$(compile "$reads" "$reads"); then
  printf 'Lookups that only read were refused:\n%s\n' "$output"
  status=1
fi

# Expects the error $1 from a program with the lookups $2 and $3.
expect_error() {
  if output=$(compile "$2" "$3") || ! printf '%s\n' "$output" | grep -q "error: $1:"; then
    printf 'Expected %s from lookups that run `%s` and `%s`:\n%s\n' "$1" "$2" "$3" "$output"
    status=1
  fi
}

# Each lookup is tried alone, so that one's refusal can't hide that the other is allowed.
refused() {
  expect_error "$1" "$2" "$reads"
  expect_error "$1" "$reads" "$2"
}

# Only `readonly` on `check`'s parameters stops these.
expect_error capture-edited 'vessels.clear()' "$reads"
expect_error capture-edited "$reads" 'stations.clear()'
refused effect-not-allowed 'Register.erase()'
refused effect-not-allowed 'save_register()'

# These are stopped sooner, since `check` is still reading the messages.
refused edit-overlap 'original.clear()'
refused edit-overlap 'relay.clear()'

exit "$status"
