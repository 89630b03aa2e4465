# mayday
A Stet package that checks a relayed distress message against the original. What the vessel said has to come through character for character and in order, and the relaying station has to put in its own name and call sign. You supply the two messages, and lookups into your vessel register and station list.

Add it to your project with `stet add PATH/TO/THIS/FOLDER rescue/mayday`. Then:

```stet
import rescue/mayday { Entry, Station, Vessel }

fn main() {
  vessels = Map.of_pairs([("235001234", Vessel { name: "Sea Otter", call_sign: "MABC7" })])
  stations = Map.of_pairs([("GKF", Station { name: "Falmouth Coastguard", call_sign: "GKF" })])

  original = [
    Entry(:vessel_name, "Sea Otter"),
    Entry(:call_sign, "MABC7"),
    Entry(:identity_number, "235001234"),
    Entry(:position, "50 06 N 005 32 W"),
    Entry(:persons_on_board, "4"),
  ]

  relay = [
    Entry(:station_name, "Falmouth Coastguard"),
    Entry(:station_call_sign, "GKF"),
    Entry(:vessel_name, "Sea Otter"),
    Entry(:call_sign, "MABC7"),
    Entry(:identity_number, "235001234"),
    Entry(:position, "50 06 N 005 23 W"),
  ]

  report = mayday.check(
    original,
    relay,
    find_vessel: number => vessels.get(number),
    find_station: call_sign => stations.get(call_sign),
  )

  if not report.passes() { Console.print("{report}") }
}
```
```
FAIL: position, persons on board
  vessel name: ok, "Sea Otter"
  call sign: ok, "MABC7"
  identity number: ok, "235001234"
  position: "50 06 N 005 32 W" was altered to "50 06 N 005 23 W" (character 13: "2" instead of "3")
  nature of distress: not given
  assistance required: not given
  persons on board: "4" was dropped
  other information: not given
  station name: ok, "Falmouth Coastguard"
  station call sign: ok, "GKF"
```
demo/main.stet is a longer example, in which a ship relays the call.

## Messages and lookups
A message is a list of entries, in the order that they were spoken. The package doesn't parse transcripts.
- **The vessel's fields** are `vessel_name`, `call_sign`, `identity_number`, `position`, `nature_of_distress`, `assistance_required`, `persons_on_board` and `other_information`.
- **The sender's details** are `station_name` and `station_call_sign`. A relay needs both. The original may have them, as it does if it's a relay itself.

`find_vessel` gets the original's identity number, and `find_station` gets the relay's station call sign. Neither is ever given a blank. Each returns none if there's no such entry. Have `find_station` cover ships too, if they may relay. If a lookup fails, `check` fails with the same failure and gives no verdict.

The vessel is looked up only by its identity number. Without one, the check knows the vessel only by what it said. So if it gave just its call sign, another ship with its name can relay the call and pass.

## The report
`passes()` is true if no field has a fault. `failed_fields()` lists the fields that have one, `faults(field)` says what's wrong with a field, and `lines` has each field's original values, relayed values and faults. A printed report spells out control and invisible characters, as in `\u{00a0}`.

| Fault | For | Meaning |
|-|-|-|
| `dropped`, `added` | vessel | Only the original has the field, or only the relay does |
| `altered` | vessel | The text differs |
| `reordered(other)` | vessel | It changed places with that other field |
| `missing` | station | The relay leaves it out or blank |
| `no_register_entry` | station | The station's call sign is absent or blank, or isn't listed |
| `differs_from_register(text)` | station | The station's entry has that text instead |
| `vessels_own` | station | It's the distressed vessel's, by the original or by the vessel register |
| `unchanged` | station | It's that of the original's sender |

The words of an `altered` or `differs_from_register` fault are followed by the first difference, as in `(character 2: "\u{0410}" instead of "A")`.
- The relay's character comes first, and then the original's or the register's. Characters are Unicode code points, counted from 1.
- Anything outside printable ASCII is spelled out there. A value that has already ended is `nothing`.
- Repeated values are paired in order with the original's, or each with the register's, and the line points into the first pair that differs. It gives that pair's number, as in `(value 2, character 5: …)`, if the relay repeats the field, or if the original does and it's one of the vessel's.
- If only the number of values differs, nothing is added.

## When two names are the same
Operators log by ear, and registers are often in bare capitals. So in deciding `vessels_own` and `unchanged`, the check ignores these, wherever they stand in a name or a call sign:
- case, and characters that aren't drawn, such as a soft hyphen;
- spaces of any kind;
- whatever Unicode classes as punctuation;
- accents, meaning the marks U+0300 to U+036F, whether written apart or joined to their letter.

"Sea-Otter" is "SEA OTTER", "MABC 7" is "MABC7", and "Νίκος" is "ΝΙΚΟΣ". A real station that differs from the vessel only in those ways is refused too. A blank is nobody's name.

Nothing else is ignored, so "ø" isn't "o", "2" isn't "II", and a vessel that's respelled like that can pass as its own relay. The vessel's fields, and the match with the station's register entry, are always compared character for character.

NOTES.md has the finer rules, including those for Turkish and Greek capitals.

## What's proved
**The check** (proved.stet, mayday.stet). These hold for any two messages and any contents of the two registers, with lookups that just return a register's entry.
- A relay passes exactly when its vessel's fields are the original's, character for character and in the same order, and its station's name and call sign are given, match the station's entry, and are neither the vessel's own nor those of the original's sender.
- If one of the vessel's fields differs, the check fails and names that field.
- Each of the vessel's fields is reported as dropped, added or altered exactly when it was. None gets a station's fault.
- Two of the vessel's fields are reported as reordered exactly when the relay gives them in another order. If it also gives one more or less often, that only counts when all of one came before all of the other, and now comes after.
- The station's name and call sign each get just the faults in the table above that apply. One that's missing gets no other.
- Every report has one line for each field, with all the values that each message gave for it, in order. `Entry(field, value)` keeps a value just as it was given.

A blank is never looked up. If the registers fail for some keys, `check` fails exactly when it needs one of those, and the failure is that register's. It needs each identity number in the original that isn't blank, and the relay's first station call sign that isn't.

**The printed report** (report.stet, difference.stet). These hold for any report.
- The first line is `PASS` exactly when no field has a fault. Otherwise it's `FAIL:` and just the fields that have one.
- One line follows for each field, and nothing else. No value can put a line feed in it.
- A line quotes every original value of a field that was dropped or altered. It quotes every relayed value too, unless the field's only faults are `dropped`, `missing` or `reordered`.
- For an `altered` or `differs_from_register` fault, a difference is found exactly when some pair of values differs, and the line has the words for it. It's in the first such pair, whose values agree before that character and differ at it. Putting it into words is only tested.

The proofs are about calls that return, so they don't cover running out of memory. They take Stet's word for what's blank, and which names sound alike (names.stet) is only tested.

## What's only tested
- **That a lookup can't change anything.** The compiler refuses one that would change a message, a register that it captures, a file or anything behind a port, and test/misuse.sh checks that it still does for each lookup. The compiler takes a host's word that an operation marked `readonly` only reads.
- Lookups that read through a port, or that match a key loosely.
- That case, spaces, punctuation, accents and characters that aren't drawn don't make a station sound different, and that adding any other character does. Every character that Unicode defines is tried.
- That a blank detail is missing.
- The order of a line's faults, and that none is listed twice.
- The words of a printed line, the fields' labels, and the order of the values that it quotes.
- That a quoted value reads back whole, and that control and invisible characters are spelled out.
- The words that point to a difference, including their numbers and where they stand in the line, and that the two sides never print alike. Every character is printed and read back.
- That two messages of half a million entries are checked and printed (test/large.stet). It takes about two seconds, but the test doesn't time it.
