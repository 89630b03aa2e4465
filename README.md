# mayday
When a station passes on a vessel's distress call, it has to repeat what the vessel said, and put in its own name and call sign. This Stet package checks that it did. It's for programs such as a rescue trainer's tool or a coast station's logging console.

You give it the original message, the relay, and lookups into your vessel register and station list. It reports on every field, and the relay passes only if both of these hold:
- What the vessel said has come through character for character, and in the same order.
- The station's name and call sign match its entry in the station list, and are neither the vessel's own nor those of the station that sent the original.

Some bad relays can still pass, so read the [limits](#limits) before you rely on it.

## Checking a relay
Add the package to your project with `stet add PATH/TO/THIS/FOLDER rescue/mayday`. This program checks a relay that has the wrong position, and leaves out the persons on board:

```stet
import rescue/mayday { Entry, Station, Vessel }

fn main() {
  vessels = Map.of_pairs([("235001234", Vessel { name: "Sea Otter", call_sign: "MABC7" })])
  stations = Map.of_pairs([("GKF", Station { name: "Falmouth Coastguard", call_sign: "GKF" })])

  original = [
    Entry(:vessel_name, "Sea Otter"),
    Entry(:call_sign, "MABC7"),
    Entry(:identity_number, "235001234"),
    Entry(:position, "50 06 N 005 32 W"),
    Entry(:persons_on_board, "4"),
  ]

  relay = [
    Entry(:station_name, "Falmouth Coastguard"),
    Entry(:station_call_sign, "GKF"),
    Entry(:vessel_name, "Sea Otter"),
    Entry(:call_sign, "MABC7"),
    Entry(:identity_number, "235001234"),
    Entry(:position, "50 06 N 005 23 W"),
  ]

  report = mayday.check(
    original,
    relay,
    find_vessel: number => vessels.get(number),
    find_station: call_sign => stations.get(call_sign),
  )

  if not report.passes() { Console.print("{report}") }
}
```
It prints:
```
FAIL: position, persons on board
  vessel name: ok, "Sea Otter"
  call sign: ok, "MABC7"
  identity number: ok, "235001234"
  position: "50 06 N 005 32 W" was altered to "50 06 N 005 23 W" (character 13: "2" instead of "3")
  nature of distress: not given
  assistance required: not given
  persons on board: "4" was dropped
  other information: not given
  station name: ok, "Falmouth Coastguard"
  station call sign: ok, "GKF"
```
demo/main.stet is a longer example, in which a ship relays the call.

A message is a list of entries, in the order that they were spoken. You can list them yourself, or [read them from a transcript](#checking-transcripts).
- **The vessel's fields** are `vessel_name`, `call_sign`, `identity_number`, `position`, `nature_of_distress`, `assistance_required`, `persons_on_board` and `other_information`.
- **The sender's details** are `station_name` and `station_call_sign`. A relay needs both. The original may have them, as it does if it's a relay itself.

Each lookup returns an entry, or none if there's no such entry. Neither is ever given a blank. If one fails, `check` fails with the same failure and gives no verdict.
- **`find_vessel`** is given the original's identity number. Its entry only serves to tell the vessel's own name and call sign from the station's.
- **`find_station`** is given the relay's station call sign, and may be asked again if a call sign is [spelled](#spelled-call-signs). Have it cover ships too, if they may relay.

## Reading the report
`passes()` is true if no field has a fault. `failed_fields()` lists the fields that have one, `faults(field)` says what's wrong with a field, and `lines` has each field's original values, relayed values and faults.

| Fault | For | Meaning |
|-|-|-|
| `dropped`, `added` | vessel | Only the original has the field, or only the relay does |
| `altered` | vessel | The text differs |
| `reordered(other)` | vessel | It changed places with that other field |
| `missing` | station | The relay leaves it out or blank |
| `no_register_entry` | station | The station's call sign is absent or blank, or isn't listed either as it was logged or as what it spells |
| `differs_from_register(text)` | station | The station's entry has that text instead |
| `vessels_own` | station | It's the distressed vessel's, by the original or by the vessel register |
| `unchanged` | station | It's that of the original's sender |

A printed report has the verdict, and then a line for each field. It escapes control and invisible characters, as in `\u{00a0}`, and [points to the first difference](#where-a-line-points) in a value that's wrong.

If the original gives a station name or a station call sign, that detail's printed line ends with all those values, whatever its faults, as in `station name: ok, "Falmouth Coastguard"; the original has "Kittiwake"`.

## Checking transcripts
`read_transcript` reads the words that were logged for a call or a relay, by [fixed rules](#how-a-transcript-is-read). This program, which is also in demo/transcripts.stet, checks one against the other:

```stet
import rescue/mayday { Station }

const logged_call = """
  Mayday, mayday, mayday
  This is Sea Otter, Sea Otter, Sea Otter, call sign MABC7
  My position is 50 06.5 N, 005 32.1 W. We are sinking.
  4 persons on board, one injured. Over.
  """

const logged_relay = """
  Mayday relay, all stations, this is Kittiwake, call sign MDEF2
  Received from Sea Otter, call sign MABC7
  Position: 50 06.5 N, 005 23.1 W
  We are sinking, persons on board 4. Over
  """

fn main() {
  stations = Map.of_pairs([("MDEF2", Station { name: "Kittiwake", call_sign: "MDEF2" })])
  call = mayday.read_transcript(logged_call)
  relay = mayday.read_transcript(logged_relay)
  report = mayday.check(
    call.message(),
    relay.message(),
    find_vessel: _ => none,
    find_station: call_sign => stations.get(call_sign),
  )

  Console.print("{report}")
  for value in relay.values {
    if not report.faults(value.field).is_empty() {
      Console.print("Look at line {value.line}, character {value.character} of the relay.")
    }
  }
}
```
It prints:
```
FAIL: position, other information
  vessel name: ok, "Sea Otter"
  call sign: ok, "MABC7"
  identity number: not given
  position: "50 06.5 N, 005 32.1 W" was altered to "50 06.5 N, 005 23.1 W" (character 16: "2" instead of "3")
  nature of distress: ok, "sinking"
  assistance required: not given
  persons on board: ok, "4"
  other information: "one injured" was dropped
  station name: ok, "Kittiwake"
  station call sign: ok, "MDEF2"
Look at line 3, character 11 of the relay.
```
Each of a reading's `values` has its `field`, its `text`, and the `line` and `character` where it starts. Both count from 1, and characters are code points. `message()` gives the values as entries to check.

A transcript is refused with `:not_mayday` if its first word isn't MAYDAY. Otherwise it's refused with `:cue_without_value(line)` if a cue has no value in its clause, for the first such line. Catch those to tell the operator.

### Logging a call so that it reads well
- Start with MAYDAY or MAYDAY RELAY, with no time, channel or speaker before it, and no "!" or ":" after it.
- Start each field with its cue, in a new clause or on a new line. Put a space after each comma, full stop and colon.
- Keep a value on one line, and in the same clause as its cue: `Position 50 06 N`, not `Position, 50 06 N`.
- Put commas between a name's repeats. Give a call sign or a number its cue each time.
- Put other information on a line of its own, and make OVER a clause of its own.
- In a relay, give the station's details first. Then bring in the vessel with RECEIVED FROM or a plain MAYDAY.
- Spell and punctuate the vessel's values the same way in both transcripts, since they're compared character for character.
- If the station spells its call sign, put only spaces between the words.

## Limits
**A lookup can't call a database or a web service,** since Stet doesn't count those calls as only reading. If your registers are kept there, fetch the records first, and look them up in a Map.

### How a bad relay can pass
**The original is taken as it stands.** A call that leaves out a field, or even has no values, passes if the relay does the same. The field is then reported as "not given". An original that disagrees with the vessel register, or isn't in it, doesn't fail the relay either.

**A vessel that isn't recognized can pass as its own relay.** That happens in these cases, unless something else in the call gives it away. The original's sender can go unrecognized in the same ways, and is never looked up in the vessel register.
- The vessel is looked up only by its identity number, just as that was logged. So "235 001 234" doesn't find "235001234". Without an entry, the check knows the vessel only by what it said. If it gave just its call sign, another ship with its name can relay the call.
- Names are only compared with names, so a vessel that says "this is MABC7" isn't known by that call sign.
- Only [a few differences between names](#when-two-names-are-the-same) are ignored. "Yacht Sea Otter" isn't "Sea Otter", "ø" isn't "o", and "2" isn't "II". Nor is O'Brien known by an apostrophe that Unicode doesn't class as punctuation, such as U+02BC or a backtick.
- Punctuation is the only disguise of a spelled call sign that's seen. So "MABC7" can relay for "Mike A Bravo Charlie Seven" or "MikeAlfaBravoCharlieSeven".
- Words that are listed as a call sign aren't read as a spelling, even if both entries are one station's. So don't list a station under its spelling too.
- A call sign in the vessel register isn't read as a spelling either. So "GKF" can relay for a vessel that's registered as "Golf Kilo Foxtrot".
- In a transcript, words with no cue join what came before, so the check may know the vessel by the wrong words. `Mayday Tern. Taking water` gives the name "Tern. Taking water", and with a comma it gives two names. `Tern Tern Tern` is one name, and `call sign MABC7, MABC7` is one call sign.

**Some words of a transcript aren't compared,** so a relay can change them and pass.
- Words that run on into the original's sender aren't compared. If the original is `Mayday relay, this is Kittiwake, call sign MDEF2. Yacht Sea Otter is sinking`, its second sentence is part of Kittiwake's call sign, and a relay may leave it out. The printed report shows such words on the line for the station's name or call sign, after `the original has`, so read those lines even on a pass.
- A relay's heading takes every THIS IS and CALL SIGN for the station's, and every MMSI of nine digits too, even if it's the vessel's. The station's number is never checked, so an identity number that's altered there passes as "not given".
- What's outside the values isn't compared. "I am sinking" may be relayed as "We are sinking", and a name may be repeated more or less often. A full stop at a value's end is lost, as in "Tern Jr.".
- One transcript is one message, so split a log of several calls first. Otherwise a name that comes again is left out as a repeat, and that can hide a change of vessel.

### How a good call can be misread or refused
The reader's rules can't fit every call, and it doesn't guess further. So show the operator what was read.
- Only [the listed cues](#how-a-transcript-is-read) are known, so "Callsign MABC7" and "Our position is 50 N" have none. A cue is taken at its word, so "We are 2 miles off" is the nature of distress.
- A name that starts like a cue is read as one, except just after THIS IS or RECEIVED FROM. `Mayday I Am Legend` gives the nature of distress "Legend".
- If the station's own number is written with spaces, it's read as the vessel's.
- Nothing is tidied. "four" isn't "4", and a byte order mark before MAYDAY gets the transcript refused.
- A real station is refused if its name or call sign [sounds the same](#when-two-names-are-the-same) as the vessel's.

## What's proved
Stet's prover has checked these statements. Each group says which inputs it covers.

**The check** (proved.stet, mayday.stet). These hold for any two messages and any contents of the two registers, with lookups that just return a register's entry. They're about a message's fields, and which field a transcript's words go to is only tested.
- A relay passes exactly when its vessel's fields are the original's, character for character and in the same order, and its station's name and call sign are given, match the station's entry, and are neither the vessel's own nor those of the original's sender.
- An entry confirms a station call sign exactly when that's the entry's, or spells the entry's. It only confirms a name that's the entry's.
- A relay never passes if the original gives the station's listed call sign as the vessel's or its sender's, even if the relay spells it. The same goes if the original spells it, unless those very words are listed as a call sign.
- If one of the vessel's fields differs, the check fails and names that field.
- Each of the vessel's fields is reported as dropped, added or altered exactly when it was. None gets a station's fault.
- Two of the vessel's fields are reported as reordered exactly when the relay gives them in another order. If it also gives either one more or less often, only an outright swap counts: all of one came before all of the other, and now comes after.
- The station's name and call sign each get just the faults in [the table](#reading-the-report) that apply, and one that's missing gets no other.
- The call sign gets `vessels_own` exactly when it's the vessel's, and `unchanged` exactly when it's that of the original's sender. Each call sign in the original is judged by itself, whether or not the station is listed.
- A printed report that passes quotes every value of both messages.
- Every report has one line for each field, with all the values that each message gave for it, in order. `Entry(field, value)` keeps a value just as it was given.

**The lookups** (proved.stet). A blank is never looked up. `check` fails exactly when one of these lookups does, with that register's failure:
- each identity number in the original;
- the relay's first station call sign that isn't blank and, if that isn't listed, what it spells;
- each call sign in the original that spells one of the relay's station call signs, or spells one that sounds the same. If the relay spells the entry's call sign, it counts as giving that.

**Spelling** (spelling.stet). A call sign spells something exactly when it's two or more words, all from [the list](#spelled-call-signs), and then it spells just their letters and digits, in order. Such a spelling spells the same in the original. Dividing it into words is only tested, and so is all that punctuation does to a spelling in the original.

**The printed report** (report.stet, difference.stet). These hold for any report.
- The first line is `PASS` exactly when no field has a fault. Otherwise it's `FAIL:` and just the fields that have one.
- One line follows for each field, and nothing else. No value can put a line feed in it.
- A line quotes every original value of a field that was dropped or altered, and of the station's name and call sign. It quotes every relayed value too, unless the field's only faults are `dropped`, `missing` or `reordered`.
- For an `altered` or `differs_from_register` fault, the difference that's found is the first character that differs, in the first pair of values that differ. None is found if no pair differs.
- For a station call sign, a right spelling isn't a difference, and none is found if the first wrong value is spelled.

How a line writes out a quoted value or a difference is only tested.

**Reading a transcript** (mayday.stet, transcript.stet, clauses.stet). These hold for any transcript that isn't refused.
- Each value is exactly the transcript's text at the place given, and isn't empty. Values come in order without overlapping.
- No word is lost. Outside the values there are only spaces, marks that end clauses, cues, phrases that can be skipped (including MMSI with nine digits), and repeats of a name, call sign or identity number that was kept. The proof allows those to be left out anywhere, so it's only tested that a vessel's MMSI, say, is kept outside a relay's heading.
- `message()` has just the values' fields and texts, in order.

The proofs are about calls that return, so they don't cover running out of memory. They take Stet's word for what's blank. The rule for [when two names are the same](#when-two-names-are-the-same) (names.stet) is only tested, apart from exact copies.

## What's only tested
These are checked on chosen or generated inputs, and aren't proved.

**The lookups**
- A lookup can't change anything. The compiler refuses one that would change a message, a register that it captures, a file or anything behind a port, and test/misuse.sh checks that it still does for each lookup. The compiler takes a host's word that an operation marked `readonly` only reads.
- A lookup may read through a port, or match a call sign loosely. The station list is asked in a fixed order.

**Names and call signs**
- Case, spaces, punctuation, accents and characters that aren't drawn don't make a station sound different, and adding any other character does. Every character that Unicode defines is tried.
- A detail that's only spaces or zero-width characters counts as blank, and so is missing.
- White space parts the words of a relay's spelling, and nothing else does. Every character up to U+FFFF is tried.
- White space and punctuation part the words of a spelling in the original, and nothing else does. Every character that Unicode defines is tried.

**The report**
- A line's faults come in a fixed order, and none is listed twice.
- A printed line has the right label and wording, and quotes its values in order.
- A quoted value reads back whole, and its control and invisible characters are escaped.
- The words that point to a difference have the right numbers and stand in the right place, and the two sides never print alike. Every character is printed and read back.

**Transcripts**
- A transcript's words go to the right fields, each value starts and ends where it should, repeats are left out, and just the right transcripts are refused. The reader is compared with a slow model of the rules (tests/reading_model.tests), on drawn transcripts and on every run of three from a list of phrases.

**Large input.** Each of these scripts takes a second or two, though none of them checks its time.
- test/large.stet checks and prints two messages of half a million entries.
- test/large_spelled.stet checks 400,000 spelled call signs, and one of a million words.
- test/large_punctuated.stet checks 100,000 different spellings with punctuation.
- test/large_transcript.stet reads five transcripts of up to several megabytes.

## The rules in detail
NOTES.md has still finer ones, including those for Turkish and Greek capitals.

### When two names are the same
Operators log by ear, and registers are often in bare capitals. So in deciding `vessels_own` and `unchanged`, the check ignores these, wherever they stand in a name or a call sign:
- case, and characters that aren't drawn, such as a soft hyphen;
- spaces of any kind;
- whatever Unicode classes as punctuation;
- accents, meaning the marks U+0300 to U+036F, whether written apart or joined to their letter.

"Sea-Otter" is "SEA OTTER", "MABC 7" is "MABC7", and "Νίκος" is "ΝΙΚΟΣ". A blank is nobody's name.

Apart from a [spelled call sign](#spelled-call-signs), nothing else is ignored. The vessel's fields, and the match with the station's register entry, ignore none of those things.

### Spelled call signs
A station may spell its call sign, so "Golf Kilo Foxtrot" matches the entry "GKF". A call sign is spelled if it's two or more of these words and nothing else, in any ASCII case, with any white space between and around them:
- Alfa or Alpha, Bravo, Charlie, Delta, Echo, Foxtrot, Golf, Hotel, India, Juliett or Juliet, Kilo, Lima, Mike, November, Oscar, Papa, Quebec, Romeo, Sierra, Tango, Uniform, Victor, Whiskey, X-ray or Xray, Yankee and Zulu. Each stands for its first letter, as a capital.
- Zero, One, Two, Three, Four, Five, Six, Seven, Eight, Nine or Niner, and a single ASCII digit. Each stands for its digit.

No other spelling is known. "Golf K Foxtrot", "Golf-Kilo-Foxtrot", "Golf, Kilo, Foxtrot" and "Kilo" alone spell nothing in a relay.

`find_station` is given the call sign as it was logged, since some stations are listed as words. If that finds nothing and the call sign is spelled, it's given what that spells. Each station call sign in the relay has to be exactly the entry's, or spell exactly that, and the report quotes it as it was logged. The station's name still has to be just as it's listed, and the vessel's call sign just as the vessel gave it.

Spelling is no disguise. A station listed as "MABC7" can't relay for a vessel or a sender with that call sign, whichever message spells it. If the original spells a call sign that the relay gives as its own, listed or not, `find_station` is also given those words, in case they're another station's call sign. So "IJ" can relay for "India Juliet" if both are listed. A spelling in the relay stands for its letters only if they're the entry's.

In a call sign in the original, the vessel's or its sender's, whatever Unicode classes as punctuation parts the words just as white space does. So "Mike, Alfa, Bravo, Charlie, Seven" is MABC7 there, and "Alfa-Juliett-X-ray-Nine" is AJX9, since X-ray is still one word. That only serves to refuse a station.

### Where a line points
In a printed report, the words of an `altered` or `differs_from_register` fault are followed by the first difference, as in `(character 2: "\u{0410}" instead of "A")`.
- The relay's character comes first, and then the original's or the register's. Characters are Unicode code points, counted from 1.
- Anything outside printable ASCII is escaped there. A value that has already ended is `nothing`.
- Repeated values are paired in order with the original's, or each with the register's, and the line points into the first pair that differs. It gives that pair's number, as in `(value 2, character 5: …)`, if the relay repeats the field, or if the original does and it's one of the vessel's.
- If only the number of values differs, nothing is added.
- A station call sign that spells the entry's doesn't differ from it. If the first one that does differ is spelled, nothing is added.

### How a transcript is read
A line ends at a line feed, and any other white space is a space. A clause ends at the line's end, or at a comma or full stop that's followed by a space or the line's end. That mark isn't part of it. The phrases in capitals match whole words, in any ASCII case and spacing.

MAYDAY RELAY, plain MAYDAY and ALL STATIONS are skipped as often as they open a clause, and then OVER if it's all that's left. The first row that fits the remaining words gives their field:

| The words | Field |
|-|-|
| end with PERSONS ON BOARD or PERSON ON BOARD | persons on board |
| begin with PERSONS ON BOARD | persons on board |
| begin with THIS IS or RECEIVED FROM | vessel name |
| begin with CALL SIGN | call sign |
| begin with MMSI | identity number |
| begin with POSITION or MY POSITION IS | position |
| begin with I AM or WE ARE | nature of distress |
| begin with I REQUIRE or WE REQUIRE | assistance required |
| directly follow a plain MAYDAY in their clause | vessel name |

A cue that begins the words may end in a colon. The value is the words without their cue, just as written, with no outer spaces.
- **Words that fit no row** continue the line's previous value, along with whatever stands between. But after a vessel's or station's name and a comma, they're another name. And they begin other information if they open the line, or directly follow skipped words or a clause of the first row.
- **A relay's heading.** If a transcript opens with MAYDAY RELAY, its heading lasts until a plain MAYDAY, or a cue other than THIS IS, CALL SIGN and MMSI. There, THIS IS and CALL SIGN give the station's name and call sign. MMSI and just nine ASCII digits is the station's own number, and is skipped.
- **Repeats.** A name, call sign or identity number that's exactly an earlier value of its field is left out. Every other repeat is kept.
