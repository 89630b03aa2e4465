# Notes

## Rules that must always hold
1. A relay never passes if the vessel's name, call sign, identity number, position or persons on board differs from the original by even one character, and the report names the field.
2. Whatever was dropped, added, altered or reordered is reported. Another slip never hides that two fields were swapped outright.
3. A relay never passes unless it gives the relaying station's name and call sign. The name has to be just as the register has it. An entry confirms a call sign only if that's exactly the entry's, or spells exactly the entry's.
4. A relay never passes if the station's name or call sign is the distressed vessel's own, or is that of the original's sender, even if it differs in case, spaces, punctuation or accents, or either message spells the call sign. The call sign gets `vessels_own` exactly when it's the vessel's, and `unchanged` exactly when it's the sender's. Each call sign in the original is judged by itself, whether or not the relaying station is listed. README.md's limits give the known exceptions. The owner accepts those on values that run on and on disguised spellings, and the one below on iota subscripts.
5. A faithful relay from a registered station that's distinct from the vessel and the original's sender passes.
6. Every report has one line for each field, with every value that each message gave for it. A printed line quotes every value of a field that was dropped, added or altered, and a printed report that passes quotes every value of both messages.
7. A lookup can't change a record or a message.
8. A printed report starts with PASS only if no field has a fault, and no value can forge a line of it.
9. When a line points to a character, the two values agree before it and differ at it, and the two sides never print alike.
10. Each value that's read from a transcript is exactly its text at the place given, and values come in order without overlapping.
11. No word of a transcript is lost. Outside the values there are only spaces, marks that end clauses, cues, skipped words and repeats that are left out.
12. The station list is only asked about a call sign in the original if that spells the relaying station's, as the relay gives it or as it's listed, or spells one that sounds the same.

## Other rules
### Fields
- If the original gives one of the vessel's fields more than once, the relay has to give the same values, as many times, in the same order.
- The station's details may stand anywhere in the relay, and may be repeated if each copy is right.
- A detail is only missing if the relay gives nothing but blanks for it. Any other blank value is compared and shown like the rest.

### Names that sound the same
- A name that's all punctuation or accents isn't blank, and sounds the same as any other such name. A station "..." can't relay for a vessel "?".
- So that Turkish capitals don't count, i, ı, I and İ all sound the same. A station "Kir" can't relay for a vessel "Kır".
- The Greek iota subscript (U+0345) is an accent, but in capitals it's the letter Ι. So a name sounds the same with all its subscripts dropped, or with all of them written as letters, though not with some of each. Neither "ΘΡΑΚΗ" nor "ΘΡΑΙΚΗ" can relay for "Θρᾴκη", but they can for each other.

### Spelled call signs
- The white space in a spelling is what Unicode calls white space, which a zero-width space isn't.
- X-ray is only one word with a single ASCII hyphen, or with none. "X ray" and "X.ray" spell nothing, even in the original.
- A call sign that the relay gives is the vessel's, or the last sender's, if it sounds like theirs as both are written, or if what it stands for sounds like theirs or like what theirs stands for. A call sign stands for itself, apart from these spellings:
  - In the relay, a spelling of the entry's call sign stands for just that. So "Two One", listed as "21", can relay for a vessel that spells TWOONE. The entry's call sign counts in no other way, so if the former call sign "GKX" finds the entry "GKF", an original that gives or spells GKF earns no fault.
  - In the original, a spelling stands for what it spells, unless looking up those very words finds an entry with exactly that call sign. So "India, Juliet" is IJ even if "India Juliet" is listed.
- A name is never read as a spelling, and nor is an entry's call sign. An entry "India Juliet" confirms neither "IJ" nor "India Juliett", and that station can relay for a vessel "IJ".

### Transcripts
- Only spaces and the marks that end clauses part words. So "Position:50" has no cue, and in "Position : 50" the colon is part of the value.
- A clause with no words is ignored along with its mark. So "This is Tern, . Puffin" gives two names, and "This is Tern. , Puffin" gives one.
- A new line or skipped words, such as the station's own number, outrank a name and a comma. So in "This is Tern, all stations, Puffin" the last word is other information.
- The station's own number is also skipped if skipped words open its clause, or if MMSI has a colon. Any other MMSI in the heading is the vessel's identity number, and the heading goes on.
- A value is only taken for a repeat once it's whole, so "This is Tern, Tern. Two" gives "Tern" and "Tern. Two".
