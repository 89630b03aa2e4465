# Notes

## Rules that must always hold
1. A relay never passes if the vessel's name, call sign, identity number, position or persons on board differs from the original by even one character, even if it's only spelled out, and the report names the field.
2. Whatever was dropped, added, altered or reordered is reported. Another slip never hides that two fields were swapped outright.
3. A relay never passes unless it gives the relaying station's name and call sign. The name has to be just as the register has it. An entry confirms a call sign only if that's exactly the entry's, or spells exactly the entry's.
4. A relay never passes if the station's name or call sign is the distressed vessel's own, or was left as it was in the original, even if it differs in case, spaces, punctuation or accents, or the call sign is spelled out. Spelling is no disguise, whichever message spells. The owner accepts the limits below on iota subscripts and on values that run on, and that punctuation is the only disguise of a spelling that's seen.
5. A faithful relay from a registered station that's distinct from the vessel and the original's sender passes.
6. Every report has one line for each field, with every value that each message gave for it.
7. A lookup can't change a record or a message.
8. A printed report starts with PASS only if no field has a fault, and no value can forge a line of it.
9. A printed line quotes every value of a field that was dropped, added or altered. A printed report that passes quotes every value of both messages.
10. When a line points to a character, the two values agree before it and differ at it, and the two sides never print alike.
11. Each value that's read from a transcript is exactly its text at the place given, and values come in order without overlapping.
12. No word of a transcript is lost. Outside the values there are only spaces, marks that end clauses, cues, skipped words and repeats that are left out.
13. A station's call sign gets `vessels_own` exactly when it's the vessel's, and `unchanged` exactly when it's that of the original's sender. Each call sign in the original is judged by itself, whether or not the relaying station is listed.
14. The station list is only asked about a call sign in the original if that spells the relaying station's, as the relay gives it or as it's listed, or spells one that sounds the same.

## Other rules
- A field that neither message has is reported as "not given", and doesn't fail the relay, even if the original is empty.
- A change to any of the vessel's eight fields fails the relay, even a paraphrase, and so does a change of order.
- An original that disagrees with the vessel register, or isn't in it, doesn't fail the relay. That register only serves to tell the vessel's own name and call sign from the station's.
- The vessel is looked up only by its identity number.
- A field may be given more than once. The relay then has to give the same values, as many times, in the same order.
- When two fields change places, both are reported. A field that's dropped or added doesn't make the others count as reordered.
- Among repeats that don't pair off, only an outright swap is a move. If "name, position, name" is relayed as "name, name, position, position", the position is altered, and nothing is reordered.
- The station's details may stand anywhere in the relay, and may be repeated if each copy is right. The first call sign that isn't blank is the one that's looked up.
- A blank station name or call sign counts as missing. Any other blank value is compared like the rest, but no blank makes a station count as the vessel or as the original's sender.
- A line shows what the original has for a station's detail even if that's blank.
- A name that's all punctuation or accents isn't blank, and sounds the same as any other such name. A station "..." can't relay for a vessel "?".
- So that Turkish capitals don't count either, i, ı, I and İ all sound the same. A station "Kir" can't relay for a vessel "Kır".
- The Greek iota subscript (U+0345) is an accent, but in capitals it's the letter Ι. So a name sounds the same with all its subscripts dropped, or with all of them written as letters, though not with some of each. Neither "ΘΡΑΚΗ" nor "ΘΡΑΙΚΗ" can relay for "Θρᾴκη", but they can for each other.

### Spelled call signs
- The white space in a spelling is what Unicode calls white space, as in a transcript. A zero-width space isn't.
- X-ray is only one word with a single ASCII hyphen, or with none. "X ray" and "X.ray" spell nothing, even in the original.
- The station is looked up by its call sign as logged. Only if that finds nothing, and the call sign is spelled, is what it spells looked up.
- A line points to the first station call sign that doesn't match the entry, unless that one is spelled. Names are never read as spelled.
- Nor is a call sign in either register. An entry "India Juliet" confirms neither "IJ" nor "India Juliett", and that station can relay for a vessel "IJ".
- A spelled call sign in the original stands for what it spells, unless looking up those words finds an entry with exactly that call sign. That holds for the vessel's too. The words are looked up with their punctuation, so "India, Juliet" is IJ even if "India Juliet" is listed.
- A call sign that the relay never gives isn't the station's, even if it's the entry's. If the former call sign "GKX" finds the entry "GKF", an original that gives or spells GKF earns the station no fault.
- A spelling in the relay only counts as the vessel's or the last sender's call sign if it spells the entry's, or sounds like theirs as it's logged. Any other fails just for not matching an entry.
- If a spelling in the relay spells the entry's call sign, the original's spellings are compared with that, and not with the words. So "Two One", listed as "21", can relay for a vessel that spells TWOONE.

### Transcripts
- Words with no cue that open a line are other information, even if the line before ends with a name and a comma.
- A value that runs on is taken whole. In "Mayday Tern. Taking water, call sign MABC7, MABC7" the name and the call sign both do, so a station "Tern", "MABC7" can relay that call and pass.
- Only spaces and the marks that end clauses part words. So "MAYDAY!" and "MAYDAY:" aren't MAYDAY, "Position:50" has no cue, and in "Position : 50" the colon is part of the value.
- A clause with no words is ignored along with its mark. So "This is Tern, . Puffin" gives two names, and "This is Tern. , Puffin" gives one.
- Skipped words come between a name and what follows, so in "This is Tern, all stations, Puffin" the last word is other information. So is a word just after the station's own number.
- The station's own number is also skipped if skipped words open its clause, or if MMSI has a colon. Any other MMSI in the heading is the vessel's identity number, and the heading goes on.
- A value is only taken for a repeat once it's whole, so "This is Tern, Tern. Two" gives "Tern" and "Tern. Two".
