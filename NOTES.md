# Notes

## Open questions
- **What does "A message that passes leaves no field unreported" ask for?** It's taken to mean that a relay can't pass while it leaves out something that the original said, and that the report has a line for every field. It isn't taken to mean that the original must be complete. A yacht may have no identity number, and a relay that invents one fails, so a field that neither message has is reported as "not given" and doesn't fail the check. Even an empty original can be relayed correctly.
- **Does a change outside the five verbatim fields fail the check?** The spec only says that it's reported. Here it fails, as does a change of order, since "sinking" relayed as "drifting" shouldn't pass. So a paraphrase fails too. The report names each field, for a caller who wants to be more lenient.
- **Should an original that disagrees with the vessel register fail?** Here it doesn't, nor does one from an unregistered vessel: the relay has to repeat what was said. The vessel register only serves to tell the vessel's own name and call sign from the station's.
- **How alike may a station and the vessel sound?** Here inner spaces, punctuation and accents still tell them apart. So a station "MABC7" can relay for a vessel logged as "MABC 7", and "ΝΙΚΟΣ" for "Νίκος", unless the vessel's identity number finds its register entry. Ignoring those too would catch more slips, but refuse more real stations, as ignoring the dot of an i already does.
- **Should the vessel also be looked up by its call sign?** Here it isn't. If it gave only its call sign, another ship with its name can relay the call and pass.
- **Should a printed line point to where two values differ?** Here it only quotes both. They can look the same, as with an accent's encoding or a Cyrillic "е", though the check fails and names the field. Spelling out all but ASCII would show it, but make such names hard to read.
- **What counts as a move among repeats that don't pair off?** If "name, position, name" is relayed as "name, name, position, position", the position is reported as altered, and no move is, since the two weren't swapped outright. The alternative is to search for the best pairing. The check fails either way.

## Rules that must always hold
1. A relay never passes if the vessel's name, call sign, identity number, position or persons on board differs from the original by even one character, and the report names the field.
2. Whatever was dropped, added, altered or reordered is reported. Another slip never hides that two fields were swapped outright.
3. A relay never passes unless it gives the relaying station's name and call sign, just as the register has them.
4. A relay never passes if the station's name or call sign is the distressed vessel's own, or was left as it was in the original.
5. A faithful relay from a registered station that's distinct from the vessel and the original's sender passes.
6. Every report has one line for each field, with every value that each message gave for it.
7. A lookup can't change a record or a message.
8. A printed report starts with PASS only if no field has a fault, and no value can forge a line of it.
9. A printed line quotes every value of a field that was dropped, added or altered.

## Other rules
- A field may be given more than once. The relay then has to give the same values, as many times, in the same order.
- When two fields change places, both are reported. A field that's dropped or added doesn't make the others count as reordered.
- The station's details may stand anywhere in the relay, and may be repeated if each copy is right. The first call sign that isn't blank is the one that's looked up.
- A blank station name or call sign counts as missing. Any other blank value is compared like the rest, but no blank makes a station count as the vessel or as the original's sender.
- "Sea Otter" and "SEA OTTER " sound the same on the air, so case, surrounding spaces, zero-width characters and the encoding of accents don't make a station differ from the vessel or from the original's sender. They do count against the station's register entry.
- So that Turkish capitals don't count either, i, ı, I and İ all sound the same. A station "Kir" can't relay for a vessel "Kır".
