# Reviews

## 2027-01-07, at 01dcede
One minor bug was found. It adds a false fault to a relay that fails anyway.

### What was tried
- 100,000 drawn transcripts, against a reader written afresh from the rules. All agreed, in values, places and refusals.
- 100,000 drawn mixes of plain, spelled and nearly spelled call signs, for the vessel, the last sender and the relay, against a fresh model. Every verdict agreed. The faults differed only as in the bug below.
- A relay of a relay, one relay inside another, a call logged twice, two calls in one log, each station lookup failing, and values with line feeds, escapes and look-alike letters.
- Long input: 300,000 names, identity numbers, spellings or clauses, and longer runs of accents, spaces and blank lines. None took over 2 s.
- README.md's two examples, from a project that adds the package. They print what it shows.

Below, the station list has "Rescue Helicopter" as "India Juliet", "Petrel" as "IJ" and "Sea Otter" as "MABC7". The vessel register is empty, and the relay repeats the vessel's fields, unless a case says otherwise.

### Bug: a station is told that it left its call sign unchanged, when it didn't
- **Input.** The original has the station name "Rescue Helicopter", the station call sign "India Juliet", and the vessel's call sign "india juliet". The relay's station is "Petrel", "IJ".
- **Right answer.** The station call sign has just the fault `vessels_own`, as it does if the vessel's call sign is logged as "IJ". The last sender is the helicopter, and README.md says that "IJ" can relay for "India Juliet" if both are listed. NOTES.md says so too.
- **What it did.** It gave `vessels_own` and `unchanged`, and printed `"IJ" is the distressed vessel's own; "IJ" was left unchanged from the original`.
- **The other way round,** with the sender "INDIA JULIET" and the vessel "India Juliet", it should give just `unchanged`. It also says that "IJ" is the distressed vessel's own.

### For the owner to decide
These follow README.md and NOTES.md, but could hurt a user. Each was seen.
1. **An altered identity number can pass, if it's in a relay's heading.** The original `Mayday relay, this is Kittiwake, call sign MDEF2` has the second line `MMSI 235001234, position 50 06 N`. A listed station relays that as `MMSI 235009999, position 50 06 N`, after its own details, and gets PASS with the identity number "not given". Should the reader tell its caller about a number that it skips?
2. **A vessel can pass as its own relay if its spelling has commas or hyphens.** The original's only identity is the call sign "Mike, Alfa, Bravo, Charlie, Seven", or the same with hyphens. "Sea Otter", "MABC7" passes, though "Sea Otter", "Mike Alfa Bravo Charlie Seven" gets `vessels_own`. The ticket says that such words spell nothing, but rule 4 says that neither punctuation nor spelling is a disguise, and doesn't list this limit. Should they count in refusing a station?
3. **Case and spelling decide who "India Juliet" is.** If the original's only identity is the call sign "India Juliet", Petrel can relay its own call. If it's "India Juliett", the helicopter can. And if the original's sender is "Rescue Helicopter", "INDIA JULIET", a good relay from "Petrel", "IJ" fails as `unchanged`, despite rule 5. This bears on both open questions in NOTES.md.
4. **A vessel can pass as its own relay in other ordinary ways,** if nothing else in the call identifies it. "Sea Otter", "MABC7" passes for the name "Yacht Sea Otter", and for the identity number "235 001 234" when the register has it as "235001234". "O'Brien" passes for "OʼBrien" (U+02BC), and for the same name with a backtick.
5. **A call with no values passes.** The transcript `Mayday`, relayed with only a station's details, gets PASS. So does a call whose name and call sign aren't those that the register has for its identity number. Both are settled rules, but the report's first line gives no hint of either.
6. **Leaving out repeats can hide a change of vessel.** The original is `Mayday Tern, position 50 N`, `Mayday Gull, position 51 N` and `Mayday Tern, 4 persons on board`, on three lines. A relay whose last line is `Mayday Gull, 4 persons on board` passes. README.md says to split such a log first, but nothing warns a caller who doesn't.
