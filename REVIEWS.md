# Reviews

## 2027-01-07, at 01dcede
One minor bug was found. It adds a false fault to a relay that fails anyway.

### What was tried
- 100,000 drawn transcripts, against a reader written afresh from the rules. All agreed, in values, places and refusals.
- 100,000 drawn mixes of plain, spelled and nearly spelled call signs, for the vessel, the last sender and the relay, against a fresh model. Every verdict agreed. The faults differed only as in the bug below.
- A relay of a relay, one relay inside another, a call logged twice, two calls in one log, each station lookup failing, and values with line feeds, escapes and look-alike letters.
- Long input: 300,000 names, identity numbers, spellings or clauses, and longer runs of accents, spaces and blank lines. None took over 2 s.
- README.md's two examples, from a project that adds the package. They print what it shows.

Below, the station list has "Rescue Helicopter" as "India Juliet", "Petrel" as "IJ" and "Sea Otter" as "MABC7". The vessel register is empty, and the relay repeats the vessel's fields, unless a case says otherwise.

### Bug: a station is told that it left its call sign unchanged, when it didn't
- **Input.** The original has the station name "Rescue Helicopter", the station call sign "India Juliet", and the vessel's call sign "india juliet". The relay's station is "Petrel", "IJ".
- **Right answer.** The station call sign has just the fault `vessels_own`, as it does if the vessel's call sign is logged as "IJ". The last sender is the helicopter, and README.md says that "IJ" can relay for "India Juliet" if both are listed. NOTES.md says so too.
- **What it did.** It gave `vessels_own` and `unchanged`, and printed `"IJ" is the distressed vessel's own; "IJ" was left unchanged from the original`.
- **The other way round,** with the sender "INDIA JULIET" and the vessel "India Juliet", it should give just `unchanged`. It also says that "IJ" is the distressed vessel's own.

### For the owner to decide
These follow README.md and NOTES.md, but could hurt a user. Each was seen.
1. **An altered identity number can pass, if it's in a relay's heading.** The original `Mayday relay, this is Kittiwake, call sign MDEF2` has the second line `MMSI 235001234, position 50 06 N`. A listed station relays that as `MMSI 235009999, position 50 06 N`, after its own details, and gets PASS with the identity number "not given". Should the reader tell its caller about a number that it skips?
2. **A vessel can pass as its own relay if its spelling has commas or hyphens.** The original's only identity is the call sign "Mike, Alfa, Bravo, Charlie, Seven", or the same with hyphens. "Sea Otter", "MABC7" passes, though "Sea Otter", "Mike Alfa Bravo Charlie Seven" gets `vessels_own`. The ticket says that such words spell nothing, but rule 4 says that neither punctuation nor spelling is a disguise, and doesn't list this limit. Should they count in refusing a station?
3. **Case and spelling decide who "India Juliet" is.** If the original's only identity is the call sign "India Juliet", Petrel can relay its own call. If it's "India Juliett", the helicopter can. And if the original's sender is "Rescue Helicopter", "INDIA JULIET", a good relay from "Petrel", "IJ" fails as `unchanged`, despite rule 5. This bears on both open questions in NOTES.md.
4. **A vessel can pass as its own relay in other ordinary ways,** if nothing else in the call identifies it. "Sea Otter", "MABC7" passes for the name "Yacht Sea Otter", and for the identity number "235 001 234" when the register has it as "235001234". "O'Brien" passes for "OʼBrien" (U+02BC), and for the same name with a backtick.
5. **A call with no values passes.** The transcript `Mayday`, relayed with only a station's details, gets PASS. So does a call whose name and call sign aren't those that the register has for its identity number. Both are settled rules, but the report's first line gives no hint of either.
6. **Leaving out repeats can hide a change of vessel.** The original is `Mayday Tern, position 50 N`, `Mayday Gull, position 51 N` and `Mayday Tern, 4 persons on board`, on three lines. A relay whose last line is `Mayday Gull, 4 persons on board` passes. README.md says to split such a log first, but nothing warns a caller who doesn't.

## 2027-01-07, second review, at b3b8721
Two more minor bugs were found. In both, the relay rightly fails, but its station call sign gets the wrong faults. The code hasn't changed since the review above, so that one's bug still stands.

### What was tried
- 100,000 drawn relays with dropped, added, moved, repeated and altered fields, and with quotes, backslashes and control characters in their values. Each printed report was just as a fresh model printed it.
- 200,000 drawn pairs of names in several scripts, with mixed changes of case, accents, punctuation and encoding, against Python's Unicode tables. All agreed on which names are the same.
- 100,000 drawn calls, each quoted whole after a good heading. All 74,977 that weren't refused passed.
- 10,000 of those reports and calls through a caller that was built for JavaScript, and for Python on eight threads. The answers were the same. `stet release` of the package passes too.
- Lookups that read a file, SQL or HTTP, or that fail in two different ways. Lookups that try to change something through a task, an `atomic` block or a wrapper don't compile, and nor does forging or editing a report.
- Long runs of marks that have to be put in order, 400,000 entries in reverse, and one line of 3.2 million clauses. Time grew roughly with size. The longest, two transcripts of 35 MB, took 13 s and 1 GB.
- A relay as the original, spelled call signs with stations that aren't listed, and a station that's listed twice.

Below, the station list has "Falmouth Coastguard" as "GKF", and the vessel register is empty, unless a case says otherwise.

### Bug 1: a station isn't told that it used the vessel's call sign, if the vessel spelled it
- **Input.** The original is `Mayday Sea Otter, call sign Mike Alfa Bravo Charlie Seven`. The relay is `Mayday relay, this is Falmouth Coastguard, call sign MABC7.` and then the original's words. The yacht isn't in the station list.
- **Right answer.** The station call sign has `no_register_entry` and `vessels_own`, as it does if the vessel's call sign is logged as "MABC7". NOTES.md says that a spelled call sign in the original stands for what it spells, unless those words are listed. README.md says that a detail gets the faults that apply.
- **What it did.** It gave just `no_register_entry`, and printed `no register entry confirms "MABC7"`.
- **`unchanged` is lost in the same way,** if those words are the call sign of the original's sender. That also happens when the station is found. A relay that gives "GKF" and then "MABC7" gets just `differs_from_register`, but gets `unchanged` too if the sender is logged as "MABC7".

### Bug 2: a call sign that's nowhere in the original is said to be left unchanged
- **Input.** The station list also finds Falmouth's entry, "GKF", under its former call sign "GKX". README.md allows lookups that match loosely. The original has just the station call sign "Golf Kilo Foxtrot", and the relay has just "Falmouth Coastguard", "GKX".
- **Right answer.** The station call sign has just `differs_from_register`, as it does if the original is logged as "GKF". The relay did change it.
- **What it did.** It also gave `unchanged`, and printed `"GKX" was left unchanged from the original`. If the words are the vessel's call sign, it prints `"GKX" is the distressed vessel's own`.

### For the owner to decide
None of these breaks a rule, but each could hurt a user. Each was seen, and the numbers follow those above.

7. **A relay of a relay can lose the vessel's name and pass.** The original is `Mayday relay, this is Kittiwake, call sign MDEF2. Yacht Sea Otter is sinking. Position 50 06 N`. Its second sentence runs on into Kittiwake's call sign, which needn't be relayed. So a good heading and just `Position 50 06 N` gets PASS, while a relay that keeps the sentence, on a new line, fails for adding it. With `Mayday relay, this is Kittiwake, Sea Otter sinking, 50 06 N 005 32 W, 4 aboard`, a relay that's only a heading passes. README.md says that words run on, but not that they then go unchecked, and the printed report doesn't show them. Should it show the original's sender?
8. **A register in a database or behind a web service can't be looked up.** A lookup doesn't compile if it calls `db.one`, `db.all` or `db.snapshot` with a `select`, or sends an HTTP GET. Putting the GET behind a port that's marked `readonly` doesn't help. Stet doesn't count those as only reading. A file or a Map works. So such a caller has to fetch the records first, and the package has no public function that says which call sign some words spell. README.md doesn't mention this limit.
9. **A vessel can pass as its own relay if its identity is read as another field.** With "Sea Otter" listed as "MABC7", that station can relay `Mayday, this is MABC7, position 50 06 N`, since names are only compared with names. It can also relay `Mayday, this is Sea Otter with 4 persons on board`, which has no name, and the persons on board "this is Sea Otter with 4".
10. **Listing a station under its spelling too turns off rule 4 for that call sign.** That was the way to have a spelling accepted before the last ticket. If the list has "Sea Otter" as both "MABC7" and "Mike Alfa Bravo Charlie Seven", it passes as "MABC7" for an original whose only identity is those words. The two entries have the same name, but count as two stations.
