# Reviews

## 2027-01-07, at 38cddf2
**No bug found.**

### What I tried
I used the package from a separate project, which isn't committed.

- A million random calls against a model of my own, on indexes of up to 400 records: adding, narrowing, filling in, removing, searching, `options`, `bounds`, and reloading from JSON. They used every kind of condition, both ends of Int, backward ranges, empty ids, fields and values, a NUL, and near-numbers such as "-0" and "007". Every answer agreed.
- 144 pairs of lists, exclusions and ranges, with 10,000 values on one side and 2 on the other. No search, narrowing or filling in took quadratic time.
- A million records filled in, filled in again, searched and removed, and one range cut into a million pieces, saved and settled. No step took more than 2 s.
- Saving as JSON and as bytes. Records come back the same, and one that's cut short is refused.
- README.md's examples, the demo and the benchmarks, whose times were near those given.

### For the owner to decide
I saw each of these. The first five are deliberate, but could hurt a user.

1. **A misspelled field is accepted, and filling in puts it in every record.** `fill_in(exactly("regoin", "Attica"))` returns all the ids and leaves each region as it was. To undo that, or a wrong value, you have to remove each record and add it again.
2. **BC years in the wrong order give no warning.** With a pot dated -600 to -450, a search for `between("date", -300, -700)` finds nothing, and one for `outside("date", -300, -700)` calls the pot certain, and undated records too.
3. **A number that isn't written plainly is silently text.** A coin dated "0150" or "150 " isn't found by 100 to 200, and is certain for outside 100 to 200. So is one whose date is "", as a blank cell of a spreadsheet would give.
4. **Filling in departs from the ticket's wording,** as NOTES.md's two open questions say. A jug that's none of Crete gets just Attica from "Attica or Crete". With "exactly Crete" it blocks the call for all the records. A refusal names only one such record, so finding them all takes a call for each.
5. **Filling in skips a field that's stored as its whole vocabulary,** which is how README.md advises storing "we don't know". A lamp from "Attica, Corinth or Crete" stays so. The ticket asks for this, but a catalog that takes that advice can't be filled in.
6. **Filling in isn't always twice as fast as narrowing.** With a million shuffled ids that are URLs of about 75 bytes, it took 1.0 to 1.3 times as long (0.65 s against 0.50 s for one value). I count that as within the ticket's "give or take".
7. **A range that most records meet slows a search with few matches.** After a million records were filled in with -700 to -300, finding 1,000 by region took 1.5 ms, and 33 ms with the date -800 to 0 added.

## 2027-01-07, at 7b94737
**One bug, of speed. I found no wrong answer, lost data or panic.**

### Bug: adding a broad range to a narrow search makes it 100 times slower
This is point 7 above, followed through a real job: checking a list of finds against a catalog.

**Input.** For each n in `0..1_000_000`, with `low = -700 + n % 300`, add "find {n}" with `exactly("inventory", "INV-{n}")`, `between("date", low, low + 50)` and `exactly("century", "{low / 100}")`. Then, for each n in `0..10_000`, search for `[exactly("inventory", "INV-{n}"), between("date", -700, -300)]`.

**The right answer** is one certain match for each search, in seconds altogether. The inventory number alone leaves one record, and README.md gives 1.6 ms for a search by range with 1,000 matches in a catalog of this size.

**What it did.** The matches were right, but took three and a half minutes:

| 10,000 searches, with the same matches | Time |
|-|-|
| By inventory number alone | 2.0 s |
| With `one_of("century", ["-7", "-6", "-5", "-4"])` as well | 5.3 s |
| With `between("date", -700, -300)` in its place | 214 s |

### What else I tried
I used the package from a separate project, which isn't committed.

- Five million random changes against a model of my own, on indexes of up to 50,000 records that grew and shrank by turns. Ranges lay around 0 and at both ends of Int, and were up to 2^62 wide. Every refusal, filling in and search agreed.
- Searches from several cores at once, of an index and of a copy made before it changed. Narrowing and filling in with options read from that same index.
- A caller built for JavaScript and for WebAssembly, with numbers beyond 2^53. Both gave the native answers.
- 19 damaged JSON records, with missing, repeated, null or oversized parts. All were refused but one with half a surrogate pair, which loads as U+FFFD.
- The wording of refusals, with newlines, quotes and terminal escapes in ids and fields. They're escaped.
- Memory. README.md's figures for 20,000 dated records and for a vocabulary hold. Passing three million records through an index of 1,000 takes only 2 MB.

### For the owner to decide
I saw each of these too, and don't count them as bugs.

1. **`bounds` of a list takes time in line with its length, on every call.** Ruling out 100,000 listed numbers one at a time, and asking for `bounds` after each, took 158 s. With the same numbers as a range it took 0.04 s. I doubt that a real record lists so many, and 2,000 take 0.07 s.
2. **A search by `none_of` is slow however few records match.** Finding the one record in a million whose site isn't Olynthus took 83 ms, against 0.2 ms by naming its site. README.md gives no figure for it.
3. **Two kinds of record take more memory than README.md suggests.** 20,000 records with 100 fields given as `unknown`, as a spreadsheet's blank cells might be, take 390 MB, against 3 MB if those aren't mentioned. And a listed option that no other record shares takes about 250 bytes, not 65.
4. **A saved open-ended range doesn't survive JavaScript's JSON.** `at_most("date", -701)` is saved with a low end of -9223372036854775808. `JSON.parse` and `JSON.stringify` turn that into -9223372036854776000, which is then refused as out of range.
5. **Accents can give a confident answer that looks wrong.** A vase from "Orléans", with é as one character, isn't found by "Orléans" with e and a combining accent, and is certain for `none_of` it. README.md does say "byte for byte".
6. **Swapped BC years can also lose part of a record,** besides misleading a search as in point 2 above. A statue that's added with `in_ranges` of -400 to -450 and 100 to 200 is accepted without its Greek period, and is certain for `at_least("date", 0)`. NOTES.md gives that rule.
