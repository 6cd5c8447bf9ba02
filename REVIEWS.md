# Reviews

## 2027-01-07, at 38cddf2
**No bug found.**

### What I tried
I used the package from a separate project, which isn't committed.

- A million random calls against a model of my own, on indexes of up to 400 records: adding, narrowing, filling in, removing, searching, `options`, `bounds`, and reloading from JSON. They used every kind of condition, both ends of Int, backward ranges, empty ids, fields and values, a NUL, and near-numbers such as "-0" and "007". Every answer agreed.
- 144 pairs of lists, exclusions and ranges, with 10,000 values on one side and 2 on the other. No search, narrowing or filling in took quadratic time.
- A million records filled in, filled in again, searched and removed, and one range cut into a million pieces, saved and settled. No step took more than 2 s.
- Saving as JSON and as bytes. Records come back the same, and one that's cut short is refused.
- README.md's examples, the demo and the benchmarks, whose times were near those given.

### For the owner to decide
I saw each of these. The first five are deliberate, but could hurt a user.

1. **A misspelled field is accepted, and filling in puts it in every record.** `fill_in(exactly("regoin", "Attica"))` returns all the ids and leaves each region as it was. To undo that, or a wrong value, you have to remove each record and add it again.
2. **BC years in the wrong order give no warning.** With a pot dated -600 to -450, a search for `between("date", -300, -700)` finds nothing, and one for `outside("date", -300, -700)` calls the pot certain, and undated records too.
3. **A number that isn't written plainly is silently text.** A coin dated "0150" or "150 " isn't found by 100 to 200, and is certain for outside 100 to 200. So is one whose date is "", as a blank cell of a spreadsheet would give.
4. **Filling in departs from the ticket's wording,** as NOTES.md's two open questions say. A jug that's none of Crete gets just Attica from "Attica or Crete". With "exactly Crete" it blocks the call for all the records. A refusal names only one such record, so finding them all takes a call for each.
5. **Filling in skips a field that's stored as its whole vocabulary,** which is how README.md advises storing "we don't know". A lamp from "Attica, Corinth or Crete" stays so. The ticket asks for this, but a catalog that takes that advice can't be filled in.
6. **Filling in isn't always twice as fast as narrowing.** With a million shuffled ids that are URLs of about 75 bytes, it took 1.0 to 1.3 times as long (0.65 s against 0.50 s for one value). I count that as within the ticket's "give or take".
7. **A range that most records meet slows a search with few matches.** After a million records were filled in with -700 to -300, finding 1,000 by region took 1.5 ms, and 33 ms with the date -800 to 0 added.
