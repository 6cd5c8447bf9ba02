# Notes

## Open questions
1. **Does rule 14 cover a found record that lists very many options?** Judging a record by a range may read its whole list for that field, so adding a range slows a search that finds a record with, say, 100,000 listed numbers by a millisecond or two. Avoiding that would take more memory in every listed field, so I left it.

## Rules that must always hold
1. A match is certain exactly when every possibility satisfies my query, and possible when only some do. No match is missed or listed twice.
2. A possible match lists exactly the fields that I'd have to settle to decide it.
3. Narrowing a record, by evidence or by filling in, never undoes a certain match or revives an excluded one.
4. A narrowing is refused exactly when it would leave a field with no options, and a refusal changes nothing.
5. A narrowing drops just the options that my evidence rules out, and changing one record never changes another.
6. A range gives the same matches, unsettled fields and refusals as listing every number in it would.
7. A record that I read back, with or without ranges, can be added to a new index, and has the same options there.
8. The lowest and highest numbers that I'm given are both options of the field, and no option lies beyond them.
9. The ids that I get back from filling in are exactly those of the records whose options changed, once each.
10. Filling in changes only the condition's field, and only in records where it was open.
11. A range whose low end is above its high end is never accepted, and its refusal changes nothing.
12. A record that I save as JSON loads with the same options, even after a tool has read its numbers as floating point. Records that earlier versions saved still load.
13. A field that may hold anything takes no more memory than one that I don't mention.
14. Adding a short condition, of any kind and in any place, never makes a search that found few records much slower.
15. Ruling values out of a search is about as quick as naming the few that are left.
16. Filling in never brings back a value that a record has ruled out.
17. If filling in would leave any record with no options, the whole call is refused.

## Other rules that a user would notice
- An unknown field may hold any text, not only numbers, and including a value that nobody has named yet. No list or range of acceptable values makes it a certain match, and ruling values out never leaves it empty.
- Fields and vocabularies aren't declared. A field that a record doesn't mention is unknown, even if no record mentions it. So a misspelled field in a query isn't refused, and shows up as an unsettled field of each match. Evidence about a misspelled field is accepted too, and leaves the intended field as it was.
- A possible match lists every queried field that could still go either way. All of them have to turn out well for the match to become certain, though one that turns out badly is enough to exclude it.
- A query with no conditions matches every record for certain. One that accepts no value for some field matches nothing, and isn't refused.
- A backward range is refused as its condition is made, so that comes ahead of any other refusal. Loading one fails with the format's own error, which gives the range's place in the saved record, and `Ranged.of` returns none.
- Every `Range` has its ends in quotes in JSON, however small they are, and even if it came from `bounds` or `ranges()`.
- Once a range has touched a field, all of its numbers read back as ranges, even those that were listed, and even if only one is left. Ranges that leave an unknown field free to hold anything don't count.
- Evidence may name values that the record has already lost, or never had. They stay ruled out.
- Evidence that rules nothing out is accepted.
- Any text can be an id, a field or a value. An empty value is a value like any other, and doesn't mean unknown.
- If several fields would be left empty, the refusal names the one that the conditions mention first.
- If the id is taken (for `add`) or missing (for `narrow`), the refusal says that, even if a field would be left empty too.
- The values in a set that `options` or `get` returns are in no particular order, and nor are a record's fields.
- If filling in would leave several records with no options, the refusal names the one with the lowest id.
- Filling in an empty list of values or ranges is refused if some record has the field open. Otherwise it returns no ids.
- An open field that loses no option to filling in isn't touched, so it reads back in the same form even if the condition was a range.
