# Notes

## Rules that must always hold
1. A match is certain exactly when every possibility satisfies my query, and possible when only some do. No match is missed or listed twice.
2. A possible match lists exactly the fields that I'd have to settle to decide it, which are the queried fields that could still go either way.
3. Narrowing a record, by evidence or by filling in, never undoes a certain match or revives an excluded one.
4. A narrowing, by evidence or by filling in, is refused exactly when it would leave a field of any record with no options. The whole call is then refused, and changes nothing.
5. A narrowing, by evidence or by filling in, drops just the options that I rule out, and never brings back a value that the record has ruled out. Changing one record never changes another.
6. A range gives the same matches, unsettled fields and refusals as listing every number in it would.
7. A record that I read back, with or without ranges, can be added to a new index, and has the same options there.
8. The lowest and highest numbers that I'm given are both options of the field, and no option lies beyond them.
9. The ids that I get back from filling in are exactly those of the records whose options changed, once each.
10. Filling in changes only the condition's field, and only in records where it was open.
11. A range whose low end is above its high end is never accepted, and its refusal changes nothing.
12. A record that I save as JSON loads with the same options, even after a tool has read its numbers as floating point. Records that earlier versions saved still load.
13. An unknown field takes no more memory than one that I don't mention, however I word it.
14. Adding a short condition, of any kind and in any place, never makes a search that found few records much slower. This doesn't cover the time to read a found record's own long list of options.
15. Ruling values out of a search is about as quick as naming the few that are left.

## Other rules that a user would notice
- An unknown field may hold any text, not only numbers. No list or range of acceptable values makes it a certain match, and ruling values out never leaves it empty.
- A query with no conditions matches every record for certain. One that accepts no value for some field matches nothing, and isn't refused.
- A backward range is refused ahead of any other refusal. Loading one fails with the format's own error, which gives the range's place in the saved record.
- If the id is taken (for `add`) or missing (for `narrow`), the refusal says that, even if a field would be left empty too.
- Once a range has touched a field, even its listed numbers read back as ranges, and even if only one is left. Ranges that leave a field unknown don't count.
- The values in a set that `options` or `get` returns are in no particular order, and nor are a record's fields.
- Filling in an empty list of values or ranges returns no ids if no record has the field open.
- An open field that loses no option to filling in isn't touched, so it reads back in the same form even if the condition was a range.
