# Notes

## Open questions
- **What are a group's "shared categories"?** We take them to be the categories that its members have between them, as in "office Bath or York". Writing "any office" for a mixed group would let a record fit two descriptions.
- **What is "variety"?** We take it to be the number of different answers in a group. Nine people who say yes and one who says no have a variety of 2, so a published group can still show how nearly everybody in it answered. The alternative is a limit on the commonest answer's share.
- **Must a group be split whenever it can be?** Finding a division of categories with enough variety on both sides is NP-hard, so that search has a limit, which the caller can raise. A group that reaches it is still valid, and its reason is `:gave_up`. With 100,000 records, 5,000 categories and a variety of 20 out of 30 answers, that was 172 of 2,654 groups. A hundred times the limit gave 5% more groups, and took 31 seconds in place of 1.
- **How near the middle must a division of categories be, with variety?** We take the first acceptable one that the search finds. Take offices of 30, 30, 30, 29 and 1, in that order by name, where the second and fourth say no and the rest say yes. With a variety of 2 they're divided into 89 and 31, though 60 and 60 would do. The alternative is to search on for a more even one, which is slower.
- **Must `fits` name the key that's at fault in a release too?** Stet only prints a panic's values in a test or a development build, so any other build says what's wrong without the name. The alternative is to log the name first. But then no program that calls `fits` would build until it granted this package `may use Log`, and the package needs no grants today.

## Rules that must always hold
1. Nobody is shown in a group that's too small, or whose answers are too alike.
2. If the records as a whole fall short of the minimums, I get a refusal and no groups. Otherwise I get groups.
3. Every record is in exactly one group.
4. Every record fits its group's description, and no record fits two descriptions. That goes for the printed text too.
5. Records that are equal on all the keys are never separated.
6. If I'm told that a group can't be split on a key, then it can't, and for the reason that I'm given.
7. Unless I lower `search_limit`, the search never gives up on 14 categories or fewer.
8. If my keys have different names, the order in which I list them never changes what `fits` says.
9. If my keys' names or kinds aren't those of the description, I never get a yes or a no.

## Other rules
- A minimum is at least 1, so an empty list of records is always refused. If both minimums are missed, the refusal is for size.
- With no keys there's one group, which is described as "all records".
- Of two keys that are as wide, the one listed first is cut. Of two ordered cuts that are as near the median, the lower is taken.
- A division of categories is near the middle, but isn't always the most even one.
- `search_limit` applies afresh to each search for a division, and each category's first move is free. If a search gives up, the other keys are still tried.
- Groups come in the order of the cuts: the lower side first, or the side with the largest category.
- The order of the records affects only the positions in `members`.
- Categories and answers are compared exactly, so "York" and "york" differ. An empty text is a value like any other.
- A category is printed in quotes, with JSON's escapes, if it's empty, has a blank at either end, or contains the word "or", a comma, a double quote, or a control character, which includes any that breaks or reverses a line. Keys' names are printed as they are.
- Ranges are as narrow as the members allow, so a new record may fit no description.
- `fits` calls no key's function until every term is paired. It then calls them in the order of the terms, and stops at the first that the record fails.
