# Notes

## Open questions
- **Must `fits` name the key that's at fault in a release too?** Stet only prints a panic's values in a test or a development build, so any other build says what's wrong without the name. The alternative is to log the name first. But then no program that calls `fits` would build until it granted this package `may use Log`, and the package needs no grants today.

## Rules that must always hold
1. Nobody is shown in a group that's too small, or whose answers are too alike.
2. If the records as a whole fall short of the minimums, I get a refusal and no groups. Otherwise I get groups.
3. Every record is in exactly one group.
4. Every record fits its group's description, and no record fits two descriptions. That goes for the printed text too.
5. Records that are equal on all the keys are never separated.
6. If I'm told that a group can't be split on a key, then it can't, and for the reason that I'm given.
7. Unless I lower `search_limit`, the search never gives up on 14 categories or fewer.
8. If my keys have different names, the order in which I list them never changes what `fits` says.
9. If my keys' names or kinds aren't those of the description, I never get a yes or a no.

## Other rules
- A group's shared categories are those that its members have between them, as in "office Bath or York".
- Variety is the number of different answers, however many people give each.
- A minimum is at least 1, so an empty list of records is always refused. If both minimums are missed, the refusal is for size.
- With no keys there's one group, which is described as "all records".
- Of two keys that are as wide, the one listed first is cut. Of two ordered cuts that are as near the median, the lower is taken.
- A division of categories is near the middle, but isn't always the most even one. With variety, the first acceptable division that's found will do, however uneven it is.
- The search for a division may give up at `search_limit`, which is 10,000 by default. The limit applies afresh to each search, and each category's first move is free. If a search gives up, the other keys are still tried.
- Groups come in the order of the cuts: the lower side first, or the side with the largest category.
- The order of the records affects only the positions in `members`.
- Categories and answers are compared exactly, so "York" and "york" differ. An empty text is a value like any other.
- A category is printed in quotes, with JSON's escapes, if it's empty, has a blank at either end, or contains the word "or", a comma, a double quote, or a control character, which includes any that breaks or reverses a line. Keys' names are printed as they are.
- Ranges are as narrow as the members allow, so a new record may fit no description.
- `fits` calls no key's function until every term is paired. It then calls them in the order of the terms, and stops at the first that the record fails.
