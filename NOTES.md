# Notes

## Open questions
None.

## Rules that must always hold
1. Nobody is shown in a group that's too small, or whose answers are too alike.
2. If the records as a whole fall short of the minimums, I get a refusal and no groups. Otherwise I get groups.
3. Every record is in exactly one group.
4. Every record fits its group's description, and no record fits two descriptions. That goes for the printed text too, with labels or without.
5. Records that are equal on all the keys are never separated.
6. If I'm told that a group can't be split on a key, then it can't, and for the reason that I'm given. On a banded or a nested key, that speaks only of the cuts that the key allows.
7. Unless I lower `search_limit`, the search never gives up on 14 categories or fewer. On a nested key, those are the categories at the level that's being cut.
8. If my keys have different names, the order in which I list them never changes what `fits` says.
9. If my keys' names or kinds aren't those of the description, I never get a yes or a no. Banded and ordered keys count as one kind, and a nested key is only right for a term from a nested key with as many levels.
10. Changing a record's number within its band changes no group, description or reason, unless another key or the answer reads that number.
11. A nested key never divides a country's offices while their group still spans two countries, and likewise at every level.
12. The package needs no grants. So a release of `fits` needn't name the key that's at fault.
13. Labels change no group, description or reason, nor what `fits` says.
14. With no labels, each line is exactly the group's printed description.
15. A reader can tell where each printed category starts and ends, whatever kind of blank it has.
16. The order of the groups never changes a group's line, or whether my labels are refused.
17. Whether a record fits a description is answered alike by `fits` and `find_fits`, even for a description that I made by hand, whose categories may be in any order.

## Other rules
- A group's shared categories are those that its members have between them, as in "office Bath or York".
- Variety is the number of different answers, however many people give each.
- A minimum is at least 1, so an empty list of records is always refused. If both minimums are missed, the refusal is for size.
- With no keys there's one group, which is described as "all records".
- Of two keys that are as wide, the one listed first is cut. Of two ordered cuts that are as near the median, the lower is taken.
- A division of categories is near the middle, but isn't always the most even one. With variety, the first acceptable division that's found will do, however uneven it is.
- The search for a division may give up at `search_limit`, which is 10,000 by default. The limit applies afresh to each search, and each category's first move is free. If a search gives up, the other keys are still tried.
- Groups come in the order of the cuts: the lower side first, or the side with the largest category.
- The order of the records affects only the positions in `members`.
- Categories and answers are compared exactly, so "York" and "york" differ. An empty text is a value like any other.
- A category is printed in quotes, with JSON's escapes, if it's empty, has a blank at either end, or contains the word "or", a comma, a double quote, or a control character, which includes any that breaks or reverses a line. On a nested key alone, so is one that contains `>`. Keys' names are printed as they are.
- A blank is any of Unicode's white space, such as a no-break space. "or" only counts as the word in lower case, with a blank or the category's end on each side. A blank is printed as it is, unless it's a control character.
- A category that contains U+200B, U+2060 or U+FEFF is quoted too, and those are written as escapes in lower case. They aren't blanks.
- Ranges are as narrow as the members allow, in whole bands on a banded key, so a new record may fit no description.
- `fits` calls no key's function until every term is paired. It then calls them in the order of the terms, and stops at the first that the record fails. For a nested key, it calls every level's function.
- `find_fits` pairs every description's terms first, so the wrong keys panic even with no records. It then calls every key's function on every record, once for each different order that the terms are in.
- A banded key is cut only between bands, and otherwise like an ordered key. Its span is the number of steps from a group's lowest band to its highest, counting empty bands. The starts' order and repeats don't matter, and with none there's one band.
- Bands are printed as `30 to 49`, `under 40`, `40 and over`, `any` or `31`. An open end is printed as open, even where the limits of an Int leave it just one number.
- If a group's members are in one band, that's its reason for the key, even if their numbers are all the same.
- A nested key is cut only at the broadest level at which a group's members differ, just as a categorical key would be. If that fails, or the search gives up, no deeper level is tried. Its span is the number of different paths, less one, and "the same value" means the same path.
- A nested key's term has the categories that the members share, and then those of the first level at which they differ, as in `place UK > Bath or York`. A record fits it whatever it has at deeper levels.
- Making a nested key with no levels panics.
- A label applies to every key of exactly its name, and to exactly its category. On a nested key, the categories above it have to match too, as they are in the records and not as they're labelled. A label with categories above it matches nothing on a categorical key.
- A label that matches nothing is ignored, and of two for one category, the later counts. A label's text is never labelled in its turn. Keys' names, ranges and bands have no labels.
- In a line, categories joined by "or" are ordered by their printed text, before any quoting. A label is quoted as a category with that text would be on that key.
- Labels that would let a record fit two lines are refused, and no lines are returned. Categories may share a text so long as no record could fit two lines: they may be in one group, or in groups that another key or level tells apart. In one group, the text is printed for each, as in `office North or North`.
- Whether a record could fit two lines goes by the lines alone, so it needn't be one of the records that were split. If several pairs of lines clash, the failure names the earliest group that's in one, and the earliest that it clashes with, in the order in which the groups were given.
- `labelled_lines` panics if its groups have different numbers of terms, since they can't be those of one split.
