# Notes

## Open questions
None.

## Rules that must always hold
1. Nobody is shown in a group that's too small, or whose answers are too alike.
2. If the records as a whole fall short of the minimums, I get a refusal and no groups. Otherwise I get groups.
3. Every record is in exactly one group.
4. Every record fits its group's description, and no record fits two descriptions. That goes for the printed text too, with labels or without.
5. Records that are equal on all the keys are never separated.
6. If I'm told that a group can't be split on a key, then it can't, and for the reason that I'm given. On a banded or a nested key, that speaks only of the cuts that the key allows.
7. Unless I lower `search_limit`, the search never gives up on 14 categories or fewer. On a nested key, those are the categories at the level that's being cut.
8. If my keys have different names, the order in which I list them never changes what `fits` says.
9. If my keys' names or kinds aren't those of the description, I never get a yes or a no. Banded and ordered keys count as one kind, and a nested key is only right for a term from a nested key with as many levels.
10. Changing a record's number within its band changes no group, description or reason, unless another key or the answer reads that number.
11. A nested key never divides a country's offices while their group still spans two countries, and likewise at every level.
12. The package needs no grants. So a release of `fits` needn't name the key that's at fault.
13. Labels change no group, description or reason, nor what `fits` says.
14. With no labels, each line is exactly the group's printed description.
15. A reader can tell where each printed category starts and ends, whatever kind of blank it has.
16. The order of the groups never changes a group's line, or whether my labels are refused.
17. Whether a record fits a description is answered alike by `fits` and `find_fits`, even for a description that I made by hand, whose categories may be in any order.

## Other rules
- A minimum is at least 1, so an empty list of records is always refused. If both minimums are missed, the refusal is for size.
- With no keys there's one group, which is described as "all records".
- A description is as narrow as its members allow, so a new record may fit none. It lists just the categories that they have between them, and an empty text is a category like any other.
- Of two cuts on an ordered or a banded key that are as near the median, the lower is taken.
- `search_limit` applies afresh to each search, and each category's first move is free. If a search gives up, the other keys are still tried.
- Groups come in the order of the cuts: the lower side first, or the side with the largest category. The order of the records affects only the positions in `members`.
- A start that's repeated counts once, and a banded key with no starts has one band.
- A range or a band of one number is printed as that number, as in `age 31`. But an open end is printed as open, even where the limits of an Int leave it just one number.
- A category is printed in quotes, with JSON's escapes, if it's empty, has a blank at either end, or contains the word "or", a comma, a double quote, a control character (including any that breaks or reverses a line), U+200B, U+2060 or U+FEFF. On a nested key alone, so is one that contains `>`. The word is "or" in lower case, with a blank or the category's end on each side. A blank is any of Unicode's white space, which those three characters aren't, and is printed as it is unless it's a control character. Escapes are in lower case. Keys' names are never quoted.
- Categories or labels that are joined by "or" are ordered by their text, before any quoting. If two in one group share a text, it's printed for each, as in `office North or North`.
- `fits` and `find_fits` call no key's function until every term is paired, so the wrong keys panic even with no records. `fits` then calls them in the order of the terms, and stops at the first that the record fails. `find_fits` calls them all on every record, once for each different order that the terms are in. For a nested key, both call every level's function.
- A label with categories above it matches nothing on a categorical key, and a label's text is never labelled in its turn.
- Whether a record could fit two lines goes by the lines alone, so it needn't be one of the records that were split. If several pairs of lines clash, the failure names the earliest group that's in one, and the earliest that it clashes with, in the order in which the groups were given.
- Groups that already overlap, such as one that's given twice, only get a `Clash` if a label changes some group's line.
