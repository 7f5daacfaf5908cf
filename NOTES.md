# Notes

## Open questions
- **What are a group's "shared categories"?** We take them to be the categories that its members have between them, as in "office Bath or York". Writing "any office" for a mixed group would let a record fit two descriptions.
- **What is "variety"?** We take it to be the number of different answers in a group. Nine people who say yes and one who says no have a variety of 2.

## Rules that must always hold
1. Nobody is shown in a group that's too small, or whose answers are too alike.
2. If the records as a whole fall short of the minimums, I get a refusal and no groups. Otherwise I get groups.
3. Every record is in exactly one group.
4. Every record fits its group's description, and no record fits two descriptions.
5. Records that are equal on all the keys are never separated.
6. If I'm told that a group can't be split on a key, then it can't, and for the reason that I'm given.
