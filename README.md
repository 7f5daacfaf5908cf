# mondrian
A Stet package that splits records along several keys into narrow groups that all meet a minimum size. Use it to break a staff survey down by age, tenure and office without ever showing a group of three people.

Add it with `stet add DIR you/mondrian`, where DIR is this folder.

```stet
import you/mondrian { Variety }

data Response { age: Int, office: Text, answer: Text }

fn age(response: Response) -> Int { response.age }
fn office(response: Response) -> Text { response.office }
fn answer(response: Response) -> Text { response.answer }

fn main() {
  responses = [
    Response { age: 24, office: "York", answer: "yes" },
    Response { age: 52, office: "Leeds", answer: "no" },
    Response { age: 31, office: "York", answer: "no" },
    Response { age: 47, office: "Bath", answer: "yes" },
    Response { age: 28, office: "York", answer: "yes" },
    Response { age: 60, office: "Leeds", answer: "yes" },
  ]

  keys = [mondrian.ordered("age", age), mondrian.categorical("office", office)]

  // Three keeps this example short. A real survey needs more.
  groups = mondrian.split(responses, keys, min_size: 3, variety: Variety { at_least: 2, answer })
  for group in groups { Console.print("{group.description}: {group.members.size} people") }
}
```
```text
age 24 to 31, office York: 3 people
age 47 to 60, office Bath or Leeds: 3 people
```

demo/main.stet is a fuller example. Run it with `stet run demo/main.stet`.

## The calls
| Call | What it does |
|-|-|
| `ordered(name, f)` | Makes a key from a named function that returns an Int. Give a date as a day number, and 2.5 years as 30 months. |
| `categorical(name, f)` | Makes a key from a named function that returns a Text. |
| `split(records, keys, min_size, variety, search_limit)` | Returns the groups. The last two are optional. If the records as a whole fall short, it fails with `:too_few_records` or `:too_few_answers`. |
| `fits(record, keys, description)` | Says whether a record fits a description. Each term is checked with the key of exactly the same name. |

A group has its `members`, as positions in your list, and a `description`, with a `:range(low, high)` or `:one_of(categories)` for each key. When a description is printed, a category that could be misread is put in quotes, as in `shift "day or night" or weekend`. A group's `reasons` say, for each key, why it wasn't split further:

| Obstacle | Meaning |
|-|-|
| `:one_value` | All of its members have the same value. |
| `:too_small` | Every cut leaves a side too small. |
| `:too_alike` | Some cuts have big enough sides, but each leaves one with too few different answers. |
| `:gave_up` | There may be a way to divide its categories, but the search reached `search_limit`. The default is enough for any group of up to 14 categories. |

You can give `fits` the keys in any order, but order still matters among keys that share a name: the first goes with the first term of that name, the second with the second, and so on. If you relabel a description, give keys with the new names.

Whatever the record is, `fits` panics if the keys and terms don't pair off one to one, or if an ordered key is paired with a list of categories, or a categorical key with a range. Where there are as many keys as terms, it names a key or term that's at fault. Stet only prints a panic's values in a test or a development build, such as `stet run` makes, so a release says what's wrong without the name.

## How it splits
Each group is cut on the widest key that has an acceptable cut. A key's width is the group's span divided by the span of all the records. A span is the highest number less the lowest, or the number of categories less one. So one category has no width, and three out of five have a width of a half.

An ordered key is cut as near its median as the minimums allow. Categories are dealt out largest first, each to the smaller side, and if a side then falls short, the smallest ones are moved first. Unless you ask for variety, the larger side is at most a sixth bigger than in the most even division.

A million records with three keys took 3 seconds, and 20 when each had a category of its own.

## Before you publish
- Publish descriptions and totals. Keep `members` and `reasons` to yourself, since a reason can hint at the answers.
- Keep a refusal to yourself too. It says how many records or different answers there are, so it can show that everybody gave the same one.
- A description names values that its members really have, so "age 47 to 60" shows that somebody is 60.
- Variety only counts different answers. A group of nine yes and one no has a variety of 2, so it can still show how nearly everybody in it answered.
- The minimums hold for one breakdown. Two breakdowns of the same people can be compared to single somebody out.

## What's proved
`split` always ends, and never panics. It refuses a request exactly when the records as a whole fall short of the minimums. Otherwise it returns groups, and:
- Every group meets the minimums.
- Every record is in exactly one group, and fits that group's description.
- No record fits two descriptions, even a record that wasn't among those that were split. This is about their ranges and lists. Printing them is only tested.
- Records that are equal on all the keys are in the same group.
- Every group has a reason for each key. `:one_value`, `:too_small` and `:too_alike` mean just what the table says, of every possible cut. So a group can't be split any further, unless a reason is `:gave_up`.
- With the default `search_limit` or a higher one, `:gave_up` is only given for a key on which the group has more than 14 categories.

It's also proved that a group's keys are ranked widest first, with ties in your order, and that the cut that's found for an ordered key is the most even of the acceptable ones. src/cut.stet defines a cut and a true reason.

Whenever `fits` answers:
- There are as many keys as terms, and each term is paired with a key of its name and kind.
- It says yes exactly when each term has the record's value for the key that it's paired with. For the keys that made a description, in their own order, that's what "fits" means above.
- If the keys have different names, no other order of them gets the opposite answer.

**Where the proofs stop:**
- They suppose that your key and answer functions return, that memory lasts, and that Stet's standard library is right. They don't say how long a call takes.
- They're checked for records of type Int, with any key functions, and for the records of the demo and the scripts in test/. The package only passes a record to your functions, and never looks inside one.
- The claims use the package's own code for reading a key's value, and for saying whether a range or a list has it. Those few lines are only tested.

**Only tested:**
- That `fits` does answer, and doesn't panic, when the keys and terms pair off, and which name it gives when they don't.
- That the first key in the ranking that can be cut is the one that's cut, which division of categories is taken, how ties between cuts are broken, and the order of groups and members. Tests compare these with a plain version, on up to 14 categories.
- That a division is within a sixth of the most even one, on up to 21 categories. With variety, there's no such promise, and 120 records can be divided into 89 and 31 where 60 and 60 would do.
- That the search stops at `search_limit`, and that with more than 14 categories it doesn't give up before then.
- That a large variety doesn't take much more time or memory than a small one, up to a variety of 20,000.
- That a description's categories can be read back from its printed text, so that different groups are printed differently.
- That the order of the records doesn't matter, that descriptions are as narrow as they can be, the numbers in a refusal, and the rest of the printed text.

`stet add` reports three calls of `panic`, some guards and a loop that may not end, since it doesn't read the claims, which rule them all out for `split`. One panic is a second count of each cut's sides, kept as a safeguard. The other two are for `fits` with the wrong keys. Your program's first `stet prove` repeats much of the package's proof, which took 30 seconds on four cores.
