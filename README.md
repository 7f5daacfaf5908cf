# mondrian
This Stet package splits records along several keys into narrow groups that all meet a minimum size. Use it to break a staff survey down by age, tenure and office without ever showing a group of three people.

You give `split` your records, the keys to break them down by, and the smallest group that may be shown. You can also ask for *variety*, which is a least number of different answers in each group. It returns the groups, each with a description that you can print as a row of a report.

## A first breakdown
Make a program and add the package to it, where DIR is this folder.

```sh
stet new survey tool empty
cd survey
stet add DIR you/mondrian
```

Put this in src/main.stet, and run it with `stet run`. It prints the two rows below.

```stet
import you/mondrian { Variety }

data Response { age: Int, office: Text, answer: Text }

fn age(response: Response) -> Int { response.age }
fn office(response: Response) -> Text { response.office }
fn answer(response: Response) -> Text { response.answer }

fn main() {
  responses = [
    Response { age: 24, office: "York", answer: "yes" },
    Response { age: 52, office: "Leeds", answer: "no" },
    Response { age: 31, office: "York", answer: "no" },
    Response { age: 47, office: "Bath", answer: "yes" },
    Response { age: 28, office: "York", answer: "yes" },
    Response { age: 60, office: "Leeds", answer: "yes" },
  ]

  keys = [mondrian.ordered("age", age), mondrian.categorical("office", office)]

  // Three keeps this example short. A real survey needs more.
  groups = mondrian.split(responses, keys, min_size: 3, variety: Variety { at_least: 2, answer })
  for group in groups { Console.print("{group.description}: {group.members.size} people") }
}
```
```text
age 24 to 31, office York: 3 people
age 47 to 60, office Bath or Leeds: 3 people
```

## Before you publish
The package keeps the minimums that you give it, but a report can still give somebody away.

- **The minimum counts records, and not people.** Three people in Bath and five in York make one group if the minimum is 5. If the file is loaded twice, Bath has six records, and its three people get a row of their own. So give each person just one record.
- **Answers are compared exactly,** so a skipped question or another spelling counts towards variety. Three answers of `yes` pass a variety of 2 if the fourth is empty, `Yes`, or `yes` with a space after it. Tidy the answers before you split, and decide what to do with those that were skipped.
- **Variety only counts different answers.** A group of nine yes and one no has a variety of 2, so it can still show how nearly everybody in it answered.
- **Publish only descriptions and totals.** Keep a group's `members` and `reasons` to yourself, since a reason can hint at the answers.
- **Keep a refusal to yourself too.** It says how many records or different answers there are, so it can show that everybody gave the same one.
- **A description names values that its members really have,** so "age 47 to 60" shows that somebody is 60. A banded key only shows that somebody is in its lowest band and somebody in its highest.
- **The minimums hold for one breakdown.** Two breakdowns of the same people can be compared to single somebody out.

A breakdown can also be coarser than it needs to be. **The search for a way to divide a key's categories can give up, even on an easy division,** and only the reason `:gave_up` says so. One survey of 24,008 records in 12,003 offices comes out as a single group, though a `search_limit` of a million divides it in half. So look for `:gave_up` in the groups' `reasons`. Raising `search_limit` from its default of 10,000 can help, but it [costs time and memory](#how-long-it-takes).

## Rows for a report
A report usually has agreed bands, and follows the organisation's structure. A banded key is only cut between its bands, and a nested key only divides offices once their group is in one country. Both mix freely with the other kinds.

```stet
import you/mondrian

data Person { age: Int, country: Text, office: Text }

fn age(person: Person) -> Int { person.age }
fn country(person: Person) -> Text { person.country }
fn office(person: Person) -> Text { person.office }

fn main() {
  staff = [
    Person { age: 25, country: "UK", office: "York" },
    Person { age: 33, country: "UK", office: "York" },
    Person { age: 28, country: "UK", office: "Bath" },
    Person { age: 39, country: "UK", office: "Bath" },
    Person { age: 55, country: "France", office: "Lyon" },
    Person { age: 90, country: "France", office: "Lyon" },
  ]

  keys = [mondrian.banded("age", age, [30, 40, 50]), mondrian.nested("place", [country, office])]
  for group in mondrian.split(staff, keys, min_size: 2) { Console.print("{group.description}") }
}
```
```text
age under 30, place UK > Bath or York
age 50 and over, place France > Lyon
age 30 to 39, place UK > Bath or York
```

## Labels
If your records hold codes, `labelled_lines` prints a line for each group with labels in their place. The groups and their descriptions keep the codes.

```stet
import you/mondrian { Label }

data Person { country: Text, office: Text }

fn country(person: Person) -> Text { person.country }
fn office(person: Person) -> Text { person.office }

fn main() {
  staff = [
    Person { country: "US", office: "CA" },
    Person { country: "US", office: "NY" },
    Person { country: "CA", office: "ON" },
    Person { country: "CA", office: "ON" },
  ]

  labels = [
    Label { key: "place", category: "US", text: "America" },
    Label { key: "place", category: "CA", text: "Canada" },
    Label { key: "place", parents: ["US"], category: "CA", text: "California" },
  ]

  groups = mondrian.split(staff, [mondrian.nested("place", [country, office])], min_size: 2)
  for at, line in mondrian.labelled_lines(groups, labels) {
    Console.print("{line} (was {groups[at].description})")
  }
}
```
```text
place Canada > ON (was place CA > ON)
place America > California or NY (was place US > CA or NY)
```

A label is for one category on keys of one name, and both are matched exactly. On a nested key, `parents` are the codes of all the categories above it, broadest first. A category with no label is printed as it is, a label that matches nothing is ignored, and if a category is labelled twice, the later label counts. Labels are ordered and quoted just as categories with their text would be. Keys' names, ranges and bands don't change.

**Labels that would let a record fit two lines are refused.** If the offices LDS and YRK are in different groups and both are labelled North, both lines could read `office North`. The same can happen if a label is another category's unlabelled code. The call then fails with a `Clash`, whose `first` and `second` are the two groups' descriptions. Categories can share a text if they're in one group, or if another key or level tells their groups apart.

If your labels are refused, either give those categories different labels, or merge their codes in the key before you split. With a key function that returns `North` for both LDS and YRK, they're one category, and `split` keeps its groups apart.

## Finding each record's group
`fits` says whether one record fits one description, and reads through the description's categories each time. For many records, call `find_fits` once. It gives the same answers, and usually takes about as long as the split, however many categories or groups there are.

```stet
import you/mondrian

data Person { office: Text }

fn office(person: Person) -> Text { person.office }

fn main() {
  staff = ["York", "York", "Bath", "Leeds"].map(office => Person { office })
  keys = [mondrian.categorical("office", office)]
  descriptions = mondrian.split(staff, keys, min_size: 2).map(group => group.description)

  joiners = ["Leeds", "Hull", "York"].map(office => Person { office })
  for at, fitted in mondrian.find_fits(joiners, keys, descriptions) {
    row = if fitted.first() is some(position) { "{descriptions[position]}" } else { "no group" }
    Console.print("{joiners[at].office}: {row}")
  }
}
```
```text
Leeds: office Bath or Leeds
Hull: no group
York: office York
```

demo/main.stet is a fuller example of all four kinds of key. Run it from this folder with `stet run demo/main.stet`.

## The calls
| Call | What it does |
|-|-|
| `ordered(name, f)` | Makes a key from a named function that returns an Int. Give a date as a day number, and 2.5 years as 30 months. |
| `categorical(name, f)` | Makes a key from a named function that returns a Text. |
| `banded(name, f, starts)` | Makes a key from a named function that returns an Int, and the numbers at which a new band starts, in any order. The starts 30, 40 and 50 make four bands, from under 30 to 50 and over. |
| `nested(name, levels)` | Makes a key from one or more named functions that return a Text, broadest first. A record's path is its categories at all the levels, so York in the UK isn't York in Canada. It panics if there are no levels. |
| `split(records, keys, min_size, variety, search_limit)` | Returns the groups. The last two are optional. If the records as a whole fall short, it fails with `:too_few_records` or `:too_few_answers`. |
| `fits(record, keys, description)` | Says whether a record fits a description. Each term is checked with the key of exactly the same name. |
| `find_fits(records, keys, descriptions)` | Returns a list for each record, with the positions of the descriptions that it fits, in ascending order. That's at most one, if they're from one split. It takes keys as `fits` does, and panics unless they suit every description. |
| `labelled_lines(groups, labels)` | Returns a line of text for each of the groups of one split, in their order. It fails with a `Clash` if the labels would let a record fit two of the lines, and panics if the groups have different numbers of terms. |

A group has its `members`, as positions in your list, and a `description`. That has a *term* for each key, which is the key's name and the group's *extent* on it:

| Key | Extent | Printed |
|-|-|-|
| Ordered | `:range(low, high)` | `age 24 to 31` |
| Categorical | `:one_of(categories)` | `office Bath or York` |
| Banded | `:bands(low, high)`, which covers whole bands. Both ends are included, and one that's open is none. | `age 30 to 49`, `age under 40`, `age 40 and over` or `age any` |
| Nested | `:branch(Branch { parents, categories, level_count })`. The members share `parents`, and have `categories` at the next level. A record fits whatever it has at deeper levels. | `place UK > York`, `place UK > Bath or York` or `place France or UK` |

A `Description` can't be saved as JSON as it is. To save one, copy it into types of your own.

Categories are compared exactly, so `York` and `york` differ. When a description is printed, a category that could be misread is put in quotes, as in `shift "day or night" or weekend`, whatever kind of blank is beside its "or". So is one with a zero-width space (U+200B), a word joiner (U+2060) or a byte order mark (U+FEFF), and those three are written as escapes, as in `office "York\u200b"`. **Other texts that only look alike are printed as they are,** so their rows can read the same. That goes for the two Unicode spellings of Zürich, for `New York` with two kinds of space, and for other invisible characters, such as U+200C. To make them one category, tidy them in your key function.

A group's `reasons` say, for each key, why it wasn't split further. They speak only of the cuts that the key allows:

| Obstacle | Meaning |
|-|-|
| `:one_value` | All of its members have the same value, or the same path. |
| `:one_band` | All of its members are in one band. A banded key gives this in place of `:one_value`. |
| `:too_small` | Every cut leaves a side too small. |
| `:too_alike` | Some cuts have big enough sides, but each leaves one with too few different answers. |
| `:gave_up` | There may be a way to divide its categories, but the search reached `search_limit`. The default is enough for any group of up to 14 categories, at the level that's being cut if the key is nested. |

You can give `fits` the keys in any order, but order still matters among keys that share a name: the first goes with the first term of that name, the second with the second, and so on. If you relabel a description, give keys with the new names.

Whatever the record is, `fits` panics if the keys and terms don't pair off one to one, or if a key is of the wrong kind for its term. Ordered and banded keys count as one kind, and the description's range decides, whatever a key's starts are. A nested key is only right for a term from a nested key with as many levels. Where there are as many keys as terms, it names a key or term that's at fault. Stet only prints a panic's values in a test or a development build, such as `stet run` makes, so a release says what's wrong without the name.

## How it splits
Each group is cut on the widest key that has an acceptable cut. A key's width is the group's span divided by the span of all the records. A span is the highest number less the lowest, or the number of categories less one. So one category has no width, and three out of five have a width of a half. On a banded key, the span is the number of steps from the lowest band to the highest, counting empty bands. On a nested key, it's the number of different paths less one.

An ordered key is cut as near its median as the minimums allow. Categories are dealt out largest first, each to the smaller side, and if a side then falls short, the smallest ones are moved first. Unless you ask for variety, the larger side is at most a sixth bigger than in the most even division. With variety, the first acceptable division that's found will do, however uneven it is.

A banded key is cut like an ordered one, but only between bands. A nested key is cut like a categorical one, at the broadest level at which the group's members differ. If that level can't be divided, or the search gives up, no deeper one is tried.

## How long it takes
These times were measured, and nothing about them is proved.

| Call | Input | Seconds |
|-|-|-|
| `split` | A million records with three keys | 3 |
| | The same, when each has a category of its own | 20 |
| | A million records with two banded keys and a nested one | 4 |
| | The same, when nearly each has a path of its own | 8 |
| `find_fits` | A million records in 64 groups of about 9,900 postcodes | 2 |
| | A million records in 153,000 groups on three keys | 3 |
| `labelled_lines` | The 153,000 groups of a million records | 0.5 |
| | The same, sorted or shuffled first | Under 2 |
| | A million groups | 3 |
| | The same, shuffled first | 8 |

**A higher `search_limit` costs time and memory.** On 1,500 records, a limit of ten million took 17 seconds and 1.8 GB, where the default took 0.02 seconds and 2 MB.

**A large variety can be slow on many records.** On 200,000 records, one has taken 20 times as long as a small one.

**Labelling can be slow if shared labels hide most of the cuts,** and the groups are only told apart by many other keys together, with wide ranges or long lists on each. The time can then go as the square of the number of groups. With one label for all of a key's 50,000 codes, and eight more keys that each listed about 15 categories, 33,000 groups took 30 seconds, against 5 with a label for each code. How a key's numbers are spread doesn't matter.

Your program's first `stet prove` repeats much of the package's proof, which took 45 seconds on four cores.

## What's proved
Some of this package's promises are *proved*, which means that Stet has checked that they hold for every possible input. Others are only *tested*, which means that they held on the examples that were tried.

For a survey, this is what's proved. No group has fewer records or fewer different answers than you asked for. If the whole survey has too few, you get a refusal and no groups. Every record is in exactly one group, and fits that group's description and no other. Records that are equal on every key stay together. If you're told that a group can't be split on a key, then it can't, unless the search says that it gave up.

Which of the acceptable breakdowns you get is mostly only tested, and so are the printed text of a row and how long a call takes. No proof says that a report is safe to publish, so [the warnings above](#before-you-publish) still apply.

The rest of this part gives the detail, which goes for all four kinds of key, and then what the proofs take for granted.

### Splitting
Given minimums of at least 1, `split` always ends, and never panics. It refuses a request exactly when the records as a whole fall short of the minimums. Otherwise it returns groups that all meet them.

Every record is in exactly one group, and fits that group's description. No record fits two descriptions, even a record that wasn't among those that were split. Records that are equal on all the keys are in the same group. Changing records' numbers within their bands changes no group, description or reason, if no other key's values and no answers change with them.

Every group has a reason for each key. `:one_value`, `:one_band`, `:too_small` and `:too_alike` mean just what the table of obstacles says, of every cut that the key allows. So a group can't be split any further, unless a reason is `:gave_up`. With the default `search_limit` or a higher one, that's only given for a key on which the group has more than 14 categories. On a nested key, those are at the level that's being cut. src/cut.stet defines a cut and a true reason.

Three more rules are proved of the steps that rank the keys and find a cut. A group's keys are ranked widest first, with ties in your order. On an ordered or a banded key, the cut is the most even of the acceptable ones. A cut on a nested key never divides a country's offices while their group spans two countries, and likewise at every level. That `split` gives those steps the right input, and follows their answers, is only tested.

### Fitting
Whenever `fits` answers, there are as many keys as terms, and each term is paired with a key of its name and kind. It says yes exactly when the record's value for each key is within that key's term. So with the keys that you gave `split`, in the same order, the rules above hold of its answers. If the keys have different names, no other order of them gets the opposite answer.

Whenever `find_fits` answers, the keys pair off with every description's terms. It lists a description for a record exactly when the record's value for each key is within that key's term, so it never disagrees with `fits`.

### Labelling
`labelled_lines` can only read the groups, so it changes no group, description or reason, nor what `fits` says. The rest holds unless it panics.

Whenever it returns, there's a line for each group, in order. That's the description printed with each category's last label, if it has one, and the same names, ranges and bands. With no labels, it gives no `Clash`, and each line is exactly the group's printed description.

A record that fits a description also fits its line, once its own categories are labelled. If the call returns, the labels have made no two lines overlap whose descriptions didn't. The order of the groups changes no group's line, nor whether the labels are refused.

### Where the proofs stop
What "fits" a description or a line goes by its ranges and categories as data. Printing them is only tested, and two whose categories only look alike can look the same.

The proofs suppose that your key and answer functions return, that memory lasts, and that Stet's standard library is right. They don't say how long a call takes. They use the package's own code for making a key and reading its value, and for saying whether an extent has it. Those few lines are only tested.

They're checked for records of type Int, with any key functions, and for the records of the demo and the scripts in test/. The package only passes a record to your functions, and never looks inside one.

Your program can use any kinds of key, or just one. But if you write `claim never panics` on a function of your own that calls `split`, Stet may only prove it if the program has both a key for numbers and one for categories.

`stet add` reports five calls of `panic`, some guards and a loop that may not end, since it doesn't read the claims, which rule them all out for `split`. One panic is a second count of each cut's sides, kept as a safeguard, and one is for measuring an extent of the wrong kind. Two are for `fits` or `find_fits` with the wrong keys, and the last is for `labelled_lines` with groups that have different numbers of terms. One of the guards makes `nested` panic if it's given no levels.

## What's only tested
**Which breakdown you get.** Tests compare `split` with a slow, plain model, on up to 14 categories. That checks that the first key in the ranking that can be cut is the one that's cut, which division of categories is taken, how ties between cuts are broken, and the order of groups and members. Other tests check that the order of the records doesn't matter, that descriptions are as narrow as their keys allow and cover whole bands, and the numbers in a refusal.

**How even a division is.** Tests check that it's within a sixth of the most even one, on up to 21 categories. With variety, there's no such promise, and 120 records can be divided into 89 and 31 where 60 and 60 would do.

**When the search gives up.** Tests check that it stops at `search_limit`, and that with more than 14 categories it doesn't give up before then.

**Fitting.** Tests check that `fits` and `find_fits` do answer, and don't panic, when the keys and terms pair off, and which name `fits` gives when they don't. They also check that `find_fits` lists positions once each and in order.

**Labelling.** Tests compare `labelled_lines` with a plain model that tries every record. That checks that labels are only refused if some record could fit two lines, which two groups a `Clash` names, and the order of the labels in a line. That it doesn't panic on the groups of one split is only tested too.

**Printing.** Tests read a description's categories and levels back from its printed text, so that different groups are printed differently. Their reader takes any blank for a separator's space, and can't see the three characters that are escaped. The rest of the printed text is checked on examples.

**Time and memory.** Scripts check that a large variety doesn't take much more of either than a small one, up to a variety of 20,000 and about 100,000 records. They also check that labelling and `find_fits` take seconds, whatever order the groups are in and however their numbers are spread, on up to about 200,000 groups and four keys.

## Working on the package
mondrian.stet has the public types and calls, with their claims. Their helpers are in src/calls/, the algorithms are in src/, and the longer proofs are in src/proofs/. NOTES.md has the rules that a change must keep.

| Where | What's there | How to run it |
|-|-|-|
| A .tests file beside a module | These tests can see that module's private names. | `stet test` |
| tests/ | These tests see only what a user of the package would. They have small examples, and generated surveys that are compared with plain models. | `stet test` |
| test/ | These scripts are built and run as programs, to check time, memory and large inputs, and what a panic prints. A .stet file with no `main` is a helper. | `stet test --scripts` |
| slow/ | This script runs the examples above in a new project, and proves them there. It takes minutes, so CI leaves it out. | `sh slow/importer.sh` |

Before you finish a change, run `stet prove --thorough`, `stet test --thorough --scripts` and the script in slow/.
