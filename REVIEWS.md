# Reviews

## 2027-01-08, of b0250c2
**What I tried,** all from programs that import the package:
- 20,000 random requests against a model written in Python, with all four kinds of key, repeated names, the ends of an Int, awkward text, variety and labels. Every group, description, reason, refusal, line, clash and answer from `fits` agreed.
- Times for up to a million records, 30 keys and a variety of 400,000, with even and skewed values, and with labels that are shared or not.
- Unicode blanks and invisible characters, releases with just one kind of key, and the gaps that README.md and NOTES.md name.

I found no group that's too small, no lost record and no wrong answer from `fits`.

### Bugs
**1. `labelled_lines` takes minutes if labels are shared and an ordered key has an outlier.**
- Input: 100,000 sessions, with five bookings each. Session i has the code `S{i}` and the start 1,800,000,000 + 300 × i, except that session 0 starts at 253,402,300,799 (the end of 9999, for "not set"). The keys are a categorical "session" and an ordered "start", and the minimum size is 5. Each `S{i}` is labelled `Course {i % 3}`. The starts tell all the lines apart, so there's no clash.
- Right answer: the lines, within seconds. README.md gives 1 to 4 seconds for a million records, and this input takes 0.4 without the outlier, and 0.5 with a label for each session.
- What it did: a release split the records in 2 seconds, and took **127 seconds** to label them. The time goes as the square of the groups: 0.9, 4 and 20 seconds for 10,000, 20,000 and 40,000 sessions. Skewed numbers do it too. With 100,000,000,000 / rank in place of the starts, shuffled, as shops' takings might be, it took 66 seconds.

**2. The word "or" isn't quoted beside a no-break space, so two groups read the same.**
- Input: a categorical key "shift", and a minimum size of 2. One person has `day`, one `night`, and two have `day or night` with U+00A0 for its spaces, as text pasted from a web page can. One such space is enough, and U+2009 does the same.
- Right answer: that category is in quotes. NOTES.md says that one is quoted if it contains the word "or", and rule 4 says that no record fits two printed descriptions. U+00A0 already counts as a blank at either end of a category.
- What it did: it printed both groups as `shift day or night`, differing only in the kind of space, so a reader puts the day shift in both. With that text as a label, `labelled_lines` gives the same two lines, and no `Clash`.

**3. A variety under 20,000 can take 20 times as long as a small one.** This is minor.
- Input: 200,000 visits, each to one of 24 shops by one of 20,000 customers, both drawn evenly at random. The one key is the shop, the minimum size is 5, and the answer is the customer.
- Right answer: README.md says that a large variety, up to 20,000, doesn't take much more time than a small one. A variety of 2 took 0.4 seconds.
- What it did: varieties of 19,900 and 19,950 each took 8 to 10 seconds, and gave one group, with `:gave_up`.

### For the owner to decide
- **Should categories that only look alike be told apart in print?** `York`, and `York` with a zero-width space or a byte order mark, make two groups that both read `office York`. So do the two Unicode spellings of `Zürich`. A category that's just a zero-width space is printed as nothing. No rule says to quote these.
- **Should one shared label stop a whole report?** With three people each in the offices `NA`, `YRK` and the empty text, and a minimum of 3, labelling both `NA` and the empty text `Not given` gets a `Clash` and no lines. This is the open question in NOTES.md.
- **Is it all right that the search can give up on an easy division, and leave everybody in one group?** Take 12,000 postcodes with two "yes" each, `A` with three "no", `B` with three "unsure", and `z` with one "no" and one "unsure". With a minimum size of 5 and a variety of 3, all 24,008 records are one group, and only its `:gave_up` says so. A `search_limit` of a million gives two groups of 12,004, in 0.05 seconds.
- **With variety, is an uneven division near enough to the middle?** I saw 172 records in six categories divided into 120 and 52, where 86 and 86 would do. README.md allows that, but SPEC.md says "near its middle".
- **Is it enough to warn of what a row gives away?** Nine people of 24 who said yes, and one of 60 who said no, pass a variety of 2. Their row, `age 24 to 60`, shows the oldest one's age. README.md warns of both.
- **Should `labelled_lines` notice groups that aren't from one split?** Given one group twice and no labels, it returns the same line twice. It only checks the number of terms.

## 2027-01-08, of 6aa1a36
A second look at the same code, where the review above didn't look. Its three bugs are still open.

**What I tried,** all through the package's public calls:
- What a caller does with the groups: sorting them before labelling, finding each record's group with `fits`, and saving descriptions.
- Proofs in nine importers, with keys chosen at run time, key functions that hold a map, recurse or may panic, records with floats or borrowed text, two types of record, and `must not panic`. They all pass, as do `stet prove deps` and the package's own release.
- 6,000 requests with 15 to 54 categories, many ties and a division known to exist, at four search limits. None was called impossible, and shuffling the records changed no description, size or reason.
- Times for 48 mixes of categories and variety, for 100 keys, and for raised search limits. A variety of 20,000 and the ends of an Int, as JavaScript and as Wasm.

I found no wrong answer, lost record or panic. Both bugs are about time, and were timed in a release.

### Bugs
**1. `labelled_lines` takes over a minute if the groups have been sorted first.**
- Input: a million people, each with an age from 18 to 67, a pay under 100,000, one of 40 offices and hours under 2,000, all drawn evenly at random. The keys are an ordered age, an ordered pay and a categorical office, and the minimum size is 5. Sort the 153,449 groups by their members' mean hours, as a league table would, and label each office `O{i}` as `Office {i}`. Unlike in the first bug above, no label is shared and there's no outlier.
- Right answer: the lines, in about the 0.3 seconds that the same groups and labels take unsorted. They're still the groups of one split. README.md gives 1 to 4 seconds for a million records, and nothing says to leave the groups in the order that `split` gave.
- What it did: it gave the right lines after **76 seconds**. Half a million people took 24 seconds, or 14 with just one label, and a quarter of a million took 5.5. Sorting by first member is as bad, but sorting by size or by printed description took under 2 seconds.

**2. Finding each record's group with `fits` takes minutes if a key has very many categories.** It takes groups with thousands of categories each, so fewer users will meet it.
- Input: a million records, each with one of a million postcodes (`P000000` and up), drawn evenly at random. The one key is the categorical postcode, and the minimum size is 10,000, which gives 64 groups of about 9,900 postcodes. For each record, call `fits` on the descriptions until one says yes, which is the only way that the package offers to place a new record.
- Right answer: within seconds. The split takes 7, and the same loop over 64 groups on an ordered key takes 0.12. README.md gives times for splitting a million categories, and doesn't warn that `fits` slows with them.
- What it did: it placed every record after **269 seconds**. A quarter of a million records, in 16 groups, took 27.

### For the owner to decide
- **Should README.md warn that the minimum counts records, and not people?** Three people in Bath and five in York, with a minimum size of 5, are one group. If the same file is loaded twice, or each person has a row for each of two questions, Bath's three get a row of their own. The package can't know, and "Before you publish" doesn't mention it.
- **Should a skipped question count towards variety?** Three "yes" and one empty answer pass a variety of 2, and so do three "no" and one "No". So a row is shown in which everybody who answered said the same. NOTES.md says that answers are compared exactly, but README.md doesn't.
- **Should "or" be quoted in capitals too?** With two people in `DAY OR NIGHT`, one in `DAY` and one in `NIGHT`, the rows are `shift DAY OR NIGHT` and `shift DAY or NIGHT`. `day (or night)` isn't quoted either, though NOTES.md says that a category with the word "or" is.
- **Should a description be savable as JSON?** The ticket says that your other systems need the codes in the descriptions. An importer's `is Json` record that holds a `Description` doesn't compile, so each caller has to copy it into types of its own. Labels can be saved.
- **Should README.md say what raising `search_limit` costs?** On 1,500 records in about 500 categories, with 200 answers and a variety of 180, the default took 2 MB and 0.02 seconds. Ten million took 1.8 GB and 17 seconds, and one group still gave up.
