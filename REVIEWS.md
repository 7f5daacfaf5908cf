# Reviews

## 2027-01-08, of b0250c2
**What I tried,** all from programs that import the package:
- 20,000 random requests against a model written in Python, with all four kinds of key, repeated names, the ends of an Int, awkward text, variety and labels. Every group, description, reason, refusal, line, clash and answer from `fits` agreed.
- Times for up to a million records, 30 keys and a variety of 400,000, with even and skewed values, and with labels that are shared or not.
- Unicode blanks and invisible characters, releases with just one kind of key, and the gaps that README.md and NOTES.md name.

I found no group that's too small, no lost record and no wrong answer from `fits`.

### Bugs
**1. `labelled_lines` takes minutes if labels are shared and an ordered key has an outlier.**
- Input: 100,000 sessions, with five bookings each. Session i has the code `S{i}` and the start 1,800,000,000 + 300 × i, except that session 0 starts at 253,402,300,799 (the end of 9999, for "not set"). The keys are a categorical "session" and an ordered "start", and the minimum size is 5. Each `S{i}` is labelled `Course {i % 3}`. The starts tell all the lines apart, so there's no clash.
- Right answer: the lines, within seconds. README.md gives 1 to 4 seconds for a million records, and this input takes 0.4 without the outlier, and 0.5 with a label for each session.
- What it did: a release split the records in 2 seconds, and took **127 seconds** to label them. The time goes as the square of the groups: 0.9, 4 and 20 seconds for 10,000, 20,000 and 40,000 sessions. Skewed numbers do it too. With 100,000,000,000 / rank in place of the starts, shuffled, as shops' takings might be, it took 66 seconds.

**2. The word "or" isn't quoted beside a no-break space, so two groups read the same.**
- Input: a categorical key "shift", and a minimum size of 2. One person has `day`, one `night`, and two have `day or night` with U+00A0 for its spaces, as text pasted from a web page can. One such space is enough, and U+2009 does the same.
- Right answer: that category is in quotes. NOTES.md says that one is quoted if it contains the word "or", and rule 4 says that no record fits two printed descriptions. U+00A0 already counts as a blank at either end of a category.
- What it did: it printed both groups as `shift day or night`, differing only in the kind of space, so a reader puts the day shift in both. With that text as a label, `labelled_lines` gives the same two lines, and no `Clash`.

**3. A variety under 20,000 can take 20 times as long as a small one.** This is minor.
- Input: 200,000 visits, each to one of 24 shops by one of 20,000 customers, both drawn evenly at random. The one key is the shop, the minimum size is 5, and the answer is the customer.
- Right answer: README.md says that a large variety, up to 20,000, doesn't take much more time than a small one. A variety of 2 took 0.4 seconds.
- What it did: varieties of 19,900 and 19,950 each took 8 to 10 seconds, and gave one group, with `:gave_up`.

### For the owner to decide
- **Should categories that only look alike be told apart in print?** `York`, and `York` with a zero-width space or a byte order mark, make two groups that both read `office York`. So do the two Unicode spellings of `Zürich`. A category that's just a zero-width space is printed as nothing. No rule says to quote these.
- **Should one shared label stop a whole report?** With three people each in the offices `NA`, `YRK` and the empty text, and a minimum of 3, labelling both `NA` and the empty text `Not given` gets a `Clash` and no lines. This is the open question in NOTES.md.
- **Is it all right that the search can give up on an easy division, and leave everybody in one group?** Take 12,000 postcodes with two "yes" each, `A` with three "no", `B` with three "unsure", and `z` with one "no" and one "unsure". With a minimum size of 5 and a variety of 3, all 24,008 records are one group, and only its `:gave_up` says so. A `search_limit` of a million gives two groups of 12,004, in 0.05 seconds.
- **With variety, is an uneven division near enough to the middle?** I saw 172 records in six categories divided into 120 and 52, where 86 and 86 would do. README.md allows that, but SPEC.md says "near its middle".
- **Is it enough to warn of what a row gives away?** Nine people of 24 who said yes, and one of 60 who said no, pass a variety of 2. Their row, `age 24 to 60`, shows the oldest one's age. README.md warns of both.
- **Should `labelled_lines` notice groups that aren't from one split?** Given one group twice and no labels, it returns the same line twice. It only checks the number of terms.
