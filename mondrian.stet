// Splits records along several keys into narrow groups that all meet a minimum size, and describes
// each by ranges and categories. This is the Mondrian algorithm for k-anonymity.
//
// This file has the public types and calls, with their claims. Their helpers are in src/calls/,
// where definitions.stet says what the claims' words mean.

pub module

part src/calls/keys, src/calls/pairing, src/calls/splitting, src/calls/finding
part src/calls/definitions, src/calls/laws, src/proofs/calls

import ./src/bands { Bands }
import ./src/column { Column }
import ./src/cut { is_true_obstacle }
import ./src/description as descriptions { Value, covers, has_values, is_value_for }
import ./src/labels as labelling { Glossary }
import ./src/levels { Levels }
import ./src/minimums as limits { Minimums, variety_of }
import ./src/obstacle as obstacles
import ./src/overlap as overlaps { first_overlap, have_overlap }
import ./src/partition { Cell, Leaf }
import ./src/placing { Fit }

pub type Description = descriptions.Description
pub type Term = descriptions.Term
pub type Extent = descriptions.Extent
pub type Branch = descriptions.Branch
pub type Label = labelling.Label
pub type Minimum = limits.Minimum
pub type Refusal = limits.Refusal
pub type Shortfall = limits.Shortfall
pub type Obstacle = obstacles.Obstacle

// One way of telling records apart. Make one with `ordered`, `categorical`, `banded` or `nested`.
pub type Key<Record> { pub readonly name: Text, internal reader: Reader<Record> }

// A key whose values have an order, such as an age. Groups are described by ranges of it.
pub fn ordered<Record>(take name: Text, take number_of: fn(Record) -> Int) -> Key<Record> {
  Key { name, reader: :number(number_of) }
}

// A key whose values are only alike or different, such as an office. Groups are described by the
// categories that their members have.
pub fn categorical<Record>(take name: Text, take category_of: fn(Record) -> Text) -> Key<Record> {
  Key { name, reader: :category(category_of) }
}

// An ordered key that's only cut between agreed bands, and is described by whole bands. A new band
// begins at each of `starts`, whose order and repeats don't matter.
pub fn banded<Record>(
  take name: Text,
  take number_of: fn(Record) -> Int,
  take starts: List<Int>,
) -> Key<Record> {
  Key { name, reader: :band(number_of, starts) }
}

// A key whose categories lie within each other, such as a country and then an office. It has one or
// more levels, broadest first, and is only cut at the broadest at which a group's members differ.
pub fn nested<Record>(take name: Text, take levels: List<fn(Record) -> Text>) -> Key<Record> {
  require levels.size >= 1

  Key { name, reader: :path(levels) }
}

// Asks for at least this many different answers in every group.
pub data Variety<Record> { at_least: Minimum, answer: fn(Record) -> Text }

// `members` are positions in the list of records, in ascending order. There's a reason for each
// key, in the order of the keys. Reasons can hint at the answers, so don't publish them.
pub data Group { members: List<Size>, description: Description, reasons: List<Reason> }

// Why a group wasn't split any further on one key.
pub data Reason { key: Text, obstacle: Obstacle }

pub Reason is Shown {
  fn text(self) -> Text { "{@key}: {@obstacle}" }
}

// This is enough to try every division of 14 categories.
pub const default_search_limit = 10_000

// Splits the records into groups of at least `min_size`, by cutting each group near the middle of
// the widest key that has an acceptable cut. It fails if the records as a whole fall short.
//
// `search_limit` is how many extra moves the search for one division of categories may try.
pub fn split<Record>(
  records: [Record],
  keys: [Key<Record>],
  min_size: Minimum,
  variety: Variety<Record>? = none,
  search_limit: Size = default_search_limit,
) -> List<Group> fails Refusal {
  claim terminates
  claim never panics
  claim succeeds == is_acceptable(positions(records.size), records, min_size, variety)
  claim if succeeds {
    every group in result { is_acceptable(group.members, records, min_size, variety) }
  }

  claim if succeeds {
    every group in result { are_named_in_order(keys, group.description.terms) }
  }

  claim if succeeds { each_is_in_one_group(records.size, result) }
  claim if succeeds { each_fits_its_group(records, keys, result) }
  claim if succeeds { none_fits_two(keys, result) }
  claim if succeeds { equals_stay_together(records, keys, result) }

  // Every group has a true reason for each key.
  claim if succeeds {
    asked = minimums_for(records, min_size, variety)
    columns = keys.map(key => key.column(records))
    every group in result { has_true_reasons(group, keys, columns, asked) }
  }

  // The default limit is enough for any group of up to 14 categories.
  claim if succeeds and search_limit >= default_search_limit {
    columns = keys.map(key => key.column(records))
    every group in result { only_gives_up_beyond(14, group, columns) }
  }

  minimums = minimums_for(records, min_size, variety)
  everyone = positions(records.size)
  if minimums.refusal(everyone) is some(refusal) { fail refusal }

  columns = keys.map(key => key.column(records))
  spec listed = everyone
  leaves = partition.leaves(columns, everyone, minimums, search_limit)
  groups = leaves.map(leaf => group_of(leaf, keys))
  proof groups_keep_the_members(leaves, groups, listed)
  prove every at, group in groups {
    has_true_reasons(group, keys, columns, minimums)
      and if search_limit >= default_search_limit { only_gives_up_beyond(14, group, columns) }
  } by {
    obstacles_become_reasons(leaves[at], group, keys, columns, minimums, search_limit)
  }

  prove every at, group in groups {
    every member in group.members {
      member < records.size and is_fit(records[member], keys, group.description)
    }
  } by {
    members_fit(leaves[at].cell, group, records, keys, columns)
  }

  proof fitting_keeps_equals_together(records, keys, groups)
  groups
}

// Whether a record fits a description. It needn't be one of the records that were split.
//
// Each term is checked with the key of the same name, and keys that share a name go with its terms
// in order. Whatever the record is, this panics unless they pair off one to one, with an ordered
// or a banded key for each range, a categorical key for each list, and a nested key with as many
// levels for each branch. It's the range that decides, whatever a key's starts are.
//
// It reads through a term's categories on each call, so use `find_fits` for many records.
pub fn fits<Record>(record: Record, keys: [Key<Record>], description: Description) -> Bool {
  require keys.size == description.terms.size

  // There's only an answer if the keys are the description's.
  claim pair_off(keys, description.terms)
  claim result == is_fit_by_name(record, keys, description.terms)

  // So the claims on `split` also say how this answers, for the keys that made a description.
  claim if are_named_in_order(keys, description.terms) {
    result == is_fit(record, keys, description)
  }

  terms = description.terms

  // The keys are usually in the terms' order, and then there's no need to search for them.
  if every at, term in terms { keys[at].name == term.key and keys[at].suits(term.extent) } {
    proof names_in_order_pair_by_position(keys, terms)

    // This saves the prover a long search for each term's key.
    prove every at in 0..terms.size { has_key_of_its_kind(keys, terms, at) }

    return every at, term in terms { keys[at].fits(record, term.extent) }
  }

  // Every term is paired first, so that a record that fails on one can't hide a wrong key.
  paired = pairing_of(keys, terms)
  every at, term in terms { keys[paired[at]].fits(record, term.extent) }
}

// Returns a list for each record, with the positions of the descriptions that it fits, in ascending
// order. That's at most one, if they're from one split.
//
// It pairs keys with terms as `fits` does, and panics unless they pair off in every description.
// It's much quicker than asking `fits` about each pair, but reads every key of every record.
pub fn find_fits<Record>(
  records: [Record],
  keys: [Key<Record>],
  descriptions: [Description],
) -> List<List<Size>> {
  claim every description in descriptions { pair_off(keys, description.terms) }
  claim result.size == records.size
  claim every record_at, record in records {
    every at: Size {
      result[record_at].has(at)
        == (descriptions.get(at) is some(description)
          and is_fit_by_name(record, keys, description.terms))
    }
  }

  placing.by_record(all_fits(records, keys, descriptions), records.size)
}

// Two groups whose lines a record could both fit, because different categories have one text.
pub data Clash { first: Description, second: Description }

pub Clash is Shown {
  fn text(self) -> Text {
    "with these labels, a record could fit the lines of both `{@first}` and `{@second}`"
  }
}

// Returns a line for each of the groups of one split, which is its printed description with labels
// in place of its categories. If a category is labelled twice, the later label counts.
//
// Categories may share a text, but it fails if a record could then fit two of the lines.
pub fn labelled_lines(groups: [Group], labels: [Label]) -> List<Text> fails Clash {
  spec lines = groups.map(group => Glossary(labels).labelled(group.description))

  claim fails == are_refused(groups, lines)
  claim if succeeds {
    result.size == groups.size and every at, line in lines { result[at] == "{line}" }
  }

  claim if labels.is_empty() {
    succeeds and every at, group in groups { result[at] == "{group.description}" }
  }

  // Labels never put a record on two lines, unless it already fitted both descriptions.
  claim if succeeds { add_no_overlap(groups, lines) }

  glossary = Glossary(labels)
  labelled = groups.map(group => glossary.labelled(group.description))

  // As a `require`, this would get every caller a warning about a slow guard.
  if labelled.any(line => line.terms.size != labelled[0].terms.size) {
    panic("the groups aren't those of one split")
  }

  // If no line has changed, any overlap was in the groups as they were given, and isn't the labels'
  // fault. Once one has, every overlap is refused, even that of a group that's given twice.
  is_changed = any at, group in groups { labelled[at] != group.description }
  if is_changed and first_overlap(labelled) is some((first, second)) {
    fail Clash { first: groups[first].description, second: groups[second].description }
  }

  proof overlaps.shared_values_overlap(labelled)
  labelled.map(description => "{description}")
}
