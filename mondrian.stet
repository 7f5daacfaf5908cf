// Splits records along several keys into narrow groups that all meet a minimum size, and describes
// each by ranges and categories. This is the Mondrian algorithm for k-anonymity.

pub module

part src/calls/definitions, src/calls/laws, src/proofs/calls

import ./src/bands { Bands }
import ./src/column { Column }
import ./src/cut { is_true_obstacle }
import ./src/description as descriptions { Value, covers, has_values, is_value_for }
import ./src/labels as labelling { Glossary }
import ./src/levels { Levels }
import ./src/minimums as limits { Minimums, variety_of }
import ./src/obstacle as obstacles
import ./src/overlap as overlaps { first_overlap, have_overlap }
import ./src/partition { Cell, Leaf }
import ./src/placing { Fit }

pub type Description = descriptions.Description
pub type Term = descriptions.Term
pub type Extent = descriptions.Extent
pub type Branch = descriptions.Branch
pub type Label = labelling.Label
pub type Minimum = limits.Minimum
pub type Refusal = limits.Refusal
pub type Shortfall = limits.Shortfall
pub type Obstacle = obstacles.Obstacle

// One way of telling records apart. Make one with `ordered`, `categorical`, `banded` or `nested`.
pub type Key<Record> { pub readonly name: Text, internal reader: Reader<Record> }

internal type Reader<Record> =
  | number(fn(Record) -> Int)
  | category(fn(Record) -> Text)
  | band(fn(Record) -> Int, List<Int>)
  | path(LevelReaders<Record>)

type LevelReaders<Record> = List<fn(Record) -> Text> where it.size >= 1

// A key whose values have an order, such as an age. Groups are described by ranges of it.
pub fn ordered<Record>(take name: Text, take number_of: fn(Record) -> Int) -> Key<Record> {
  Key { name, reader: :number(number_of) }
}

// A key whose values are only alike or different, such as an office. Groups are described by the
// categories that their members have.
pub fn categorical<Record>(take name: Text, take category_of: fn(Record) -> Text) -> Key<Record> {
  Key { name, reader: :category(category_of) }
}

// An ordered key that's only cut between agreed bands, and is described by whole bands. A new band
// begins at each of `starts`, whose order and repeats don't matter.
pub fn banded<Record>(
  take name: Text,
  take number_of: fn(Record) -> Int,
  take starts: List<Int>,
) -> Key<Record> {
  Key { name, reader: :band(number_of, starts) }
}

// A key whose categories lie within each other, such as a country and then an office. It has one or
// more levels, broadest first, and is only cut at the broadest at which a group's members differ.
pub fn nested<Record>(take name: Text, take levels: List<fn(Record) -> Text>) -> Key<Record> {
  require levels.size >= 1

  Key { name, reader: :path(levels) }
}

// Asks for at least this many different answers in every group.
pub data Variety<Record> { at_least: Minimum, answer: fn(Record) -> Text }

// `members` are positions in the list of records, in ascending order. There's a reason for each
// key, in the order of the keys. Reasons can hint at the answers, so don't publish them.
pub data Group { members: List<Size>, description: Description, reasons: List<Reason> }

// Why a group wasn't split any further on one key.
pub data Reason { key: Text, obstacle: Obstacle }

pub Reason is Shown {
  fn text(self) -> Text { "{@key}: {@obstacle}" }
}

// This is enough to try every division of 14 categories.
pub const default_search_limit = 10_000

// Splits the records into groups of at least `min_size`, by cutting each group near the middle of
// the widest key that has an acceptable cut. It fails if the records as a whole fall short.
//
// `search_limit` is how many extra moves the search for one division of categories may try.
pub fn split<Record>(
  records: [Record],
  keys: [Key<Record>],
  min_size: Minimum,
  variety: Variety<Record>? = none,
  search_limit: Size = default_search_limit,
) -> List<Group> fails Refusal {
  claim terminates
  claim never panics
  claim succeeds == is_acceptable(positions(records.size), records, min_size, variety)
  claim if succeeds {
    every group in result { is_acceptable(group.members, records, min_size, variety) }
  }

  claim if succeeds {
    every group in result { are_named_in_order(keys, group.description.terms) }
  }

  claim if succeeds { each_is_in_one_group(records.size, result) }
  claim if succeeds { each_fits_its_group(records, keys, result) }
  claim if succeeds { none_fits_two(keys, result) }
  claim if succeeds { equals_stay_together(records, keys, result) }

  // Every group has a true reason for each key.
  claim if succeeds {
    asked = minimums_for(records, min_size, variety)
    columns = keys.map(key => key.column(records))
    every group in result { has_true_reasons(group, keys, columns, asked) }
  }

  // The default limit is enough for any group of up to 14 categories.
  claim if succeeds and search_limit >= default_search_limit {
    columns = keys.map(key => key.column(records))
    every group in result { only_gives_up_beyond(14, group, columns) }
  }

  minimums = minimums_for(records, min_size, variety)
  everyone = positions(records.size)
  if minimums.refusal(everyone) is some(refusal) { fail refusal }

  columns = keys.map(key => key.column(records))
  spec listed = everyone
  leaves = partition.leaves(columns, everyone, minimums, search_limit)
  groups = leaves.map(leaf => group_of(leaf, keys))
  proof groups_keep_the_members(leaves, groups, listed)
  prove every at, group in groups {
    has_true_reasons(group, keys, columns, minimums)
      and if search_limit >= default_search_limit { only_gives_up_beyond(14, group, columns) }
  } by {
    obstacles_become_reasons(leaves[at], group, keys, columns, minimums, search_limit)
  }

  prove every at, group in groups {
    every member in group.members {
      member < records.size and is_fit(records[member], keys, group.description)
    }
  } by {
    members_fit(leaves[at].cell, group, records, keys, columns)
  }

  proof fitting_keeps_equals_together(records, keys, groups)
  groups
}

// Two groups whose lines a record could both fit, because different categories have one text.
pub data Clash { first: Description, second: Description }

pub Clash is Shown {
  fn text(self) -> Text {
    "with these labels, a record could fit the lines of both `{@first}` and `{@second}`"
  }
}

// Returns a line for each of the groups of one split, which is its printed description with labels
// in place of its categories. If a category is labelled twice, the later label counts.
//
// Categories may share a text, but it fails if a record could then fit two of the lines.
pub fn labelled_lines(groups: [Group], labels: [Label]) -> List<Text> fails Clash {
  spec lines = groups.map(group => Glossary(labels).labelled(group.description))

  claim fails == are_refused(groups, lines)
  claim if succeeds {
    result.size == groups.size and every at, line in lines { result[at] == "{line}" }
  }

  claim if labels.is_empty() {
    succeeds and every at, group in groups { result[at] == "{group.description}" }
  }

  // Labels never put a record on two lines, unless it already fitted both descriptions.
  claim if succeeds { add_no_overlap(groups, lines) }

  glossary = Glossary(labels)
  labelled = groups.map(group => glossary.labelled(group.description))

  // As a `require`, this would get every caller a warning about a slow guard.
  if labelled.any(line => line.terms.size != labelled[0].terms.size) {
    panic("the groups aren't those of one split")
  }

  // If no line has changed, any overlap was in the groups as they were given, and isn't the labels'
  // fault. Once one has, every overlap is refused, even that of a group that's given twice.
  is_changed = any at, group in groups { labelled[at] != group.description }
  if is_changed and first_overlap(labelled) is some((first, second)) {
    fail Clash { first: groups[first].description, second: groups[second].description }
  }

  proof overlaps.shared_values_overlap(labelled)
  labelled.map(description => "{description}")
}

// Whether a record fits a description. It needn't be one of the records that were split.
//
// Each term is checked with the key of the same name, and keys that share a name go with its terms
// in order. Whatever the record is, this panics unless they pair off one to one, with an ordered
// or a banded key for each range, a categorical key for each list, and a nested key with as many
// levels for each branch. It's the range that decides, whatever a key's starts are.
//
// It reads through a term's categories on each call, so use `find_fits` for many records.
pub fn fits<Record>(record: Record, keys: [Key<Record>], description: Description) -> Bool {
  require keys.size == description.terms.size

  // There's only an answer if the keys are the description's.
  claim pair_off(keys, description.terms)
  claim result == is_fit_by_name(record, keys, description.terms)

  // So the claims on `split` also say how this answers, for the keys that made a description.
  claim if are_named_in_order(keys, description.terms) {
    result == is_fit(record, keys, description)
  }

  terms = description.terms

  // The keys are usually in the terms' order, and then there's no need to search for them.
  if every at, term in terms { keys[at].name == term.key and keys[at].suits(term.extent) } {
    proof names_in_order_pair_by_position(keys, terms)

    // This saves the prover a long search for each term's key.
    prove every at in 0..terms.size { has_key_of_its_kind(keys, terms, at) }

    return every at, term in terms { keys[at].fits(record, term.extent) }
  }

  // Every term is paired first, so that a record that fails on one can't hide a wrong key.
  paired = pairing_of(keys, terms)
  every at, term in terms { keys[paired[at]].fits(record, term.extent) }
}

// Returns a list for each record, with the positions of the descriptions that it fits, in ascending
// order. That's at most one, if they're from one split.
//
// It pairs keys with terms as `fits` does, and panics unless they pair off in every description.
// It's much quicker than asking `fits` about each pair, but reads every key of every record.
pub fn find_fits<Record>(
  records: [Record],
  keys: [Key<Record>],
  descriptions: [Description],
) -> List<List<Size>> {
  claim every description in descriptions { pair_off(keys, description.terms) }
  claim result.size == records.size
  claim every record_at, record in records {
    every at: Size {
      result[record_at].has(at)
        == (descriptions.get(at) is some(description)
          and is_fit_by_name(record, keys, description.terms))
    }
  }

  // Descriptions that were made by hand may list their terms in different orders.
  runs = positions(descriptions.size).group_by(at => pairing_of(keys, descriptions[at].terms))

  prove every pairing, run in runs {
    every at in run {
      at < descriptions.size and is_pairing(pairing, keys, descriptions[at].terms)
    }
  }

  var found = List<Fit>()
  for pairing, run in runs {
    invariant every fit: Fit {
      found.has(fit)
        == (is_true_fit(fit, records, keys, descriptions)
          and any done, searched in runs { not _rest.has(done) and searched.has(fit.description) })
    }

    found.append(fits_in_run(records, keys, descriptions, run, pairing))
  }

  prove every at in 0..descriptions.size {
    any _, run in runs { run.has(at) }
  }

  prove every fit: Fit {
    found.has(fit) == is_true_fit(fit, records, keys, descriptions)
  }

  placing.by_record(found, records.size)
}

// Finds the fits for a run of descriptions whose terms go with the keys in the same way.
fn fits_in_run<Record>(
  records: [Record],
  keys: [Key<Record>],
  descriptions: [Description],
  run: [Size],
  pairing: [Size],
) -> List<Fit> {
  claim if every at in run {
    at < descriptions.size and is_pairing(pairing, keys, descriptions[at].terms)
  } {
    every fit: Fit {
      result.has(fit)
        == (run.has(fit.description) and is_true_fit(fit, records, keys, descriptions))
    }
  }

  values = values_of(records, keys, pairing)
  everyone = positions(records.size)
  prove every at in 0..records.size { everyone[at] == at and everyone.has(at) }
  placing.fits_among(descriptions, run, values, everyone)
}

// Reads each record's values, in the order of the terms.
fn values_of<Record>(records: [Record], keys: [Key<Record>], pairing: [Size]) -> List<List<Value>> {
  claim result.size == records.size and every values in result { values.size == pairing.size }
  claim every place, values in result {
    every at, key_at in pairing {
      key_at < keys.size and values[at] == keys[key_at].value(records[place])
    }
  }

  claim every values in result {
    every at, key_at in pairing {
      every extent: Extent {
        if is_key_for(keys[key_at], extent) { is_value_for(values[at], extent) }
      }
    }
  }

  records.map(record => pairing.map(key_at => keys[key_at].value_of(record)))
}

// Returns the position of each term's key. It panics unless they pair off.
fn pairing_of<Record>(keys: [Key<Record>], terms: [Term]) -> List<Size> {
  require keys.size == terms.size
  claim pair_off(keys, terms) and is_pairing(result, keys, terms)

  List.filled_by(terms.size, at => position_of_key(keys, terms, at))
}

// Finds the key that goes with one term. It panics if there's none, or it's of the wrong kind.
fn position_of_key<Record>(keys: [Key<Record>], terms: [Term], term_at: Size) -> Size {
  require term_at < terms.size
  claim every key_at: Int {
    are_paired(keys, key_at, terms, term_at) == (key_at == result)
  }

  claim result < keys.size and has_key_of_its_kind(keys, terms, term_at)

  term = terms[term_at]
  var to_skip = terms[..term_at].count(other => other.key == term.key)
  for key_at, key in keys {
    if key.name != term.key { continue }
    if to_skip == 0 {
      if not key.suits(term.extent) { panic("the key {key.name} is the wrong kind for its term") }
      return key_at
    }

    to_skip -= 1
  }

  panic("the term {term.key} has no key of its own")
}

fn Key.suits(self, extent: Extent) -> Bool {
  match @reader {
    :number(_) | :band(_, _) => extent is :range(_, _) | :bands(_, _)
    :category(_) => extent is :one_of(_)
    :path(levels) => extent is :branch(branch) and branch.level_count == levels.size
  }
}

// Each arm calls `covers` itself, which is faster than making a value of any kind first.
fn Key.fits(self, record: Record, extent: Extent) -> Bool {
  claim result == covers(extent, @value(record))

  match @reader {
    :number(number_of) | :band(number_of, _) => covers(extent, :number(number_of(record)))
    :category(category_of) => covers(extent, :category(category_of(record)))
    :path(levels) => covers(extent, :path(path_of(record, levels)))
  }
}

fn Key.value_of(self, record: Record) -> Value {
  claim result == @value(record)
  claim every extent: Extent {
    if is_key_for(self, extent) { is_value_for(result, extent) }
  }

  match @reader {
    :number(number_of) | :band(number_of, _) => :number(number_of(record))
    :category(category_of) => :category(category_of(record))
    :path(levels) => :path(path_of(record, levels))
  }
}

internal fn Key.column(self, records: [Record]) -> Column {
  claim every at, record in records { result.stands_for(at, @value(record)) }
  claim @is_read_into(result)

  match @reader {
    :number(number_of) => :numbers(records.map(record => number_of(record)))
    :category(category_of) => :categories(records.map(record => category_of(record)))
    :band(number_of, starts) => :banded(Bands(starts, records.map(record => number_of(record))))
    :path(levels) => :nested(Levels(categories_by_level(records, levels)))
  }
}

fn path_of<Record>(record: Record, levels: [fn(Record) -> Text]) -> List<Text> {
  claim result.size == levels.size
  claim every at, category in result { category == category_at(at, record, levels) }

  List.filled_by(levels.size, at => category_at(at, record, levels))
}

fn categories_by_level<Record>(
  records: [Record],
  levels: [fn(Record) -> Text],
) -> List<List<Text>> {
  claim result.size == levels.size and every level in result { level.size == records.size }
  claim every at, level in result {
    every place, record in records { level[place] == category_at(at, record, levels) }
  }

  List.filled_by(levels.size, at => records.map(record => category_at(at, record, levels)))
}

// Stet can't prove the claims above if their loops call a level's function directly. Without this
// claim, `stet prove` also fails in an importer that has two functions that return categories.
fn category_at<Record>(level: Int, record: Record, levels: [fn(Record) -> Text]) -> Text {
  claim result == levels[level](record)

  levels[level](record)
}

fn positions(count: Size) -> List<Size> {
  claim result.size == count and every at, position in result { position == at }

  List.filled_by(count, position => Size(position))
}

// If variety isn't asked for, everyone gives the same answer, and one is enough.
fn minimums_for<Record>(records: [Record], size: Minimum, variety: Variety<Record>?) -> Minimums {
  claim result.size == size and result.answers.size == records.size
  claim every members: List<Size> {
    if result.has_answers_of(members) {
      result.are_met_by(members) == is_acceptable(members, records, size, variety)
    }
  }

  match variety {
    some(asked) => Minimums {
      size,
      variety: asked.at_least,
      answers: records.map(record => asked.answer(record)),
    }
    none => Minimums { size, variety: 1, answers: List.filled(records.size, "") }
  }
}

fn group_of<Record>(leaf: Leaf, keys: [Key<Record>]) -> Group {
  proved require leaf.cell.extents.size == keys.size and leaf.obstacles.size == keys.size
  claim never panics
  claim result.members == leaf.cell.members
  claim result.description.terms.size == keys.size and result.reasons.size == keys.size
  claim every at, term in result.description.terms {
    term.key == keys[at].name and term.extent == leaf.cell.extents[at]
  }

  claim every at, reason in result.reasons {
    reason.key == keys[at].name and reason.obstacle == leaf.obstacles[at]
  }

  terms =
    List.filled_by(keys.size, at => Term { key: keys[at].name, extent: leaf.cell.extents[at] })
  reasons =
    List.filled_by(keys.size, at => Reason { key: keys[at].name, obstacle: leaf.obstacles[at] })
  Group { members: leaf.cell.members, description: Description { terms }, reasons }
}
