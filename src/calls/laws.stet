// Rules that compare two calls. An importer's proofs can use them. proved.stet has one for `split`.
part of mondrian

// If the keys have different names, their order changes neither whether they pair off with the
// terms, nor what `fits` answers.
pub proof fn key_order_is_ignored<Record>(
  record: Record,
  keys: [Key<Record>],
  shuffled: [Key<Record>],
  description: Description,
) {
  require keys.all_distinct(key => key.name), is_permutation(keys, shuffled)
  require keys.size == description.terms.size
  claim pair_off(keys, description.terms) == pair_off(shuffled, description.terms)
  claim if fits(record, keys, description) returns answer {
    if fits(record, shuffled, description) returns other { answer == other }
  }

  distinct_names_pair_by_name(keys, description.terms)
  distinct_names_pair_by_name(shuffled, description.terms)
}

// Sorting the groups doesn't change whether the labels are refused. Nor can it change a line, which
// the claims above give from just the group and the labels.
pub proof fn group_order_is_ignored(groups: [Group], shuffled: [Group], labels: [Label]) {
  require is_permutation(groups, shuffled)

  // These only say that memory lasts.
  require Glossary(labels) returns _
  require every group in groups { Glossary(labels).labelled(group.description) returns _ }
  claim if labelled_lines(groups, labels) returns _ {
    if labelled_lines(shuffled, labels) fails _ { false }
  }

  glossary = Glossary(labels)
  permutation_map(groups, shuffled, group => glossary.labelled(group.description))
  overlaps.order_is_ignored(
    groups.map(group => glossary.labelled(group.description)),
    shuffled.map(group => glossary.labelled(group.description)),
  )
}
