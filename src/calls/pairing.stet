// Pairs keys with a description's terms, for `fits` and `find_fits`.
part of mondrian

// Returns the position of each term's key. It panics unless they pair off.
fn pairing_of<Record>(keys: [Key<Record>], terms: [Term]) -> List<Size> {
  require keys.size == terms.size
  claim pair_off(keys, terms) and is_pairing(result, keys, terms)

  List.filled_by(terms.size, at => position_of_key(keys, terms, at))
}

// Finds the key that goes with one term. It panics if there's none, or it's of the wrong kind.
fn position_of_key<Record>(keys: [Key<Record>], terms: [Term], term_at: Size) -> Size {
  require term_at < terms.size
  claim every key_at: Int {
    are_paired(keys, key_at, terms, term_at) == (key_at == result)
  }

  claim result < keys.size and has_key_of_its_kind(keys, terms, term_at)

  term = terms[term_at]
  var to_skip = terms[..term_at].count(other => other.key == term.key)
  for key_at, key in keys {
    if key.name != term.key { continue }
    if to_skip == 0 {
      if not key.suits(term.extent) { panic("the key {key.name} is the wrong kind for its term") }
      return key_at
    }

    to_skip -= 1
  }

  panic("the term {term.key} has no key of its own")
}

fn Key.suits(self, extent: Extent) -> Bool {
  match @reader {
    :number(_) | :band(_, _) => extent is :range(_, _) | :bands(_, _)
    :category(_) => extent is :one_of(_)
    :path(levels) => extent is :branch(branch) and branch.level_count == levels.size
  }
}
