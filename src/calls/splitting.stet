// Turns `split`'s arguments into what partition.stet takes, and its leaves into groups.
part of mondrian

fn positions(count: Size) -> List<Size> {
  claim result.size == count and every at, position in result { position == at }

  List.filled_by(count, position => Size(position))
}

// If variety isn't asked for, everyone gives the same answer, and one is enough.
fn minimums_for<Record>(records: [Record], size: Minimum, variety: Variety<Record>?) -> Minimums {
  claim result.size == size and result.answers.size == records.size
  claim every members: List<Size> {
    if result.has_answers_of(members) {
      result.are_met_by(members) == is_acceptable(members, records, size, variety)
    }
  }

  match variety {
    some(asked) => Minimums {
      size,
      variety: asked.at_least,
      answers: records.map(record => asked.answer(record)),
    }
    none => Minimums { size, variety: 1, answers: List.filled(records.size, "") }
  }
}

fn group_of<Record>(leaf: Leaf, keys: [Key<Record>]) -> Group {
  proved require leaf.cell.extents.size == keys.size and leaf.obstacles.size == keys.size
  claim never panics
  claim result.members == leaf.cell.members
  claim result.description.terms.size == keys.size and result.reasons.size == keys.size
  claim every at, term in result.description.terms {
    term.key == keys[at].name and term.extent == leaf.cell.extents[at]
  }

  claim every at, reason in result.reasons {
    reason.key == keys[at].name and reason.obstacle == leaf.obstacles[at]
  }

  terms =
    List.filled_by(keys.size, at => Term { key: keys[at].name, extent: leaf.cell.extents[at] })
  reasons =
    List.filled_by(keys.size, at => Reason { key: keys[at].name, obstacle: leaf.obstacles[at] })
  Group { members: leaf.cell.members, description: Description { terms }, reasons }
}
