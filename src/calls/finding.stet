// Turns `find_fits`'s arguments into what placing.stet takes.
part of mondrian

fn all_fits<Record>(
  records: [Record],
  keys: [Key<Record>],
  descriptions: [Description],
) -> List<Fit> {
  claim every description in descriptions { pair_off(keys, description.terms) }
  claim every fit: Fit {
    result.has(fit) == is_true_fit(fit, records, keys, descriptions)
  }

  // Descriptions that were made by hand may list their terms in different orders.
  runs = positions(descriptions.size).group_by(at => pairing_of(keys, descriptions[at].terms))

  prove every pairing, run in runs {
    every at in run {
      at < descriptions.size and is_pairing(pairing, keys, descriptions[at].terms)
    }
  }

  var found = List<Fit>()
  for pairing, run in runs {
    invariant every fit: Fit {
      found.has(fit)
        == (is_true_fit(fit, records, keys, descriptions)
          and any done, searched in runs { not _rest.has(done) and searched.has(fit.description) })
    }

    found.append(fits_in_run(records, keys, descriptions, run, pairing))
  }

  prove every at in 0..descriptions.size {
    any _, run in runs { run.has(at) }
  }

  found
}

// Finds the fits for a run of descriptions whose terms go with the keys in the same way.
fn fits_in_run<Record>(
  records: [Record],
  keys: [Key<Record>],
  descriptions: [Description],
  run: [Size],
  pairing: [Size],
) -> List<Fit> {
  claim if every at in run {
    at < descriptions.size and is_pairing(pairing, keys, descriptions[at].terms)
  } {
    every fit: Fit {
      result.has(fit)
        == (run.has(fit.description) and is_true_fit(fit, records, keys, descriptions))
    }
  }

  values = values_of(records, keys, pairing)
  everyone = positions(records.size)
  prove every at in 0..records.size { everyone[at] == at and everyone.has(at) }
  placing.fits_among(descriptions, run, values, everyone)
}

// Reads each record's values, in the order of the terms.
fn values_of<Record>(records: [Record], keys: [Key<Record>], pairing: [Size]) -> List<List<Value>> {
  claim result.size == records.size and every values in result { values.size == pairing.size }
  claim every place, values in result {
    every at, key_at in pairing {
      key_at < keys.size and values[at] == keys[key_at].value(records[place])
    }
  }

  claim every values in result {
    every at, key_at in pairing {
      every extent: Extent {
        if is_key_for(keys[key_at], extent) { is_value_for(values[at], extent) }
      }
    }
  }

  records.map(record => pairing.map(key_at => keys[key_at].value_of(record)))
}
