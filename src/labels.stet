// Puts labels in place of a description's categories.
import ./description { Branch, Description, Extent, Term, Value, covers }

// The text to print for a category, on keys of this name. On a nested key, `parents` are all the
// categories above it, broadest first, as the records have them.
pub data Label { key: Text, parents: List<Text> = [], category: Text, text: Text }

// Finds a label's text by its key, parents and category.
pub type Glossary { texts: Map<(Text, List<Text>, Text), Text> }

pub fn Glossary.new(labels: [Label]) -> Glossary {
  claim result.is_of(labels)

  var texts = Map<(Text, List<Text>, Text), Text>()
  for at, label in labels {
    invariant every entry: (Text, List<Text>, Text) {
      texts.get(entry) == last_label(labels[..at], entry.0, entry.1, entry.2)
    }

    texts[(label.key, label.parents, label.category)] = label.text
  }

  Glossary { texts }
}

// The result is only for printing, since records don't have its categories.
pub fn Glossary.labelled(self, description: Description) -> Description {
  claim result.terms.size == description.terms.size
  claim every at, term in description.terms {
    result.terms[at].key == term.key and @is_labelled(result.terms[at].extent, term)
  }

  claim if @has_no_labels() { result == description }

  Description {
    terms: description.terms.map(term => Term { key: term.key, extent: @extent_for(term) }),
  }
}

fn Glossary.extent_for(self, term: Term) -> Extent {
  claim @is_labelled(result, term)
  claim if @has_no_labels() { result == term.extent }

  match term.extent {
    :range(_, _) | :bands(_, _) => term.extent
    :one_of(categories) => :one_of(@texts_for(term.key, [], categories))
    :branch(Branch { parents, categories, level_count }) => :branch(Branch {
      parents: List.filled_by(parents.size, at => @text_for(term.key, parents[..at], parents[at])),
      categories: @texts_for(term.key, parents, categories),
      level_count,
    })
  }
}

// A list that no label changes keeps its order, even in a description that was made by hand.
fn Glossary.texts_for(self, key: Str, parents: [Text], categories: [Text]) -> List<Text> {
  claim @are_labelled(result, key, parents, categories)
  claim if @has_no_labels() { result == categories }

  var texts = categories.map(category => @text_for(key, parents, category))
  if texts != categories { texts.sort() }
  texts
}

fn Glossary.text_for(self, key: Str, parents: [Text], category: Str) -> Text {
  claim every labels: List<Label> {
    if @is_of(labels) {
      result == (last_label(labels, key, parents, category) else category)
    }
  }

  @texts.get((key, copy parents, category)) else category
}

spec fn last_label(labels: [Label], key: Str, parents: [Text], category: Str) -> Text? {
  last = labels.last() else return none
  if last.key == key and last.parents == parents and last.category == category { return last.text }
  last_label(labels[..labels.size - 1], key, parents, category)
}

pub spec fn Glossary.is_of(self, labels: [Label]) -> Bool {
  every entry: (Text, List<Text>, Text) {
    @texts.get(entry) == last_label(labels, entry.0, entry.1, entry.2)
  }
}

pub spec fn Glossary.has_no_labels(self) -> Bool { @is_of([]) }

pub spec fn Glossary.is_labelled(self, extent: Extent, term: Term) -> Bool {
  match term.extent {
    :range(_, _) | :bands(_, _) => extent == term.extent
    :one_of(codes) => extent is :one_of(texts) and @are_labelled(texts, term.key, [], codes)
    :branch(codes) => extent is :branch(texts)
      and texts.level_count == codes.level_count
      and texts.parents.size == codes.parents.size
      and @are_labelled(texts.categories, term.key, codes.parents, codes.categories)
      and every at, code in codes.parents {
        texts.parents[at] == @text_for(term.key, codes.parents[..at], code)
      }
  }
}

spec fn Glossary.are_labelled(
  self,
  texts: [Text],
  key: Str,
  parents: [Text],
  codes: [Text],
) -> Bool {
  is_permutation(texts, codes.map(code => @text_for(key, parents, code)))
    and (texts == codes or texts.is_sorted())
}

// A record's value, as a reader who only knows the labels would give it.
spec fn Glossary.reads_as(self, key: Str, value: Value, read_value: Value) -> Bool {
  match value {
    :number(_) => read_value == value
    :category(code) => read_value is :category(text) and text == @text_for(key, [], code)
    :path(codes) => read_value is :path(texts)
      and texts.size == codes.size
      and every at, code in codes { texts[at] == @text_for(key, codes[..at], code) }
  }
}

// A record that fits a description also fits its line, once its own categories are labelled.
pub proof fn what_fits_a_term_fits_its_labels(
  glossary: Glossary,
  term: Term,
  extent: Extent,
  value: Value,
  read_value: Value,
) {
  require glossary.is_labelled(extent, term), glossary.reads_as(term.key, value, read_value)
  claim if covers(term.extent, value) { covers(extent, read_value) }
}
