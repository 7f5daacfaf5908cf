// Puts labels in place of a description's categories.
import ./description { Branch, Description, Extent, Term }

// The text to print for a category, on keys of this name. On a nested key, `parents` are all the
// categories above it, broadest first, as the records have them.
pub data Label { key: Text, parents: List<Text> = [], category: Text, text: Text }

// Finds a label's text by its key, parents and category.
pub type Glossary { texts: Map<(Text, List<Text>, Text), Text> }

pub fn Glossary.new(labels: [Label]) -> Glossary {
  var texts = Map<(Text, List<Text>, Text), Text>()
  for label in labels {
    texts[(label.key, label.parents, label.category)] = label.text
  }

  Glossary { texts }
}

// The result is only for printing, since records don't have its categories.
pub fn Glossary.labelled(self, description: Description) -> Description {
  Description {
    terms: description.terms.map(term => Term { key: term.key, extent: @extent_for(term) }),
  }
}

fn Glossary.extent_for(self, term: Term) -> Extent {
  match term.extent {
    :range(_, _) | :bands(_, _) => term.extent
    :one_of(categories) => :one_of(@texts_for(term.key, [], categories))
    :branch(Branch { parents, categories, level_count }) => :branch(Branch {
      parents: List.filled_by(parents.size, at => @text_for(term.key, parents[..at], parents[at])),
      categories: @texts_for(term.key, parents, categories),
      level_count,
    })
  }
}

// A list that no label changes keeps its order, even in a description that was made by hand.
fn Glossary.texts_for(self, key: Str, parents: [Text], categories: [Text]) -> List<Text> {
  var texts = categories.map(category => @text_for(key, parents, category))
  if texts != categories { texts.sort() }
  texts
}

fn Glossary.text_for(self, key: Str, parents: [Text], category: Str) -> Text {
  @texts.get((key, copy parents, category)) else category
}
