// Splits records along several keys into narrow groups that all meet a minimum size.

pub module

import ./src/column { Column }
import ./src/description as descriptions { Value, covers }

pub type Description = descriptions.Description
pub type Term = descriptions.Term
pub type Extent = descriptions.Extent

// One way of telling records apart. Make one with `ordered` or `categorical`.
pub type Key<Record> { pub readonly name: Text, reader: Reader<Record> }

type Reader<Record> = number(fn(Record) -> Int) | category(fn(Record) -> Text)

// A key whose values have an order, such as an age. Groups are described by ranges of it.
pub fn ordered<Record>(take name: Text, take number_of: fn(Record) -> Int) -> Key<Record> {
  Key { name, reader: :number(number_of) }
}

// A key whose values are only alike or different, such as an office. Groups are described by the
// categories that their members have.
pub fn categorical<Record>(take name: Text, take category_of: fn(Record) -> Text) -> Key<Record> {
  Key { name, reader: :category(category_of) }
}

// Whether a record fits a description that was made with these keys. It needn't be one of the
// records that were split.
pub fn fits<Record>(record: Record, keys: [Key<Record>], description: Description) -> Bool {
  require keys.size == description.terms.size

  every at, term in description.terms { covers(term.extent, keys[at].value(record)) }
}

fn Key.value(self, record: Record) -> Value {
  match @reader {
    :number(number_of) => :number(number_of(record))
    :category(category_of) => :category(category_of(record))
  }
}

fn Key.column(self, records: [Record]) -> Column {
  match @reader {
    :number(number_of) => :numbers(records.map(record => number_of(record)))
    :category(category_of) => :categories(records.map(record => category_of(record)))
  }
}
