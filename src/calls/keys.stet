// Reads a key's value from one record, or from all of them.
part of mondrian

internal type Reader<Record> =
  | number(fn(Record) -> Int)
  | category(fn(Record) -> Text)
  | band(fn(Record) -> Int, List<Int>)
  | path(LevelReaders<Record>)

type LevelReaders<Record> = List<fn(Record) -> Text> where it.size >= 1

// Each arm calls `covers` itself, which is faster than making a value of any kind first.
fn Key.fits(self, record: Record, extent: Extent) -> Bool {
  claim result == covers(extent, @value(record))

  match @reader {
    :number(number_of) | :band(number_of, _) => covers(extent, :number(number_of(record)))
    :category(category_of) => covers(extent, :category(category_of(record)))
    :path(levels) => covers(extent, :path(path_of(record, levels)))
  }
}

fn Key.value_of(self, record: Record) -> Value {
  claim result == @value(record)
  claim every extent: Extent {
    if is_key_for(self, extent) { is_value_for(result, extent) }
  }

  match @reader {
    :number(number_of) | :band(number_of, _) => :number(number_of(record))
    :category(category_of) => :category(category_of(record))
    :path(levels) => :path(path_of(record, levels))
  }
}

internal fn Key.column(self, records: [Record]) -> Column {
  claim every at, record in records { result.stands_for(at, @value(record)) }
  claim @is_read_into(result)

  match @reader {
    :number(number_of) => :numbers(records.map(record => number_of(record)))
    :category(category_of) => :categories(records.map(record => category_of(record)))
    :band(number_of, starts) => :banded(Bands(starts, records.map(record => number_of(record))))
    :path(levels) => :nested(Levels(categories_by_level(records, levels)))
  }
}

fn path_of<Record>(record: Record, levels: [fn(Record) -> Text]) -> List<Text> {
  claim result.size == levels.size
  claim every at, category in result { category == category_at(at, record, levels) }

  List.filled_by(levels.size, at => category_at(at, record, levels))
}

fn categories_by_level<Record>(
  records: [Record],
  levels: [fn(Record) -> Text],
) -> List<List<Text>> {
  claim result.size == levels.size and every level in result { level.size == records.size }
  claim every at, level in result {
    every place, record in records { level[place] == category_at(at, record, levels) }
  }

  List.filled_by(levels.size, at => records.map(record => category_at(at, record, levels)))
}

// Stet can't prove the claims above if their loops call a level's function directly. Without this
// claim, `stet prove` also fails in an importer that has two functions that return categories.
fn category_at<Record>(level: Int, record: Record, levels: [fn(Record) -> Text]) -> Text {
  claim result == levels[level](record)

  levels[level](record)
}
