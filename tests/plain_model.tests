// A slow, plain model of `split`, for rules.tests. It tries every cut, and shares no code with the
// package.
import mondrian { Branch, Extent, Minimum, Obstacle }

pub data Person {
  age: Int = 0,
  tenure: Int = 0,
  pay: Int = 0,
  country: Int = 0,
  office: Int,
  team: Int = 0,
  answer: Int,
}

pub fn country(person: Person) -> Text { "country {person.country}" }
pub fn office(person: Person) -> Text { "office {person.office}" }
pub fn team(person: Person) -> Text { "team {person.team}" }

// Age and tenure are ordered, office is categorical, pay is banded, and place is nested.
pub type Field = age | tenure | office | pay | place

// `starts` are those of the pay bands.
pub data Survey {
  staff: List<Person>,
  min_size: Minimum,
  min_variety: Minimum,
  starts: List<Int> = [],
}

pub fn offices_of(people: [Person]) -> List<Int> { Set.of(people.map(p => p.office)).keys() }
pub fn variety_of(people: [Person]) -> Int { Set.of(people.map(person => person.answer)).size }

pub fn Survey.accepts(self, people: [Person]) -> Bool {
  people.size >= @min_size and variety_of(people) >= @min_variety
}

data Cut { first: List<Person>, second: List<Person> }

fn Cut.larger_size(self) -> Int { max(@first.size, @second.size) }

fn Survey.allows(self, cut: Cut) -> Bool { @accepts(cut.first) and @accepts(cut.second) }

fn cut_by(people: [Person], test: fn(Person) -> Bool) -> Cut {
  Cut { first: people.filter(p => test(p)), second: people.filter(p => not test(p)) }
}

// For pay, this is the number of the person's band.
pub fn Survey.number(self, person: Person, field: Field) -> Int {
  if field is :pay { return Set.of(@starts).count(start => start <= person.pay) }
  if field is :age { person.age } else { person.tenure }
}

fn Survey.numbers(self, people: [Person], field: Field) -> List<Int> {
  Set.of(people.map(p => @number(p, field))).keys().sorted()
}

pub fn path(person: Person) -> List<Text> { [country(person), office(person), team(person)] }

fn categories_at(level: Int, people: [Person]) -> List<Text> {
  Set.of(people.map(p => path(p)[level])).keys().sorted()
}

// The level of a path that may be divided. The office key only has the office.
fn level_of(people: [Person], field: Field) -> Int {
  if field is :office { return 1 }
  [0, 1].first_where(level => categories_at(level, people).size > 1) else 2
}

fn Survey.every_cut(self, people: [Person], field: Field) -> List<Cut> {
  cuts = if field is :office | :place {
    level = level_of(people, field)
    categories = categories_at(level, people)
    placed = people.map(p => (p, categories.find(path(p)[level]) else panic("it's listed")))
    List.filled_by(1 << categories.size, subset => Cut {
      first: placed.filter(((_, at)) => (subset >> at) & 1 == 1).map(((p, _)) => p),
      second: placed.filter(((_, at)) => (subset >> at) & 1 == 0).map(((p, _)) => p),
    })
  } else {
    @numbers(people, field).map(value => cut_by(people, p => @number(p, field) <= value))
  }

  cuts.filter(cut => not cut.first.is_empty() and not cut.second.is_empty())
}

pub fn Survey.obstacle(self, people: [Person], field: Field) -> Obstacle? {
  cuts = @every_cut(people, field)
  if cuts.is_empty() {
    return if field is :pay { :one_band } else { :one_value }
  }

  if cuts.all(cut => min(cut.first.size, cut.second.size) < @min_size) { return :too_small }
  if cuts.any(cut => @allows(cut)) { none } else { :too_alike }
}

pub fn Survey.narrowest_extent(self, people: [Person], field: Field) -> Extent {
  match field {
    :age | :tenure => {
      numbers = @numbers(people, field)
      :range(numbers[0], numbers[numbers.size - 1])
    }
    :office => :one_of(Set.of(people.map(office)).keys().sorted())
    :pay => :bands(
      @starts.filter(start => people.all(p => start <= p.pay)).max(),
      @starts.filter(start => people.all(p => start > p.pay)).min().map(start => start - 1),
    )
    :place => {
      level = level_of(people, field)
      parents = copy path(people[0])[..level]
      :branch(Branch { parents, categories: categories_at(level, people), level_count: 3 })
    }
  }
}

// One number, band, category or path spans nothing.
fn Survey.span(self, people: [Person], field: Field) -> Int {
  if field is :office { return offices_of(people).size - 1 }
  if field is :place { return Set.of(people.map(path)).size - 1 }
  numbers = @numbers(people, field)
  numbers[numbers.size - 1] - numbers[0]
}

// Deals a level's categories out largest first, each to the smaller side, unless its bit of
// `exceptions` is set. The smallest has the lowest bit, so counting up moves the smallest first.
fn dealt(piles: [List<Person>], exceptions: Int, people: [Person]) -> Cut {
  var first = List<Person>(), lead = 0
  for at, pile in piles {
    is_exception = (exceptions >> (piles.size - 1 - at)) & 1 == 1
    if (lead <= 0) != is_exception {
      first.extend(pile)
      lead += pile.size
    } else {
      lead -= pile.size
    }
  }

  cut_by(people, p => first.has(p))
}

fn Survey.plain_cut(self, people: [Person], field: Field) -> Cut? {
  if field is not :office | :place {
    return @every_cut(people, field).filter(cut => @allows(cut)).min_by(cut => cut.larger_size())
  }

  level = level_of(people, field)
  piles = categories_at(level, people)
    .map(category => people.filter(p => path(p)[level] == category))
    .sorted_by(pile => -pile.size)
  for exceptions in 0..1 << (piles.size - 1) {
    cut = dealt(piles, exceptions, people)
    if @allows(cut) { return cut }
  }

  none
}

pub fn Survey.plain_split(self, people: [Person], fields: [Field]) -> List<List<Person>> {
  var widest_first = fields.filter(field => @span(people, field) > 0)
  widest_first.sort_with(
    (a, b) => @span(people, a) * @span(@staff, b) > @span(people, b) * @span(@staff, a)
  )
  for field in widest_first {
    if @plain_cut(people, field) is some(cut) {
      return @plain_split(cut.first, fields) + @plain_split(cut.second, fields)
    }
  }

  [copy people]
}
