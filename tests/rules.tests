// Checks the rules in NOTES.md on generated surveys, from outside the package. The plain versions
// here try every cut, and share no code with it.
import mondrian { Branch, Extent, Group, Key, Minimum, Obstacle, Shortfall, Variety }
import random

data Person {
  age: Int,
  tenure: Int,
  office: Int,
  answer: Int,
  pay: Int = 0,
  country: Int = 0,
  team: Int = 0,
}

fn age(person: Person) -> Int { person.age }
fn tenure(person: Person) -> Int { person.tenure }
fn office(person: Person) -> Text { "office {person.office}" }
fn answer(person: Person) -> Text { "answer {person.answer}" }
fn pay(person: Person) -> Int { person.pay }
fn country(person: Person) -> Text { "country {person.country}" }
fn team(person: Person) -> Text { "team {person.team}" }

// Pay is banded, and place is nested.
type Field = age | tenure | office | pay | place

const plain_fields: List<Field> = [:age, :tenure, :office]
const all_fields: List<Field> = [:age, :tenure, :office, :pay, :place]

data Survey { staff: List<Person>, min_size: Minimum, min_variety: Minimum, starts: List<Int> = [] }

fn Survey.keys(self, fields: [Field]) -> List<Key<Person>> {
  fields.map(field => match field {
    :age => mondrian.ordered("age", age)
    :tenure => mondrian.ordered("tenure", tenure)
    :office => mondrian.categorical("office", office)
    :pay => mondrian.banded("pay", pay, @starts)
    :place => mondrian.nested("place", [country, office, team])
  })
}

type Headcount = Int where 0 <= it <= 60
type Spread = Int where 1 <= it <= 6
type OfficeCount = Int where 1 <= it <= 14
type Small = Int where 1 <= it <= 4

// Each key has few values, so that there are many ties.
data Recipe {
  seed: u64,
  headcount: Headcount,
  ages: Spread,
  tenures: Spread,
  offices: OfficeCount,
  answers: Spread,
  min_size: Spread,
  min_variety: Small,
}

fn Recipe.survey(self) -> Survey {
  var rng = random.new(@seed)
  staff = List.filled_by(@headcount, _ => Person {
    age: rng.below(@ages).pow(2) - 4,
    tenure: rng.below(@tenures),
    office: min(rng.below(@offices), rng.below(@offices)),
    answer: min(rng.below(@answers), rng.below(@answers)),
  })

  Survey { staff, min_size: @min_size, min_variety: @min_variety }
}

fn Survey.split(self, staff: [Person], fields: [Field]) -> List<Group> {
  mondrian.split(staff, @keys(fields), @min_size, Variety { at_least: @min_variety, answer })
}

fn variety_of(people: [Person]) -> Int { Set.of(people.map(person => person.answer)).size }

fn Survey.accepts(self, people: [Person]) -> Bool {
  people.size >= @min_size and variety_of(people) >= @min_variety
}

fn people_in(group: Group, staff: [Person]) -> List<Person> { group.members.map(at => staff[at]) }

data Cut { first: List<Person>, second: List<Person> }

fn Cut.larger_size(self) -> Int { max(@first.size, @second.size) }
fn Survey.allows(self, cut: Cut) -> Bool { @accepts(cut.first) and @accepts(cut.second) }

fn cut_by(people: [Person], test: fn(Person) -> Bool) -> Cut {
  Cut { first: people.filter(p => test(p)), second: people.filter(p => not test(p)) }
}

// For pay, this is the number of the person's band.
fn Survey.number(self, person: Person, field: Field) -> Int {
  if field is :pay { return Set.of(@starts).count(start => start <= person.pay) }
  if field is :age { person.age } else { person.tenure }
}

fn Survey.numbers(self, people: [Person], field: Field) -> List<Int> {
  Set.of(people.map(p => @number(p, field))).keys().sorted()
}

fn path(person: Person) -> List<Text> { [country(person), office(person), team(person)] }

fn categories_at(level: Int, people: [Person]) -> List<Text> {
  Set.of(people.map(p => path(p)[level])).keys().sorted()
}

// The level of a path that may be divided. The office key only has the office.
fn level_of(people: [Person], field: Field) -> Int {
  if field is :office { return 1 }
  [0, 1].first_where(level => categories_at(level, people).size > 1) else 2
}

fn offices_of(people: [Person]) -> List<Int> { Set.of(people.map(p => p.office)).keys() }

fn Survey.every_cut(self, people: [Person], field: Field) -> List<Cut> {
  cuts = if field is :office | :place {
    level = level_of(people, field)
    categories = categories_at(level, people)
    placed = people.map(p => (p, categories.find(path(p)[level]) else panic("it's listed")))
    List.filled_by(1 << categories.size, subset => Cut {
      first: placed.filter(((_, at)) => (subset >> at) & 1 == 1).map(((p, _)) => p),
      second: placed.filter(((_, at)) => (subset >> at) & 1 == 0).map(((p, _)) => p),
    })
  } else {
    @numbers(people, field).map(value => cut_by(people, p => @number(p, field) <= value))
  }

  cuts.filter(cut => not cut.first.is_empty() and not cut.second.is_empty())
}

fn Survey.obstacle(self, people: [Person], field: Field) -> Obstacle? {
  cuts = @every_cut(people, field)
  if cuts.is_empty() {
    return if field is :pay { :one_band } else { :one_value }
  }

  if cuts.all(cut => min(cut.first.size, cut.second.size) < @min_size) { return :too_small }
  if cuts.any(cut => @allows(cut)) { none } else { :too_alike }
}

fn Survey.narrowest_extent(self, people: [Person], field: Field) -> Extent {
  match field {
    :age | :tenure => {
      numbers = @numbers(people, field)
      :range(numbers[0], numbers[numbers.size - 1])
    }
    :office => :one_of(Set.of(people.map(office)).keys().sorted())
    :pay => :bands(
      @starts.filter(start => people.all(p => start <= p.pay)).max(),
      @starts.filter(start => people.all(p => start > p.pay)).min().map(start => start - 1),
    )
    :place => {
      level = level_of(people, field)
      parents = copy path(people[0])[..level]
      :branch(Branch { parents, categories: categories_at(level, people), level_count: 3 })
    }
  }
}

fn check_rules(survey: Survey, fields: [Field] = plain_fields) {
  staff = survey.staff
  keys = survey.keys(fields)
  if staff.size < survey.min_size {
    shortfall = Shortfall { found: staff.size, needed: survey.min_size }
    expect survey.split(staff, fields) fails :too_few_records(shortfall)
    return
  }

  if variety_of(staff) < survey.min_variety {
    shortfall = Shortfall { found: variety_of(staff), needed: survey.min_variety }
    expect survey.split(staff, fields) fails :too_few_answers(shortfall)
    return
  }

  groups = survey.split(staff, fields)
  expect groups.flat_map(group => group.members).sorted()
    == List.filled_by(staff.size, at => Size(at))

  for group in groups {
    people = people_in(group, staff)
    expect survey.accepts(people) and group.members.is_sorted()
    expect group.description.terms.map(term => term.extent)
      == fields.map(field => survey.narrowest_extent(people, field))
    for at, field in fields {
      expect survey.obstacle(people, field) == group.reasons[at].obstacle
    }

    // Fitting depends on the keys alone, so this also keeps equal records together.
    for at, person in staff {
      expect mondrian.fits(person, keys, group.description) == group.members.has(at)
    }
  }

  for at in 0..staff.size {
    newcomer = Person { ..staff[at], age: at % 26 - 4, office: at % 14, pay: at % 23 - 8 }
    expect groups.count(group => mondrian.fits(newcomer, keys, group.description)) <= 1
  }
}

test "every rule holds, and every reason is true" (recipe: Recipe) { check_rules(recipe.survey()) }

// Generated surveys lean toward the small, and these are large enough to be cut many times.
fn full_survey(seed: Int) -> Survey {
  var rng = random.new(u64(seed))
  Recipe {
    seed: u64(rng.below(1_000_000)),
    headcount: 20 + rng.below(41),
    ages: 1 + rng.below(6),
    tenures: 1 + rng.below(3),
    offices: 6,
    answers: 3 + rng.below(4),
    min_size: 1 + rng.below(6),
    min_variety: 1 + rng.below(3),
  }.survey()
}

test "every rule holds of full surveys" { check_rules(full_survey(each(0..300))) }

// With low minimums, groups end up with few offices, and their reasons are easy to get right. Here
// there are 7 to 14 offices, and a side needs nearly half of the staff, or most of the answers.
fn tight_survey(seed: Int) -> Survey {
  var rng = random.new(u64(seed)), staff = List<Person>()
  unit = 1 + rng.below(3)
  for number in 0..7 + seed % 8 {
    for _ in 0..unit * (1 + rng.below(3)) {
      staff.push(Person { age: 0, tenure: 0, office: number, answer: rng.below(6 * unit) })
    }
  }

  // No division gives both sides more answers than this.
  most_variety = Set.of(staff.map(p => p.answer))
      .keys()
      .sum(given => min(offices_of(staff.filter(p => p.answer == given)).size, 2))
    / 2
  Survey {
    staff,
    min_size: if rng.below(4) == 0 { 1 } else { staff.size / 2 - rng.below(3) / 2 },
    min_variety: if rng.below(4) == 0 { 1 } else { most_variety },
  }
}

test "every rule holds of many categories that are hard to divide" {
  check_rules(tight_survey(each(0..80)))
}

test "tight surveys leave groups of many categories, for both reasons" {
  var reasons = List<Obstacle>()
  for seed in 0..80 {
    survey = tight_survey(seed)
    if survey.split(survey.staff, plain_fields) is [whole] {
      reasons.push(whole.reasons[2].obstacle)
    }
  }

  expect reasons.count(reason => reason is :too_small) >= 5
  expect reasons.count(reason => reason is :too_alike) >= 5
}

test "the order of the records doesn't change the groups" (recipe: Recipe) {
  survey = recipe.survey().with_pay_and_places(recipe.seed)
  staff = survey.staff
  if not survey.accepts(staff) { return }

  var shuffled = copy staff, rng = random.new(recipe.seed)
  rng.shuffle(edit shuffled)
  for fields in [plain_fields, all_fields] {
    expect survey.split(shuffled, fields).map(group => (group.description, group.reasons))
      == survey.split(staff, fields).map(group => (group.description, group.reasons))
  }
}

// One number, band, category or path spans nothing.
fn Survey.span(self, people: [Person], field: Field) -> Int {
  if field is :office { return offices_of(people).size - 1 }
  if field is :place { return Set.of(people.map(path)).size - 1 }
  numbers = @numbers(people, field)
  numbers[numbers.size - 1] - numbers[0]
}

// Deals a level's categories out largest first, each to the smaller side, unless its bit of
// `exceptions` is set. The smallest has the lowest bit, so counting up moves the smallest first.
fn dealt(piles: [List<Person>], exceptions: Int, people: [Person]) -> Cut {
  var first = List<Person>(), lead = 0
  for at, pile in piles {
    is_exception = (exceptions >> (piles.size - 1 - at)) & 1 == 1
    if (lead <= 0) != is_exception {
      first.extend(pile)
      lead += pile.size
    } else {
      lead -= pile.size
    }
  }

  cut_by(people, p => first.has(p))
}

fn Survey.plain_cut(self, people: [Person], field: Field) -> Cut? {
  if field is not :office | :place {
    return @every_cut(people, field).filter(cut => @allows(cut)).min_by(cut => cut.larger_size())
  }

  level = level_of(people, field)
  piles = categories_at(level, people)
    .map(category => people.filter(p => path(p)[level] == category))
    .sorted_by(pile => -pile.size)
  for exceptions in 0..1 << (piles.size - 1) {
    cut = dealt(piles, exceptions, people)
    if @allows(cut) { return cut }
  }

  none
}

fn Survey.plain_split(self, people: [Person], fields: [Field]) -> List<List<Person>> {
  var widest_first = fields.filter(field => @span(people, field) > 0)
  widest_first.sort_with(
    (a, b) => @span(people, a) * @span(@staff, b) > @span(people, b) * @span(@staff, a)
  )
  for field in widest_first {
    if @plain_cut(people, field) is some(cut) {
      return @plain_split(cut.first, fields) + @plain_split(cut.second, fields)
    }
  }

  [copy people]
}

test "ordered keys are cut just as a plain version cuts them" (recipe: Recipe) {
  survey = recipe.survey()
  staff = survey.staff
  if not survey.accepts(staff) { return }

  expect survey.split(staff, [:age, :tenure]).map(group => people_in(group, staff))
    == survey.plain_split(staff, [:age, :tenure])
}

fn check_cuts(survey: Survey, fields: [Field] = plain_fields) {
  staff = survey.staff
  if not survey.accepts(staff) { return }

  // Ties go to the key that's listed first, so the keys are tried both ways round.
  for order in [copy fields, fields.reversed()] {
    expect survey.split(staff, order).map(group => people_in(group, staff))
      == survey.plain_split(staff, order)
  }
}

test "both kinds of key are cut just as a plain version cuts them" (recipe: Recipe) {
  check_cuts(recipe.survey())
}

test "full surveys are cut just as a plain version cuts them" {
  check_cuts(full_survey(each(0..300)))
}

test "tight surveys are cut just as a plain version cuts them" {
  check_cuts(tight_survey(each(0..80)))
}

// Gives the staff pay, countries and teams. Offices and teams have namesakes in other places, and
// the starts may be repeated, out of order, or leave bands empty.
fn Survey.with_pay_and_places(self, seed: u64) -> Survey {
  var rng = random.new(seed)
  (countries, teams) = (1 + rng.below(4), 1 + rng.below(3))
  staff = @staff.map(person => Person {
    ..person,
    pay: rng.below(5).pow(2) - 4 + rng.below(2),
    country: min(rng.below(countries), rng.below(countries)),
    team: rng.below(teams),
  })

  Survey { ..self, staff, starts: List.filled_by(rng.below(8), _ => rng.below(22) - 6) }
}

// Any two keys, which may be the same one twice, or all five.
fn mixed_fields(seed: u64) -> List<Field> {
  first = all_fields.get(Int(seed % 6)) else return all_fields
  [first, all_fields[Int(seed / 6 % 5)]]
}

fn check_mixed(survey: Survey, seed: u64) {
  mixed = survey.with_pay_and_places(seed)
  for fields in [mixed_fields(seed), [:pay, :place]] {
    check_rules(mixed, fields)
    check_cuts(mixed, fields)
  }
}

test "banded and nested keys keep every rule, and are cut as a plain version cuts them" (
  recipe: Recipe,
  seed: u64,
) {
  check_mixed(recipe.survey(), seed)
}

test "banded and nested keys do so in full surveys too" {
  seed = each(0..300)
  check_mixed(full_survey(seed), u64(seed))
}

test "a level with many categories is divided like a categorical key" {
  survey = tight_survey(each(0..40))
  check_rules(survey, [:place])
  check_cuts(survey, [:place])
}

test "changing pay within its band changes nothing" {
  seed = each(0..200)
  survey = full_survey(seed).with_pay_and_places(u64(seed))
  if not survey.accepts(survey.staff) { return }

  var changed = copy survey.staff, rng = random.new(u64(seed))
  for edit person in changed {
    moved = Person { ..person, pay: person.pay + rng.below(11) - 5 }
    if survey.number(moved, :pay) == survey.number(person, :pay) { person.pay = moved.pay }
  }

  expect survey.split(changed, all_fields) == survey.split(survey.staff, all_fields)
}

// This doesn't ask the plain version, which could have misread the rule in the same way.
test "a group that spans two places at some level has the whole of each" {
  seed = each(0..200)
  survey = full_survey(seed).with_pay_and_places(u64(seed))
  if not survey.accepts(survey.staff) { return }

  for group in survey.split(survey.staff, [:place]) {
    for depth in 1..=2 {
      places = Set.of(people_in(group, survey.staff).map(p => copy path(p)[..depth]))
      if places.size == 1 { continue }
      expect survey.staff.count(p => places.has(path(p)[..depth])) == group.members.size
    }
  }
}
