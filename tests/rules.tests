// Checks the rules in NOTES.md on generated surveys, from outside the package. The plain versions
// here try every cut, and share no code with it.
import mondrian { Extent, Group, Key, Minimum, Obstacle, Shortfall, Variety }
import random

data Person { age: Int, tenure: Int, office: Int, answer: Int }

fn age(person: Person) -> Int { person.age }
fn tenure(person: Person) -> Int { person.tenure }
fn office(person: Person) -> Text { "office {person.office}" }
fn answer(person: Person) -> Text { "answer {person.answer}" }

fn ordered_keys() -> List<Key<Person>> {
  [mondrian.ordered("age", age), mondrian.ordered("tenure", tenure)]
}

fn all_keys() -> List<Key<Person>> { ordered_keys() + [mondrian.categorical("office", office)] }

data Survey { staff: List<Person>, min_size: Minimum, min_variety: Minimum }

type Headcount = Int where 0 <= it <= 60
type Spread = Int where 1 <= it <= 6
type OfficeCount = Int where 1 <= it <= 14
type Small = Int where 1 <= it <= 4

// Each key has few values, so that there are many ties.
data Recipe {
  seed: u64,
  headcount: Headcount,
  ages: Spread,
  tenures: Spread,
  offices: OfficeCount,
  answers: Spread,
  min_size: Spread,
  min_variety: Small,
}

fn Recipe.survey(self) -> Survey {
  var rng = random.new(@seed)
  staff = List.filled_by(@headcount, _ => Person {
    age: rng.below(@ages).pow(2) - 4,
    tenure: rng.below(@tenures),
    office: min(rng.below(@offices), rng.below(@offices)),
    answer: min(rng.below(@answers), rng.below(@answers)),
  })

  Survey { staff, min_size: @min_size, min_variety: @min_variety }
}

fn Survey.split(self, staff: [Person], keys: [Key<Person>]) -> List<Group> {
  mondrian.split(staff, keys, @min_size, Variety { at_least: @min_variety, answer })
}

fn variety_of(people: [Person]) -> Int { Set.of(people.map(person => person.answer)).size }

fn Survey.accepts(self, people: [Person]) -> Bool {
  people.size >= @min_size and variety_of(people) >= @min_variety
}

fn people_in(group: Group, staff: [Person]) -> List<Person> { group.members.map(at => staff[at]) }

data Cut { first: List<Person>, second: List<Person> }

fn Cut.larger_size(self) -> Int { max(@first.size, @second.size) }
fn Survey.allows(self, cut: Cut) -> Bool { @accepts(cut.first) and @accepts(cut.second) }

fn cut_by(people: [Person], test: fn(Person) -> Bool) -> Cut {
  Cut { first: people.filter(p => test(p)), second: people.filter(p => not test(p)) }
}

fn number(person: Person, key: Int) -> Int {
  if key == 0 { person.age } else { person.tenure }
}

fn offices_of(people: [Person]) -> List<Int> { Set.of(people.map(p => p.office)).keys() }

fn subsets(items: [Int]) -> List<List<Int>> {
  first = items.first() else return [[]]
  rest = subsets(items[1..])
  rest + rest.map(subset => subset + [first])
}

fn every_cut(people: [Person], key: Int) -> List<Cut> {
  cuts = if key < 2 {
    values = Set.of(people.map(p => number(p, key))).keys().sorted()
    values.map(value => cut_by(people, p => number(p, key) <= value))
  } else {
    subsets(offices_of(people)).map(offices => cut_by(people, p => offices.has(p.office)))
  }

  cuts.filter(cut => not cut.first.is_empty() and not cut.second.is_empty())
}

fn Survey.obstacle(self, people: [Person], key: Int) -> Obstacle? {
  cuts = every_cut(people, key)
  if cuts.is_empty() { return :one_value }
  if cuts.all(cut => min(cut.first.size, cut.second.size) < @min_size) { return :too_small }
  if cuts.any(cut => @allows(cut)) { none } else { :too_alike }
}

fn narrowest_extents(people: [Person]) -> List<Extent> {
  ages = people.map(age).sorted()
  tenures = people.map(tenure).sorted()
  [
    :range(ages[0], ages[people.size - 1]),
    :range(tenures[0], tenures[people.size - 1]),
    :one_of(Set.of(people.map(office)).keys().sorted()),
  ]
}

fn check_rules(survey: Survey) {
  staff = survey.staff
  keys = all_keys()
  if staff.size < survey.min_size {
    shortfall = Shortfall { found: staff.size, needed: survey.min_size }
    expect survey.split(staff, keys) fails :too_few_records(shortfall)
    return
  }

  if variety_of(staff) < survey.min_variety {
    shortfall = Shortfall { found: variety_of(staff), needed: survey.min_variety }
    expect survey.split(staff, keys) fails :too_few_answers(shortfall)
    return
  }

  groups = survey.split(staff, keys)
  expect groups.flat_map(group => group.members).sorted()
    == List.filled_by(staff.size, at => Size(at))

  for group in groups {
    people = people_in(group, staff)
    expect survey.accepts(people) and group.members.is_sorted()
    expect group.description.terms.map(term => term.extent) == narrowest_extents(people)
    for key in 0..3 {
      expect survey.obstacle(people, key) == group.reasons[key].obstacle
    }

    // Fitting depends on the keys alone, so this also keeps equal records together.
    for at, person in staff {
      expect mondrian.fits(person, keys, group.description) == group.members.has(at)
    }
  }

  for at in 0..staff.size {
    newcomer = Person { ..staff[at], age: at % 26 - 4, office: at % 14 }
    expect groups.count(group => mondrian.fits(newcomer, keys, group.description)) <= 1
  }
}

test "every rule holds, and every reason is true" (recipe: Recipe) { check_rules(recipe.survey()) }

// Generated surveys lean toward the small, and these are large enough to be cut many times.
fn full_survey(seed: Int) -> Survey {
  var rng = random.new(u64(seed))
  Recipe {
    seed: u64(rng.below(1_000_000)),
    headcount: 20 + rng.below(41),
    ages: 1 + rng.below(6),
    tenures: 1 + rng.below(3),
    offices: 6,
    answers: 3 + rng.below(4),
    min_size: 1 + rng.below(6),
    min_variety: 1 + rng.below(3),
  }.survey()
}

test "every rule holds of full surveys" { check_rules(full_survey(each(0..300))) }

// With low minimums, groups end up with few offices, and their reasons are easy to get right. Here
// there are 7 to 14 offices, and a side needs nearly half of the staff, or most of the answers.
fn tight_survey(seed: Int) -> Survey {
  var rng = random.new(u64(seed)), staff = List<Person>()
  unit = 1 + rng.below(3)
  for number in 0..7 + seed % 8 {
    for _ in 0..unit * (1 + rng.below(3)) {
      staff.push(Person { age: 0, tenure: 0, office: number, answer: rng.below(6 * unit) })
    }
  }

  // No division gives both sides more answers than this.
  most_variety = Set.of(staff.map(p => p.answer))
      .keys()
      .sum(given => min(offices_of(staff.filter(p => p.answer == given)).size, 2))
    / 2
  Survey {
    staff,
    min_size: if rng.below(4) == 0 { 1 } else { staff.size / 2 - rng.below(3) / 2 },
    min_variety: if rng.below(4) == 0 { 1 } else { most_variety },
  }
}

test "every rule holds of many categories that are hard to divide" {
  check_rules(tight_survey(each(0..80)))
}

test "tight surveys leave groups of many categories, for both reasons" {
  var reasons = List<Obstacle>()
  for seed in 0..80 {
    survey = tight_survey(seed)
    if survey.split(survey.staff, all_keys()) is [whole] { reasons.push(whole.reasons[2].obstacle) }
  }

  expect reasons.count(reason => reason is :too_small) >= 5
  expect reasons.count(reason => reason is :too_alike) >= 5
}

test "the order of the records doesn't change the groups" (recipe: Recipe) {
  survey = recipe.survey()
  staff = survey.staff
  if not survey.accepts(staff) { return }

  var shuffled = copy staff, rng = random.new(recipe.seed)
  rng.shuffle(edit shuffled)
  expect survey.split(shuffled, all_keys()).map(group => (group.description, group.reasons))
    == survey.split(staff, all_keys()).map(group => (group.description, group.reasons))
}

// One number, or one category, spans nothing.
fn span(people: [Person], key: Int) -> Int {
  if key == 2 { return offices_of(people).size - 1 }
  numbers = people.map(p => number(p, key)).sorted()
  numbers[people.size - 1] - numbers[0]
}

// Deals the offices out largest first, each to the smaller side, unless its bit of `exceptions` is
// set. The smallest office has the lowest bit, so counting up moves the smallest offices first.
fn dealt(people: [Person], exceptions: Int) -> Cut {
  piles = people.group_by(office).values().sorted_by(pile => (-pile.size, office(pile[0])))
  var first = List<Int>(), lead = 0
  for at, pile in piles {
    is_exception = (exceptions >> (piles.size - 1 - at)) & 1 == 1
    if (lead <= 0) != is_exception {
      first.push(pile[0].office)
      lead += pile.size
    } else {
      lead -= pile.size
    }
  }

  cut_by(people, p => first.has(p.office))
}

fn Survey.plain_cut(self, people: [Person], key: Int) -> Cut? {
  if key < 2 {
    return every_cut(people, key).filter(cut => @allows(cut)).min_by(cut => cut.larger_size())
  }

  for exceptions in 0..1 << span(people, key) {
    cut = dealt(people, exceptions)
    if @allows(cut) { return cut }
  }

  none
}

fn Survey.plain_split(self, people: [Person], keys: [Int]) -> List<List<Person>> {
  var widest_first = keys.filter(key => span(people, key) > 0)
  widest_first.sort_with(
    (a, b) => span(people, a) * span(@staff, b) > span(people, b) * span(@staff, a)
  )
  for key in widest_first {
    if @plain_cut(people, key) is some(cut) {
      return @plain_split(cut.first, keys) + @plain_split(cut.second, keys)
    }
  }

  [copy people]
}

test "ordered keys are cut just as a plain version cuts them" (recipe: Recipe) {
  survey = recipe.survey()
  staff = survey.staff
  if not survey.accepts(staff) { return }

  expect survey.split(staff, ordered_keys()).map(group => people_in(group, staff))
    == survey.plain_split(staff, [0, 1])
}

fn check_cuts(survey: Survey) {
  staff = survey.staff
  if not survey.accepts(staff) { return }

  // Ties go to the key that's listed first, so the offices are tried at both ends.
  for order in [[0, 1, 2], [2, 1, 0]] {
    keys = order.map(key => all_keys()[key])
    expect survey.split(staff, keys).map(group => people_in(group, staff))
      == survey.plain_split(staff, order)
  }
}

test "both kinds of key are cut just as a plain version cuts them" (recipe: Recipe) {
  check_cuts(recipe.survey())
}

test "full surveys are cut just as a plain version cuts them" {
  check_cuts(full_survey(each(0..300)))
}

test "tight surveys are cut just as a plain version cuts them" {
  check_cuts(tight_survey(each(0..80)))
}
