// Checks the rules in NOTES.md on generated surveys, from outside the package.
import mondrian { Group, Key, Obstacle, Shortfall, Variety }
import random
import ./plain_model { Field, Person, Survey, country, office, path, team, variety_of }
import ./surveys {
  Recipe, all_fields, field_sets, full_survey, ordered_and_categorical, tight_survey,
}

fn age(person: Person) -> Int { person.age }
fn tenure(person: Person) -> Int { person.tenure }
fn pay(person: Person) -> Int { person.pay }
fn answer(person: Person) -> Text { "answer {person.answer}" }

fn Survey.keys(self, fields: [Field]) -> List<Key<Person>> {
  fields.map(field => match field {
    :age => mondrian.ordered("age", age)
    :tenure => mondrian.ordered("tenure", tenure)
    :office => mondrian.categorical("office", office)
    :pay => mondrian.banded("pay", pay, @starts)
    :place => mondrian.nested("place", [country, office, team])
  })
}

fn Survey.split(self, staff: [Person], fields: [Field]) -> List<Group> {
  mondrian.split(staff, @keys(fields), @min_size, Variety { at_least: @min_variety, answer })
}

fn people_in(group: Group, staff: [Person]) -> List<Person> { group.members.map(at => staff[at]) }

fn check_rules(survey: Survey, fields: [Field]) {
  staff = survey.staff
  keys = survey.keys(fields)
  if staff.size < survey.min_size {
    shortfall = Shortfall { found: staff.size, needed: survey.min_size }
    expect survey.split(staff, fields) fails :too_few_records(shortfall)
    return
  }

  if variety_of(staff) < survey.min_variety {
    shortfall = Shortfall { found: variety_of(staff), needed: survey.min_variety }
    expect survey.split(staff, fields) fails :too_few_answers(shortfall)
    return
  }

  groups = survey.split(staff, fields)
  expect groups.flat_map(group => group.members).sorted()
    == List.filled_by(staff.size, at => Size(at))

  for group in groups {
    people = people_in(group, staff)
    expect survey.accepts(people) and group.members.is_sorted()
    expect group.description.terms.map(term => term.extent)
      == fields.map(field => survey.narrowest_extent(people, field))
    for at, field in fields {
      expect survey.obstacle(people, field) == group.reasons[at].obstacle
    }

    // Fitting depends on the keys alone, so this also keeps equal records together.
    for at, person in staff {
      expect mondrian.fits(person, keys, group.description) == group.members.has(at)
    }
  }

  for at in 0..staff.size {
    newcomer = Person { ..staff[at], age: at % 26 - 4, office: at % 14, pay: at % 23 - 8 }
    expect groups.count(group => mondrian.fits(newcomer, keys, group.description)) <= 1
  }
}

test "every rule holds, and every reason is true" (recipe: Recipe, seed: u64) {
  for fields in field_sets(seed) { check_rules(recipe.survey(), fields) }
}

test "every rule holds of full surveys" {
  seed = each(0..300)
  for fields in field_sets(u64(seed)) { check_rules(full_survey(seed), fields) }
}

test "every rule holds of many categories that are hard to divide" {
  check_rules(tight_survey(each(0..80)), ordered_and_categorical)
}

test "tight surveys leave groups of many categories, for both reasons" {
  var reasons = List<Obstacle>()
  for seed in 0..80 {
    survey = tight_survey(seed)
    if survey.split(survey.staff, ordered_and_categorical) is [whole] {
      reasons.push(whole.reasons[2].obstacle)
    }
  }

  expect reasons.count(reason => reason is :too_small) >= 5
  expect reasons.count(reason => reason is :too_alike) >= 5
}

fn check_cuts(survey: Survey, fields: [Field]) {
  staff = survey.staff
  if not survey.accepts(staff) { return }

  // Ties go to the key that's listed first, so the keys are tried both ways round.
  for order in [copy fields, fields.reversed()] {
    expect survey.split(staff, order).map(group => people_in(group, staff))
      == survey.plain_split(staff, order)
  }
}

test "all four kinds of key are cut just as the plain model cuts them" (recipe: Recipe, seed: u64) {
  for fields in field_sets(seed) { check_cuts(recipe.survey(), fields) }
}

test "full surveys are cut just as the plain model cuts them" {
  seed = each(0..300)
  for fields in field_sets(u64(seed)) { check_cuts(full_survey(seed), fields) }
}

test "tight surveys are cut just as the plain model cuts them" {
  check_cuts(tight_survey(each(0..80)), ordered_and_categorical)
}

test "a level with many categories is divided like a categorical key" {
  survey = tight_survey(each(0..40))
  check_rules(survey, [:place])
  check_cuts(survey, [:place])
}

// This doesn't ask the plain model, which could have misread the rule in the same way.
test "a group that spans two places at some level has the whole of each" {
  seed = each(0..200)
  survey = full_survey(seed)
  if not survey.accepts(survey.staff) { return }

  for group in survey.split(survey.staff, [:place]) {
    for depth in 1..=2 {
      places = Set.of(people_in(group, survey.staff).map(p => copy path(p)[..depth]))
      if places.size == 1 { continue }
      expect survey.staff.count(p => places.has(path(p)[..depth])) == group.members.size
    }
  }
}

test "the order of the records doesn't change the groups" (recipe: Recipe) {
  survey = recipe.survey()
  staff = survey.staff
  if not survey.accepts(staff) { return }

  var shuffled = copy staff, rng = random.new(recipe.seed)
  rng.shuffle(edit shuffled)
  for fields in [ordered_and_categorical, all_fields] {
    expect survey.split(shuffled, fields).map(group => (group.description, group.reasons))
      == survey.split(staff, fields).map(group => (group.description, group.reasons))
  }
}

test "changing pay within its band changes nothing" {
  seed = each(0..200)
  survey = full_survey(seed)
  if not survey.accepts(survey.staff) { return }

  var changed = copy survey.staff, rng = random.new(u64(seed))
  for edit person in changed {
    moved = Person { ..person, pay: person.pay + rng.below(11) - 5 }
    if survey.number(moved, :pay) == survey.number(person, :pay) { person.pay = moved.pay }
  }

  expect survey.split(changed, all_fields) == survey.split(survey.staff, all_fields)
}
