// Generates surveys, with keys of all four kinds, for rules.tests.
import random
import ./plain_model { Field, Person, Survey, offices_of }

pub const ordered_and_categorical: List<Field> = [:age, :tenure, :office]
pub const all_fields: List<Field> = [:age, :tenure, :office, :pay, :place]

// Lists the sets of keys to try. The last is any two, which may be the same one twice, or all five.
pub fn field_sets(seed: u64) -> List<List<Field>> {
  drawn: List<Field> = if all_fields.get(Int(seed % 6)) is some(first) {
    [first, all_fields[Int(seed / 6 % 5)]]
  } else {
    all_fields
  }

  [[:age, :tenure], ordered_and_categorical, [:pay, :place], drawn]
}

type Headcount = Int where 0 <= it <= 60
type Spread = Int where 1 <= it <= 6
type OfficeCount = Int where 1 <= it <= 14
type Small = Int where 1 <= it <= 4

// Each key has few values, so that there are many ties.
pub data Recipe {
  seed: u64,
  headcount: Headcount,
  ages: Spread,
  tenures: Spread,
  offices: OfficeCount,
  answers: Spread,
  min_size: Spread,
  min_variety: Small,
}

// Offices and teams have namesakes in other places, and the starts may be repeated, out of order,
// or leave bands empty.
pub fn Recipe.survey(self) -> Survey {
  var rng = random.new(@seed)
  (countries, teams) = (1 + rng.below(4), 1 + rng.below(3))
  staff = List.filled_by(@headcount, _ => Person {
    age: rng.below(@ages).pow(2) - 4,
    tenure: rng.below(@tenures),
    pay: rng.below(5).pow(2) - 4 + rng.below(2),
    country: min(rng.below(countries), rng.below(countries)),
    office: min(rng.below(@offices), rng.below(@offices)),
    team: rng.below(teams),
    answer: min(rng.below(@answers), rng.below(@answers)),
  })

  starts = List.filled_by(rng.below(8), _ => rng.below(22) - 6)
  Survey { staff, min_size: @min_size, min_variety: @min_variety, starts }
}

// Generated surveys lean toward the small, and these are large enough to be cut many times.
pub fn full_survey(seed: Int) -> Survey {
  var rng = random.new(u64(seed))
  Recipe {
    seed: u64(rng.below(1_000_000)),
    headcount: 20 + rng.below(41),
    ages: 1 + rng.below(6),
    tenures: 1 + rng.below(3),
    offices: 6,
    answers: 3 + rng.below(4),
    min_size: 1 + rng.below(6),
    min_variety: 1 + rng.below(3),
  }.survey()
}

// With low minimums, groups end up with few offices, and their reasons are easy to get right. Here
// there are 7 to 14 offices, and a side needs nearly half of the staff, or most of the answers.
pub fn tight_survey(seed: Int) -> Survey {
  var rng = random.new(u64(seed)), staff = List<Person>()
  unit = 1 + rng.below(3)
  for number in 0..7 + seed % 8 {
    for _ in 0..unit * (1 + rng.below(3)) {
      staff.push(Person { office: number, answer: rng.below(6 * unit) })
    }
  }

  // No division gives both sides more answers than this.
  most_variety = Set.of(staff.map(p => p.answer))
      .keys()
      .sum(given => min(offices_of(staff.filter(p => p.answer == given)).size, 2))
    / 2
  Survey {
    staff,
    min_size: if rng.below(4) == 0 { 1 } else { staff.size / 2 - rng.below(3) / 2 },
    min_variety: if rng.below(4) == 0 { 1 } else { most_variety },
  }
}
