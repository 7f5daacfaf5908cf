// Checks that asking for more variety never takes much more time or memory. For few categories and
// for many, it climbs to the most variety that two groups could have, where the search is hardest.
import mondrian { Variety }
import random
import ./usage { cpu_time, peak_megabytes }

data Visit { shop: Int, customer: Int, day: Int = 0 }

fn shop(visit: Visit) -> Text { "shop {visit.shop}" }
fn customer(visit: Visit) -> Text { "customer {visit.customer}" }
fn day(visit: Visit) -> Int { visit.day }

const visit_count = 20_000

// Each is several times what the hardest split needs.
const most_time = 3s
const most_megabytes = 100

// A customer can only count for both groups if they went to two shops.
fn most_variety(visits: [Visit]) -> Int {
  by_customer = visits.group_by(visit => visit.customer).values()
  by_customer.sum(theirs => min(Set.of(theirs.map(visit => visit.shop)).size, 2)) / 2
}

fn check(visits: [Visit], at_least: Int) {
  // The day is never cut. `stet prove` repeats the package's own claims for each script's records,
  // and can't show that `split` never panics unless the script stores a function for numbers and
  // one for categories. A program that imports the package doesn't need such a key to use it.
  keys = [mondrian.categorical("shop", shop), mondrian.ordered("day", day)]

  start = cpu_time()
  groups = mondrian.split(visits, keys, 1, Variety { at_least, answer: customer })
  time = cpu_time() - start
  megabytes = peak_megabytes()

  Console.print("  variety {at_least}: {groups.size} groups, {time}, peak {megabytes} MB")
  if time > most_time or megabytes > most_megabytes { panic("that split cost too much") }
}

fn main() {
  var rng = random.new(1)
  for shops in [14, 200, 10_000] {
    for customers in [2000, 20_000, 1_000_000] {
      Console.print("{shops} shops and {customers} customers")
      visits = List.filled_by(visit_count, _ => Visit {
        shop: rng.below(shops),
        customer: rng.below(customers),
      })

      for percent in [1, 30, 90, 100] { check(visits, most_variety(visits) * percent / 100) }
    }
  }

  // Each side is one customer short until the last shop, which only one can have. So the search
  // backs up through all the others, and finds every deal to be one that it has tried.
  Console.print("many shops with nobody new")
  regulars = List.filled_by(2 * visit_count, at => Visit { shop: at % 2, customer: at / 2 })
  others = List.filled_by(3 * visit_count, at => Visit { shop: 2 + at / 3, customer: 0 })
  last = [-1, -2].map(customer => Visit { shop: -1, customer })
  check(regulars + others + last, visit_count + 1)
}
