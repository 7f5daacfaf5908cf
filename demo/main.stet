// Breaks a staff survey down by age, tenure and office, without showing a group of fewer than five
// people, or one in which everybody gave the same answer. Then it does so as a report would, by
// agreed bands of age, and by region and then office.
import mondrian { Group, Variety }
import random

data Response { age: Int, tenure: Int, office: Text, is_happy: Bool }

fn age(response: Response) -> Int { response.age }
fn tenure(response: Response) -> Int { response.tenure }
fn office(response: Response) -> Text { response.office }

fn region(response: Response) -> Text {
  if response.office == "Bath" { "South" } else { "North" }
}

fn answer(response: Response) -> Text { "{response.is_happy}" }

// Bath has only three people, so it's never shown by itself.
fn made_up_responses() -> List<Response> {
  var rng = random.new(7)
  List.filled_by(48, at => {
    years = 21 + rng.below(42)
    Response {
      age: years,
      tenure: rng.below(years - 20),
      office: if at < 3 { "Bath" } else if at < 24 { "Leeds" } else { "York" },
      is_happy: rng.below(10) < 7,
    }
  })
}

fn print_rows(groups: [Group], responses: [Response]) {
  for group in groups {
    happy = group.members.count(member => responses[member].is_happy)
    Console.print("{group.description}: {happy} of {group.members.size} are happy")
  }
}

fn main() {
  responses = made_up_responses()
  keys = [
    mondrian.ordered("age", age),
    mondrian.ordered("tenure", tenure),
    mondrian.categorical("office", office),
  ]

  variety = Variety { at_least: 2, answer }
  groups = mondrian.split(responses, keys, min_size: 5, variety)
  print_rows(groups, responses)

  Console.print("\nFor the analyst only, why the first group wasn't split further:")
  for reason in groups[0].reasons { Console.print("  {reason}") }

  report_keys = [
    mondrian.banded("age", age, [30, 40, 50]),
    mondrian.nested("place", [region, office]),
  ]
  Console.print(
    "\nFor a report, which should be published instead of the rows above, and not as well:"
  )
  print_rows(mondrian.split(responses, report_keys, min_size: 5, variety), responses)
}
