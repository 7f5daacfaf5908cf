// Breaks a staff survey down by age, tenure and office, without showing a group of fewer than five
// people, or one in which everybody gave the same answer.
import mondrian { Variety }
import random

data Response { age: Int, tenure: Int, office: Text, is_happy: Bool }

fn age(response: Response) -> Int { response.age }
fn tenure(response: Response) -> Int { response.tenure }
fn office(response: Response) -> Text { response.office }
fn answer(response: Response) -> Text { "{response.is_happy}" }

// Bath has only three people, so it's never shown by itself.
fn made_up_responses() -> List<Response> {
  var rng = random.new(7)
  List.filled_by(48, at => {
    years = 21 + rng.below(42)
    Response {
      age: years,
      tenure: rng.below(years - 20),
      office: if at < 3 { "Bath" } else if at < 24 { "Leeds" } else { "York" },
      is_happy: rng.below(10) < 7,
    }
  })
}

fn main() {
  responses = made_up_responses()
  keys = [
    mondrian.ordered("age", age),
    mondrian.ordered("tenure", tenure),
    mondrian.categorical("office", office),
  ]

  groups = mondrian.split(responses, keys, min_size: 5, variety: Variety { at_least: 2, answer })
  for group in groups {
    happy = group.members.count(member => responses[member].is_happy)
    Console.print("{group.description}: {happy} of {group.members.size} are happy")
  }

  Console.print("\nFor the analyst only, why the first group wasn't split further:")
  for reason in groups[0].reasons { Console.print("  {reason}") }
}
