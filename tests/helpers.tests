// Helpers for the tests beside it.
import mondrian { Group }
import sim
import tasks

pub fn described(groups: [Group]) -> List<Text> { groups.map(group => "{group.description}") }

// Gives each group's description, size and first reason.
pub fn summaries(groups: [Group]) -> List<Text> {
  groups.map(
    group => "{group.description} ({group.members.size}, {group.reasons[0].obstacle.name})"
  )
}

pub fn does_panic<Result>(action: fn() -> Result) -> Bool {
  sim.allow_panics(1)
  tasks.isolated(() => { _ = action() }) catch stop { return stop.reason is :panic }
  false
}
