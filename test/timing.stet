// Times calls for the scripts beside it.
import mondrian { Clash, Group, Key, Label }
import ./usage { cpu_time }

pub type Labelling = lines(List<Text>) | refused(Clash)

pub fn timed_labelling(
  title: Str,
  groups: [Group],
  labels: [Label],
  most_time: Duration,
) -> Labelling {
  start = cpu_time()
  labelling = Labelling.lines(mondrian.labelled_lines(groups, labels)) catch clash {
    Labelling.refused(clash)
  }

  time = cpu_time() - start
  Console.print("{title}: {groups.size} groups, {time}")
  if time > most_time { panic("those labels took too long") }
  labelling
}

// Finds the groups that each record fits, and checks that a member of a group fits just that one.
pub fn timed_fits<Record>(
  title: Str,
  records: [Record],
  keys: [Key<Record>],
  groups: [Group],
  most_time: Duration,
) -> List<List<Size>> {
  descriptions = groups.map(group => group.description)
  start = cpu_time()
  found = mondrian.find_fits(records, keys, descriptions)
  time = cpu_time() - start
  Console.print("{title}: {records.size} records in {groups.size} groups, {time}")
  if time > most_time { panic("finding the records' groups took too long") }

  for at, group in groups {
    if group.members.any(member => found[member] != [at]) { panic("a record is misplaced") }
  }

  found
}
