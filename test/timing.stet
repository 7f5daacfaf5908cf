// Times calls for the scripts beside it.
import mondrian { Clash, Group, Label }
import unix { Process }

// CPU time doesn't count a busy machine's waits.
pub fn cpu_time() -> Duration {
  :ok(user, system, _) = Process.resource_usage() else panic("can't measure this process")
  Duration.from_ms((user + system) / 1000)
}

pub type Labelling = lines(List<Text>) | refused(Clash)

pub fn timed_labelling(
  title: Str,
  groups: [Group],
  labels: [Label],
  most_time: Duration,
) -> Labelling {
  start = cpu_time()
  labelling = Labelling.lines(mondrian.labelled_lines(groups, labels)) catch clash {
    Labelling.refused(clash)
  }

  time = cpu_time() - start
  Console.print("{title}: {groups.size} groups, {time}")
  if time > most_time { panic("those labels took too long") }
  labelling
}
