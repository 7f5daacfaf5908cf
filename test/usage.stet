// Measures this process, for the scripts beside it.
import unix { Process }

// CPU time doesn't count a busy machine's waits.
pub fn cpu_time() -> Duration { usage().time }

pub fn peak_megabytes() -> Int { usage().megabytes }

data Usage { time: Duration, megabytes: Int }

fn usage() -> Usage {
  :ok(user, system, peak) = Process.resource_usage() else panic("can't measure this process")
  Usage { time: Duration.from_ms((user + system) / 1000), megabytes: peak / 1_000_000 }
}
