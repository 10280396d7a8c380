// Measures what this process costs.
import unix { Process }

pub fn peak_megabytes() -> Int {
  :ok(_, _, bytes) = Process.resource_usage() else panic("the system gave no usage")
  bytes / 1_000_000
}

// Returns the least processor time that each job takes in a few turns. Unlike one run by the clock,
// that hardly depends on what else the computer is doing.
pub fn time_both(first: fn(), second: fn()) -> (Duration, Duration) {
  var least = (time(first), time(second))
  for _ in 0..4 {
    least = (min(least.0, time(first)), min(least.1, time(second)))
  }

  least
}

fn time(job: fn()) -> Duration {
  start = processor_time()
  job()
  processor_time() - start
}

pub fn processor_time() -> Duration {
  :ok(user, system, _) = Process.resource_usage() else panic("the system gave no usage")
  1us * (user + system)
}
