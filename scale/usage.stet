// What this process has cost so far.
import unix { Process }

pub fn peak_megabytes() -> Int {
  :ok(_, _, bytes) = Process.resource_usage() else panic("the system gave no usage")
  bytes / 1_000_000
}
