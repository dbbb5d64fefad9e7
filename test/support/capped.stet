// Runs a script's checks within caps on time and memory.

import tasks

pub data CheckFailed { name: Text, problem: Text }

pub CheckFailed is Shown {
  fn text(self) -> LogLine { "the check {@name} failed: {@problem}" }
}

// Fails, naming the check, unless it returns true within its caps. Only the memory that the check
// itself allocates is counted.
pub fn check<E: Copy + Shown>(
  name: Str,
  cpu: Duration,
  megabytes: Int?,
  passes: concurrent fn() -> Bool fails E,
) fails CheckFailed {
  var limits = tasks.Limits { cpu: :total(cpu) }
  if megabytes is some(cap) { limits.memory = cap << 20 }

  is_right = tasks.isolated(limits, f: passes) catch e { fail CheckFailed { name, problem: "{e}" } }
  if not is_right { fail CheckFailed { name, problem: "an answer was wrong" } }
}
