// Runs a script's cases. Each returns whether its answers are right.

import tasks

pub data Failed { case: Text, reason: Text }

// Prints how long a case took, and fails if it's wrong or went over the limit.
pub fn timed<E>(case: Str, run: fn() -> Bool fails E, limit: Duration? = none) fails Failed | E {
  start = Clock.monotonic()
  if not run() { fail Failed { case, reason: "an answer is wrong" } }
  taken = Clock.monotonic() - start
  Console.print("{"{taken.ms()}".pad_start(6)} ms  {case}")
  if limit is some(most) and taken > most { fail Failed { case, reason: "it took over {most}" } }
}

// The same, for a case that's also stopped as soon as it uses too much CPU time or memory.
pub fn isolated<E: Copy>(
  case: Str,
  resources: tasks.Limits,
  run: concurrent fn() -> Bool fails E,
  limit: Duration? = none,
) {
  timed(case, () => run_within(case, resources, run), limit)
}

fn run_within<E: Copy>(
  case: Str,
  resources: tasks.Limits,
  run: concurrent fn() -> Bool fails E,
) -> Bool {
  tasks.isolated(resources, f: run) catch tasks.StopReport(report) {
    fail Failed { case, reason: "{report}" }
  }
}
