import ./toy { ToyEngine }

fn attempt_six(steps: Str, jobs: Int) -> List<Attempt> {
  order: Order = [0]
  attempt_all(ToyEngine {}, script.parse("[session a]\n{steps}"), List.filled(6, order), jobs)
}

test "trials run side by side, up to the number of jobs" {
  jobs = each(1, 2, 6)
  started = Clock.monotonic()
  expect attempt_six("sleep 1", jobs).all(attempt => attempt.trial is not none)
  expect (Clock.monotonic() - started).seconds() == 6 / jobs
}

test "no trial starts after an error" {
  expect attempt_six("crash", 1).count(attempt => attempt.trial is not none) == 1
}
