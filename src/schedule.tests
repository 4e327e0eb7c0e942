import ./verdicts { Change, Estimate }

fn starting(pairs: Size) -> Finding {
  Finding { pairs, estimate: none, verdict: :undecided, is_final: false }
}

fn unclear(spread: Change) -> Finding {
  Finding { ..starting(20), estimate: Estimate { low: -spread, median: 0, high: spread } }
}

fn finished(spread: Change) -> Finding { Finding { ..unclear(spread), is_final: true } }

test "benchmarks take turns until each has an estimate" {
  expect least_clear([starting(3), starting(3)]) == 0
  expect least_clear([starting(4), starting(3)]) == 1
  expect least_clear([unclear(9000), starting(11)]) == 1
}

test "then the widest range goes first" {
  expect least_clear([unclear(300), unclear(900), unclear(500)]) == 1
}

test "a finished benchmark gets no runs, however wide its range" {
  expect least_clear([finished(9000), unclear(300)]) == 1
  expect least_clear([finished(9000)]) is none
  expect least_clear([]) is none
}
