import ./verdicts { Micros }

const policy = Policy { min_pairs: 12, max_pairs: 14, margin: 2 }

// The baseline took 10,000 µs each time.
fn series_of(pool: Pool, timings: [Micros], repeats: Size) -> Series {
  pairs = List.filled(repeats, timings.map(candidate => Pair { baseline: 10_000, candidate }))
  Series { name: "parse", pool, pairs: pairs.flat_map(round => round) }
}

test "a row has the verdict, the change and its range" (pool: Pool) {
  expect series_of(pool, [6900, 7000, 7105], 4).row(policy, 7)
    == "  parse    faster     -30.00% (-31.00% to -28.95%), 12 pairs"
  expect Series { ..series_of(pool, [25_000], 12), discarded: 3 }.row(policy, 5)
    == "  parse  slower     +150.00% (+150.00% to +150.00%), 12 pairs, 3 discarded"
}

test "a row is exact for timings that are as far apart as can be" (pool: Pool) {
  pairs = List.filled(12, Pair { baseline: 1, candidate: verdicts.max_timing })
  change = "+{"9".repeat(29)}00.00%"
  expect Series { name: "parse", pool, pairs }.row(policy, 5)
    == "  parse  slower     {change} ({change} to {change}), 12 pairs"
}

test "an undecided row says why" (pool: Pool) {
  expect series_of(pool, [9995, 10_005], 6).row(policy, 5)
    == "  parse  undecided  +0.00% (-0.05% to +0.05%), 12 pairs, within 2%"
  expect series_of(pool, [9000, 11_000], 6).row(policy, 5).ends_with("12 pairs, still measuring")
  expect series_of(pool, [9000, 11_000], 7).row(policy, 5).ends_with("14 pairs, out of runs")
  expect Series { ..series_of(pool, [5000], 1), failure: "it exited with 1" }.row(policy, 5)
    == "  parse  undecided  1 pair, it exited with 1"
}

test "a row has no verdict and no figure before the minimum" (pool: Pool) {
  row = series_of(pool, [each(5000, 20_000)], each(0..20))
    .row(Policy { min_pairs: 20, max_pairs: 20, margin: 2 }, 5)
  expect row.starts_with("  parse  undecided  ") and not row.contains("%")
}

test "a series goes through its stages" (pool: Pool) {
  expect [5, 6, 7].map(repeats => series_of(pool, [9000, 11_000], repeats).stage(policy))
    == [:starting, :estimated, :final]
}
