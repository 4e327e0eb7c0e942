import ./printed
import ./verdicts { Micros }

const policy = Policy { min_pairs: 12, max_pairs: 14, margin: 2 }

// The baseline took 10,000 µs each time.
fn series_of(pool: Pool, timings: [Micros], repeats: Size) -> Series {
  pairs = List.filled(repeats, timings.map(candidate => Pair { baseline: 10_000, candidate }))
  Series { name: "parse", pool, pairs: :bench(pairs.flat_map(round => round)) }
}

fn Series.row(self, limits: Policy, name_width: Size) -> Text {
  @rows(limits)[0].text(@discarded, limits, name_width)
}

test "a row has the verdict, the change and its range" (pool: Pool) {
  expect series_of(pool, [6900, 7000, 7105], 4).row(policy, 7)
    == "  parse    faster     -30.00% (-31.00% to -28.95%), 12 pairs"
  expect Series { ..series_of(pool, [25_000], 12), discarded: 3 }.row(policy, 5)
    == "  parse  slower     +150.00% (+150.00% to +150.00%), 12 pairs, 3 discarded"
}

test "a row is exact for timings that are as far apart as can be" (pool: Pool) {
  pairs = List.filled(12, Pair { baseline: 1, candidate: verdicts.max_timing })
  change = "+{"9".repeat(29)}00.00%"
  expect Series { name: "parse", pool, pairs: :bench(pairs) }.row(policy, 5)
    == "  parse  slower     {change} ({change} to {change}), 12 pairs"
}

test "an undecided row says why" (pool: Pool) {
  expect series_of(pool, [9995, 10_005], 6).row(policy, 5)
    == "  parse  undecided  +0.00% (-0.05% to +0.05%), 12 pairs, within 2%"
  expect series_of(pool, [9000, 11_000], 6).row(policy, 5).ends_with("12 pairs, still measuring")
  expect series_of(pool, [9000, 11_000], 7).row(policy, 5).ends_with("14 pairs, out of runs")
  expect Series { ..series_of(pool, [5000], 1), failure: "it exited with 1" }.row(policy, 5)
    == "  parse  undecided  1 pair, it exited with 1"
}

test "a row has no verdict and no figure before the minimum" (pool: Pool) {
  row = series_of(pool, [each(5000, 20_000)], each(0..20))
    .row(Policy { min_pairs: 20, max_pairs: 20, margin: 2 }, 5)
  expect row.starts_with("  parse  undecided  ") and not row.contains("%")
}

test "a series goes through its stages" (pool: Pool) {
  expect [5, 6, 7].map(
    repeats => series_of(pool, [9000, 11_000], repeats).stages(policy).values()[0]
  ) == [:starting, :estimated, :final]
}

// A suite whose one pair had each of these names in the baseline alone.
fn suite_of(pool: Pool, names: [List<u8>]) -> Series {
  baseline = Map.of(names, name => (system.decode_file_name(name), printed.Printed.repeated))
  pairs = [suites.SuitePair { baseline, candidate: Map() }]
  Series { name: "s", pool, pairs: :suite(Suite.of(pairs, policy)) }
}

test "a suite's rows are sorted by their names' bytes, line up and are safe to show" (pool: Pool) {
  names: List<Text> = ["世界", "é", "b\u{1b}c", "a9", "a10", "Z"]
  series = suite_of(pool, names.map(name => concat([name])) + [[0x80]])
  rest = "  undecided  0 pairs, only in the baseline"
  expect series.terminal_lines(Map(), policy, series.name_width()) == [
    "  s/Z   {rest}",
    "  s/a10 {rest}",
    "  s/a9  {rest}",
    "  s/b\u{fffd}c {rest}",
    "  s/\u{fffd}   {rest}",
    "  s/é   {rest}",
    "  s/世界{rest}",
    "  s: 0 faster, 0 slower, 7 undecided",
  ]
}

test "a suite that fails gets a row of its own, in place of the closing line" (pool: Pool) {
  series = suite_of(pool, [['a']])
  expect Series { ..series, failure: "it exited with 1" }.terminal_lines(
    series.stages(policy),
    policy,
    3,
  ) == ["  s    undecided  1 pair, it exited with 1"]
}

test "a benchmark has a standing row from before its first pair" (pool: Pool) {
  expect series_of(pool, [5000], 0).report_lines(policy, 5)
    == ["  parse  undecided  0 pairs, still measuring"]
  expect Series { ..series_of(pool, [5000], 3), failure: "it exited with 1" }.report_lines(
    policy,
    5,
  ) == ["  parse  undecided  3 pairs, it exited with 1"]
}

// In each pair, b is only in the baseline and a takes twice as long.
fn suite_after(pool: Pool, pair_count: Size) -> Series {
  pair = suites.SuitePair {
    baseline: Map.of_pairs([("b", :once(10)), ("a", :once(10))]),
    candidate: Map.of_pairs([("a", :once(20))]),
  }

  Series { name: "s", pool, pairs: :suite(Suite.of(List.filled(pair_count, pair), policy)) }
}

const b_is_gone = "  s/b  undecided  0 pairs, only in the baseline"

test "a suite's standing rows are all of them, with a closing line once it's finished" (
  pool: Pool,
) {
  expect suite_after(pool, 0).report_lines(policy, 3).is_empty()
  expect suite_after(pool, 3).report_lines(policy, 3)
    == ["  s/a  undecided  3 pairs, still measuring", b_is_gone]
  expect suite_after(pool, 12).report_lines(policy, 3) == [
    "  s/a  slower     +100.00% (+100.00% to +100.00%), 12 pairs",
    b_is_gone,
    "  s: 0 faster, 1 slower, 1 undecided",
  ]
}

test "a failed suite's standing rows are the finished ones, and then its own" (pool: Pool) {
  expect Series { ..suite_after(pool, 3), failure: "it exited with 1" }.report_lines(policy, 3)
    == [b_is_gone, "  s    undecided  3 pairs, it exited with 1"]
}
