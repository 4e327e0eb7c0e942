import random

const usual = Policy { min_pairs: 12, max_pairs: 20, margin: 2 }

// Each word of `run` is a name and a time, as in a=10. A time of 0 is too short.
fn times_of(run: Str) -> Times {
  var reader = printed.Reader.new()
  for word in run.words() { reader.add("lull-time {word.replace("=", " ")} ms\n") }
  reader.finish().times()
}

fn pairs_of(baseline: Str, candidate: Str, count: Size = 1) -> List<SuitePair> {
  List.filled(count, SuitePair { baseline: times_of(baseline), candidate: times_of(candidate) })
}

fn Suite.finding_for(self, name: Str, policy: Policy = usual) -> Finding {
  @finding_of(@members.get(name) else panic("{name} wasn't printed"), policy)
}

test "each name is compared with itself, wherever it's printed" {
  suite = Suite.of(pairs_of("a=10 b=1000", "b=500 a=20", 12), usual)
  expect suite.finding_for("a").verdict == :slower and suite.finding_for("b").verdict == :faster
  expect suite.finding(usual).is_final
}

test "a pair finishes a benchmark for the first reason that applies" {
  (baseline, candidate, reason) = each(
    ("", each("b=1", "b=0", "b=1 b=1"), "only in this version"),
    (each("b=1", "b=0", "b=1 b=1"), "", "only in the baseline"),
    ("b=1 b=1", each("b=1", "b=0"), "printed more than once"),
    (each("b=1", "b=0"), "b=0 b=0", "printed more than once"),
    ("b=0", each("b=1", "b=0"), "too short to time"),
    ("b=1", "b=0", "too short to time"),
  )

  good = pairs_of("a=1 b=1", "a=2 b=2", 3)
  suite = Suite.of(good + pairs_of("a=1 {baseline}", "a=2 {candidate}") + good, usual)
  expect suite.members.get("b")?.obstacle?.reason == reason
  expect suite.finding_for("b")
    == Finding { pairs: 3, estimate: none, verdict: :undecided, is_final: true }
  expect suite.finding_for("a").pairs == 7 and not suite.finding(usual).is_final
}

test "a finished benchmark stands, and its later times serve a higher minimum" {
  pairs = pairs_of("a=10", "a=20", 14) + pairs_of("a=10", "b=1")
  expect Suite.of(pairs, usual).finding_for("a") == Suite.of(pairs[..12], usual).finding_for("a")

  strict = Policy { ..usual, min_pairs: 14 }
  finding = Suite.of(pairs, strict).finding_for("a", strict)
  expect finding.pairs == 14 and finding.verdict == :slower
}

test "a benchmark that's seldom printed has only its own pairs, and runs out with its suite" {
  pairs = pairs_of("a=1 b=1", "a=2 b=2", 5) + pairs_of("a=1", "a=2", 15)
  unclear = Finding { pairs: 5, estimate: none, verdict: :undecided, is_final: false }
  expect Suite.of(pairs[..19], usual).finding(usual) == unclear

  suite = Suite.of(pairs, usual)
  expect suite.finding_for("b") == Finding { ..unclear, is_final: true }
  expect suite.finding(usual).is_final
}

test "a suite is as unclear as its least clear unfinished benchmark" {
  turns = pairs_of("a=10 b=10 c=10", "a=9 b=5 c=20") + pairs_of("a=10 b=10 c=10", "a=11 b=15 c=90")
  suite = Suite.of(List.filled(6, turns).flat_map(turn => turn), usual)
  expect suite.finding(usual) == suite.finding_for("b")
  expect Suite.of([], usual).finding(usual)
    == Finding { pairs: 0, estimate: none, verdict: :undecided, is_final: false }
}

// The ticket's rule for one name, from the times that each side printed in each pair.
fn model(pairs: [(List<Int>, List<Int>)], policy: Policy) -> (List<Pair>, Str?) {
  var gained = List<Pair>()
  for (before, after) in pairs {
    if verdicts.judge(gained, policy).is_final { break }
    if before.is_empty() and after.is_empty() { continue }
    if before.is_empty() { return (gained, "only in this version") }
    if after.is_empty() { return (gained, "only in the baseline") }
    if before.size + after.size > 2 { return (gained, "printed more than once") }
    if before[0] == 0 or after[0] == 0 { return (gained, "too short to time") }
    millisecond: i128 = 1_000_000_000_000_000_000
    gained.push(Pair { baseline: millisecond * before[0], candidate: millisecond * after[0] })
  }

  (gained, none)
}

// Oddities are rare, so that many benchmarks get as far as a verdict.
fn draw_times(edit rng: random.Rng, typical: Int) -> List<Int> {
  match rng.below(150) {
    0 => []
    1 => [0]
    2 => [typical, rng.below(2)]
    else => [typical + rng.below(30)]
  }
}

test "each benchmark ends up as a plain model of it alone does" (seed: u64) {
  var rng = random.new(seed), pairs = List<SuitePair>()
  var drawn = Map<Text, List<(List<Int>, List<Int>)>>()
  for _ in 0..rng.below(30) {
    var runs: [Text; 2] = ["z=1", "z=1"]
    for (name, typical) in [("a", 50), ("b", 100), ("c", 120)] {
      if rng.below(5) == 0 { continue }
      sides = [draw_times(edit rng, 100), draw_times(edit rng, typical)]
      drawn.get_or_insert(name, []).push((sides[0], sides[1]))
      for side, times in sides {
        for time in times { runs[side].add(" {name}={time}") }
      }
    }

    pairs.extend(pairs_of(runs[0], runs[1]))
  }

  suite = Suite.of(pairs, usual)
  for name, times in drawn {
    member = suite.members.get(name) else Member {}
    expect (member.pairs, member.obstacle?.reason) == model(times, usual)
  }
}
