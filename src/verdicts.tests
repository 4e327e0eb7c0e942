import random

const usual = Policy { min_pairs: 12, max_pairs: 200, margin: 2 }

// Pairs in which the baseline took 1,000 µs.
fn pairs_taking(micros: Micros, count: Size) -> List<Pair> {
  List.filled(count, Pair { baseline: 1000, candidate: micros })
}

test "the verdict comes with the minimum number of pairs, however plain it was before" {
  expect judge(pairs_taking(1, 11), usual)
    == Finding { pairs: 11, estimate: none, verdict: :undecided, is_final: false }

  estimate = Estimate { low: -5000, median: -5000, high: -5000 }
  expect judge(pairs_taking(500, 12), usual)
    == Finding { pairs: 12, estimate, verdict: :faster, is_final: true }
  expect judge(pairs_taking(2000, 12), usual).verdict == :slower
}

test "a low minimum doesn't lower the confidence" {
  eager = Policy { ..usual, min_pairs: 1 }
  expect judge(pairs_taking(500, each(0..=10)), eager).verdict == :undecided
  expect judge(pairs_taking(500, 11), eager).verdict == :faster
}

test "a change up to the margin is undecided, and needs no more runs" {
  finding = judge(pairs_taking(each(980, 1000, 1020), 12), usual)
  expect finding.verdict == :undecided and finding.is_final
  expect judge(pairs_taking(979, 12), usual).verdict == :faster
  expect judge(pairs_taking(1021, 12), usual).verdict == :slower
}

test "a wild timing delays the verdict, and doesn't sway it" {
  wild = pairs_taking(100_000_000_000_000, 1)
  expect not judge(wild + pairs_taking(900, 11), usual).is_final
  expect judge(wild + pairs_taking(900, 14), usual).estimate
    == Estimate { low: -1000, median: -1000, high: -1000 }
}

test "a split result is measured up to the maximum" {
  expect not judge(pairs_taking(500, 100) + pairs_taking(2000, 99), usual).is_final
  finding = judge(pairs_taking(500, 100) + pairs_taking(2000, 100), usual)
  expect finding.verdict == :undecided and finding.is_final
}

test "the order of the pairs doesn't matter" (pairs: List<Pair>, seed: u64) {
  all = pairs + pairs_taking(900, 12)
  var shuffled = copy all, rng = random.new(seed)
  rng.shuffle(edit shuffled)
  expect judge(shuffled, usual) == judge(all, usual)
}

// This follows every sequence of tosses, and adds up the chances of those that stop at a verdict.
test "a fair coin that's looked at after each of 1,000 tosses convinces less than 1% of the time" {
  var chance_by_heads: List<F64> = [1.0], convinced = 0.0
  for tosses in 1..=1000 {
    var next = List.filled(tosses + 1, 0.0)
    for heads, chance in chance_by_heads {
      next[heads] += chance / 2.0
      next[heads + 1] += chance / 2.0
    }

    if outliers_allowed(tosses) is some(outliers) {
      for heads, edit chance in next {
        if min(heads, tosses - heads) <= outliers { convinced += replace(edit chance, 0.0) }
      }
    }

    chance_by_heads = next
  }

  // The lower bound shows that the test isn't needlessly strict.
  expect 0.005 < convinced < 0.01
}

test "a gain of 10% is found through noise of 20%" {
  var rng = random.new(each(1..=20)), pairs = List<Pair>()
  while not judge(pairs, usual).is_final {
    pairs.push(Pair { baseline: 1000 + rng.below(200), candidate: 900 + rng.below(180) })
  }

  expect judge(pairs, usual).verdict == :faster
}

// Whether it's beyond odds of 100 to 1 that only `against` of `count` pairs disagree. This works in
// whole numbers, where the code adds up logarithms.
fn is_convincing(against: Int, count: Int) -> Bool {
  var ways: i128 = 1, outcomes: i128 = 1
  for chosen in 0..against { ways = ways * (count - chosen) / (chosen + 1) }
  for _ in 0..count { outcomes *= 2 }
  2 * against < count and outcomes >= ways * 100 * (count + 1)
}

test "every split of up to 80 pairs gets just the verdict that its odds earn" {
  for count in 12..=80 {
    for slow in 0..=count {
      expected: Verdict = if is_convincing(slow, count) {
        :faster
      } else if is_convincing(count - slow, count) {
        :slower
      } else {
        :undecided
      }

      finding = judge(pairs_taking(1100, slow) + pairs_taking(900, count - slow), usual)
      expect finding.verdict == expected and finding.is_final == (expected != :undecided)
    }
  }
}
