// Turns pairs of timings into a verdict.
//
// Each pair gives one change, and the answer is a range for the median change. The range is a sign
// test's, so it assumes nothing about the shape of the noise, and a few wild timings can't move it.

// Up to three years.
pub type Micros = Int where 1 <= it <= 100_000_000_000_000

// Three years in zeptoseconds, or 10^-21 s. It keeps the arithmetic of `change` in range.
pub const max_timing: i128 = 100_000_000_000_000_000_000_000_000_000

// A time, in any unit that's the same for both sides of a pair.
pub type Timing = i128 where 1 <= it <= max_timing

// One run of the baseline and one of the edited code, made back to back.
pub data Pair { baseline: Timing, candidate: Timing }

// A change in running time, in hundredths of a percent. Below zero is faster.
pub type Change = i128 where -10_000 <= it <= max_timing * 10_000

pub type PairCount = Int where it >= 1, "has to be at least 1"
pub type Percent = Int where 0 <= it <= 99, "has to be from 0 to 99"

// A change has to be beyond `margin` to earn a verdict, since even two builds of the same sources
// can differ by a little.
pub data Policy { min_pairs: PairCount, max_pairs: PairCount, margin: Percent }
  where min_pairs <= max_pairs

pub type Verdict = faster | slower | undecided

// The median change that was seen, and the range that holds the true one with 99% confidence.
pub data Estimate { low: Change, median: Change, high: Change }

// `is_final` means that no more runs are wanted.
pub data Finding { pairs: Size, estimate: Estimate?, verdict: Verdict, is_final: Bool }

pub fn without_figure(pairs: Size, is_final: Bool) -> Finding {
  Finding { pairs, estimate: none, verdict: :undecided, is_final }
}

// The odds against chance that each end of a range has to reach.
const required_odds = 100.0

pub fn judge(pairs: [Pair], policy: Policy) -> Finding {
  claim result.pairs == pairs.size

  // Before the minimum there's no verdict, not even a figure, and measuring goes on.
  claim if pairs.size < policy.min_pairs {
    result.verdict == :undecided and result.estimate is none and not result.is_final
  }

  claim if pairs.size >= policy.max_pairs or result.verdict != :undecided { result.is_final }

  // Measuring isn't given up early, unless the change is known to be too small to matter.
  claim if result.is_final and result.verdict == :undecided and pairs.size < policy.max_pairs {
    2 * pairs.count(pair => pair.change() <= 100 * policy.margin) > pairs.size
      and 2 * pairs.count(pair => pair.change() >= -100 * policy.margin) > pairs.size
  }

  // A verdict never goes against most of the timings.
  claim if result.verdict == :faster {
    2 * pairs.count(pair => pair.candidate * 100 < pair.baseline * (100 - policy.margin))
      > pairs.size
  }

  claim if result.verdict == :slower {
    2 * pairs.count(pair => pair.candidate * 100 > pair.baseline * (100 + policy.margin))
      > pairs.size
  }

  is_spent = pairs.size >= policy.max_pairs
  found = if pairs.size >= policy.min_pairs { estimate_change(pairs) } else { none }
  estimate = found else return without_figure(pairs.size, is_final: is_spent)
  verdict = estimate.verdict(policy.margin)
  is_final = is_spent or verdict != :undecided or estimate.is_within(policy.margin)
  Finding { pairs: pairs.size, estimate, verdict, is_final }
}

fn Estimate.verdict(self, margin: Percent) -> Verdict {
  if @high < -100 * margin { :faster } else if @low > 100 * margin { :slower } else { :undecided }
}

// Whether any change is known to be too small to earn a verdict.
pub fn Estimate.is_within(self, margin: Percent) -> Bool {
  -100 * margin <= @low and @high <= 100 * margin
}

pub fn Estimate.width(self) -> i128 { @high - @low }

fn Pair.change(self) -> Change { (@candidate - @baseline) * 10_000 / @baseline }

// Returns none if there are too few pairs for even a unanimous result to be convincing.
fn estimate_change(pairs: [Pair]) -> Estimate? {
  claim if result is some(range) {
    2 * pairs.count(pair => pair.change() <= range.high) > pairs.size
      and 2 * pairs.count(pair => pair.change() >= range.low) > pairs.size
  }

  outliers = try outliers_allowed(pairs.size)
  changes = pairs.map(pair => pair.change()).sorted()
  last = changes.size - 1
  proof count_around(changes, outliers)
  proof count_around(changes, last - outliers)
  median = (changes[last / 2] + changes[changes.size / 2]) / 2
  Estimate { low: changes[outliers], median, high: changes[last - outliers] }
}

// Returns how many of `count` pairs may disagree with the rest, and leave the rest convincing.
//
// The answer is looked at after every pair, and an ordinary test would sooner or later pass by
// luck. So this uses Robbins's mixture, whose odds for k outliers are 2^count / ((count + 1) *
// C(count, k)). A fair coin has less than one chance in `required_odds` of ever reaching those
// odds.
fn outliers_allowed(count: Size) -> Size? {
  claim if result is some(outliers) { 2 * outliers < count }

  var log_odds = F64(count) * F64(2).ln() - F64(count + 1).ln()
  var allowed: Size? = none
  for outliers in 0..count / 2 {
    if log_odds < required_odds.ln() { break }
    allowed = outliers
    log_odds -= (F64(count - outliers) / F64(outliers + 1)).ln()
  }

  allowed
}

// In a sorted list, all that comes before an item is no greater, and all after it is no less.
proof fn count_around(changes: [Change], at: Int) {
  require changes.is_sorted(), 0 <= at < changes.size
  claim changes.count(change => change <= changes[at]) > at
  claim changes.count(change => change >= changes[at]) >= changes.size - at
}
