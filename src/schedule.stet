// Chooses which benchmark gets the next pair of runs.
import ./verdicts { Finding }

// Returns the position of the unfinished benchmark whose answer is least clear. One that has no
// estimate yet is less clear than any that has. Otherwise it's the one with the widest range.
pub fn least_clear(findings: [Finding]) -> Size? {
  claim (result is none) == findings.all(finding => finding.is_final)
  claim if result is some(at) { at < findings.size and not findings[at].is_final }
  claim if result is some(at) {
    every other in findings { other.is_final or is_no_clearer(findings[at], other) }
  }

  at = try findings.find_min_by(finding => clarity(finding))
  if findings[at].is_final { none } else { at }
}

pub spec fn is_no_clearer(finding: Finding, other: Finding) -> Bool {
  match (finding.estimate, other.estimate) {
    (none, none) => finding.pairs <= other.pairs
    (none, some(_)) => true
    (some(_), none) => false
    (some(chosen), some(rival)) => chosen.high - chosen.low >= rival.high - rival.low
  }
}

fn clarity(finding: Finding) -> (Int, i128) {
  if finding.is_final { return (2, 0) }
  if finding.estimate is some(estimate) { (1, -estimate.width()) } else { (0, finding.pairs) }
}
