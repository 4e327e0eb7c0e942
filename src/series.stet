// What's known of one benchmark for one version, and how that's reported.
import ./samples { Pool }
import ./verdicts { Change, Finding, Pair, Policy }

pub data Series {
  name: Text,
  pool: Pool,
  pairs: List<Pair>,
  discarded: Size = 0,
  // Why it can't be timed.
  failure: Text? = none,
}

pub fn Series.finding(self, policy: Policy) -> Finding {
  claim if @pairs.size < policy.min_pairs or @failure is not none {
    result.verdict == :undecided and result.estimate is none
  }

  if @failure is none { return verdicts.judge(@pairs, policy) }
  verdicts.without_figure(@pairs.size, is_final: true)
}

// A row is printed each time that a series reaches a new stage, so there's none while it's
// starting.
pub type Stage = starting | estimated | final

pub fn Series.stage(self, policy: Policy) -> Stage {
  finding = @finding(policy)
  if finding.is_final { :final } else if finding.estimate is none { :starting } else { :estimated }
}

pub fn Series.row(self, policy: Policy, name_width: Size) -> Text {
  finding = @finding(policy)
  var details = List<Text>()
  if finding.estimate is some(range) {
    details.push("{percent(range.median)} ({percent(range.low)} to {percent(range.high)})")
  }

  details.push(finding.pairs.with_noun("pair", "pairs"))
  if @discarded > 0 { details.push("{@discarded} discarded") }
  if finding.verdict is :undecided { details.push(@failure else why_undecided(finding, policy)) }
  "  {@name.pad_end(name_width)}  {finding.verdict.name.pad_end(9)}  {details.join(", ")}"
}

fn why_undecided(finding: Finding, policy: Policy) -> Text {
  if not finding.is_final { return "still measuring" }
  if finding.estimate is some(range) and range.is_within(policy.margin) {
    "within {policy.margin}%"
  } else {
    "out of runs"
  }
}

fn percent(change: Change) -> Text {
  "{if change < 0 { "-" } else { "+" }}{change.abs() / 100}.{Int(change.abs() % 100).zero_pad(2)}%"
}
