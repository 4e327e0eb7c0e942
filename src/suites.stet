// Shares a suite's pairs out among the benchmarks that it prints.
import ./printed { Printed, Times }
import ./schedule
import ./verdicts { Finding, Pair, Policy }

// What one run of the baseline and one of the edited code printed.
pub data SuitePair { baseline: Times, candidate: Times }

// What a pair may show that finishes a benchmark with no figure.
pub table Obstacle  | reason: Str {
  only_in_candidate | "only in this version"
  only_in_baseline  | "only in the baseline"
  repeated          | "printed more than once"
  too_short         | "too short to time"
}

// One of a suite's benchmarks, with its pairs up to where it was first finished.
pub data Member { pairs: List<Pair> = [], obstacle: Obstacle? = none }

pub type Suite {
  pub readonly pair_count: Size = 0,
  pub readonly members: Map<Text, Member> = Map(),
}

// A restart goes through the saved pairs as they came, so it ends up with the same rows.
pub fn Suite.of(pairs: [SuitePair], policy: Policy) -> Suite {
  var suite = Suite {}
  for pair in pairs { suite.add(pair, policy) }
  suite
}

pub fn Suite.add(edit self, pair: SuitePair, policy: Policy) {
  @pair_count += 1
  for name in pair.baseline.keys() + pair.candidate.keys() {
    if not @members.has(name) { @members[name] = Member {} }
  }

  for name, edit member in @members {
    member.add(pair.baseline.get(name), pair.candidate.get(name), policy)
  }
}

fn Member.add(edit self, baseline: Printed?, candidate: Printed?, policy: Policy) {
  if @finding(policy).is_final { return }
  match (baseline, candidate) {
    (none, none) => {}
    (none, _) => @obstacle = :only_in_candidate
    (_, none) => @obstacle = :only_in_baseline
    (some(:repeated), _) | (_, some(:repeated)) => @obstacle = :repeated
    (some(:too_short), _) | (_, some(:too_short)) => @obstacle = :too_short
    (some(:once(before)), some(:once(after))) =>
      @pairs.push(Pair { baseline: before, candidate: after })
  }
}

fn Member.finding(self, policy: Policy) -> Finding {
  if @obstacle is none { return verdicts.judge(@pairs, policy) }
  verdicts.without_figure(@pairs.size, is_final: true)
}

// A benchmark is out of runs once its suite is, however few pairs it has of its own.
pub fn Suite.finding_of(self, member: Member, policy: Policy) -> Finding {
  finding = member.finding(policy)
  Finding { ..finding, is_final: finding.is_final or @pair_count >= policy.max_pairs }
}

// A suite competes for runs as its least clear unfinished benchmark would.
pub fn Suite.finding(self, policy: Policy) -> Finding {
  findings = @members.map((_, member) => @finding_of(member, policy))
  if schedule.least_clear(findings) is some(at) { return findings[at] }

  // Its benchmarks aren't known until its first pair.
  verdicts.without_figure(@pair_count, is_final: @pair_count > 0)
}
