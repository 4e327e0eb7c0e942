// Shares a suite's pairs out among the benchmarks that it prints.
import ./printed { Printed, Times }
import ./schedule
import ./verdicts { Finding, Pair, Policy }

// What one run of the baseline and one of the edited code printed.
pub data SuitePair { baseline: Times, candidate: Times }

// What a pair may show that finishes a benchmark with no figure.
pub table Obstacle  | reason: Str {
  only_in_candidate | "only in this version"
  only_in_baseline  | "only in the baseline"
  repeated          | "printed more than once"
  too_short         | "too short to time"
}

// One of a suite's benchmarks, with its pairs up to where it was first finished.
pub data Member { pairs: List<Pair> = [], obstacle: Obstacle? = none }

pub type Suite {
  pub readonly pair_count: Size = 0,
  pub readonly members: Map<Text, Member> = Map(),
}
  claim every _, member in @members { member.pairs.size <= @pair_count }

// A restart goes through the saved pairs as they came, so it ends up with the same rows.
pub fn Suite.of(pairs: [SuitePair], policy: Policy) -> Suite {
  var suite = Suite {}
  for pair in pairs { suite.add(pair, policy) }
  suite
}

pub fn Suite.add(edit self, pair: SuitePair, policy: Policy) {
  claim @pair_count == old @pair_count + 1

  // A benchmark gains at most one pair, which has its own name's times from these two runs.
  claim every name, member in @members {
    earlier = (old @members).get(name) else Member {}
    member.pairs == earlier.pairs
      or gains(earlier, member, pair.baseline.get(name), pair.candidate.get(name))
  }

  // One that's finished stays as it is.
  claim every name, earlier in old @members {
    @members.get(name) is some(member) and if earlier.finding(policy).is_final { member == earlier }
  }

  @pair_count += 1
  for name in pair.baseline.keys() + pair.candidate.keys() {
    invariant every known, member in @members {
      member == ((old @members).get(known) else Member {})
    }

    invariant every known, _ in old @members { @members.has(known) }

    if not @members.has(name) { @members[name] = Member {} }
  }

  for name, edit member in @members {
    member.add(pair.baseline.get(name), pair.candidate.get(name), policy)
  }
}

spec fn gains(earlier: Member, later: Member, baseline: Printed?, candidate: Printed?) -> Bool {
  baseline is some(:once(before))
    and candidate is some(:once(after))
    and later.pairs == earlier.pairs + [Pair { baseline: before, candidate: after }]
}

fn Member.add(edit self, baseline: Printed?, candidate: Printed?, policy: Policy) {
  if @finding(policy).is_final { return }
  match (baseline, candidate) {
    (none, none) => {}
    (none, _) => @obstacle = :only_in_candidate
    (_, none) => @obstacle = :only_in_baseline
    (some(:repeated), _) | (_, some(:repeated)) => @obstacle = :repeated
    (some(:too_short), _) | (_, some(:too_short)) => @obstacle = :too_short
    (some(:once(before)), some(:once(after))) =>
      @pairs.push(Pair { baseline: before, candidate: after })
  }
}

fn Member.finding(self, policy: Policy) -> Finding {
  if @obstacle is none { return verdicts.judge(@pairs, policy) }
  verdicts.without_figure(@pairs.size, is_final: true)
}

// A benchmark is out of runs once its suite is, however few pairs it has of its own.
pub fn Suite.finding_of(self, member: Member, policy: Policy) -> Finding {
  claim result.pairs == member.pairs.size
  claim if member.pairs.size < policy.min_pairs or member.obstacle is not none {
    result.verdict == :undecided and result.estimate is none
  }

  claim if result.verdict != :undecided {
    result.verdict == verdicts.judge(member.pairs, policy).verdict
  }

  finding = member.finding(policy)
  Finding { ..finding, is_final: finding.is_final or @pair_count >= policy.max_pairs }
}

// A suite competes for runs as its least clear unfinished benchmark would.
pub fn Suite.finding(self, policy: Policy) -> Finding {
  claim result.is_final
    == (@pair_count > 0 and every _, member in @members { @finding_of(member, policy).is_final })
  claim if @pair_count >= policy.max_pairs { result.is_final }
  claim if @pair_count < policy.min_pairs {
    result.verdict == :undecided and result.estimate is none
  }

  claim every _, member in @members {
    other = @finding_of(member, policy)
    other.is_final or schedule.is_no_clearer(result, other)
  }

  claim if @pair_count > 0 and not result.is_final {
    any _, member in @members { result == @finding_of(member, policy) }
  }

  findings = @members.map((_, member) => @finding_of(member, policy))
  if schedule.least_clear(findings) is some(at) { return findings[at] }

  // Its benchmarks aren't known until its first pair.
  verdicts.without_figure(@pair_count, is_final: @pair_count > 0)
}
