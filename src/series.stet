// What's known of one benchmark or suite for one version, and the rows that show it.
import printf
import system
import unicode
import ./samples { Pool }
import ./suites { Suite }
import ./verdicts { Change, Finding, Pair, Policy, Verdict }

pub data Series {
  name: Text,
  pool: Pool,
  pairs: Pairs,
  discarded: Size = 0,
  // Why it can't be timed.
  failure: Text? = none,
}

pub type Pairs = bench(List<Pair>) | suite(Suite)

pub fn Pairs.count(self) -> Size {
  match self {
    :bench(pairs) => pairs.size
    :suite(suite) => suite.pair_count
  }
}

pub fn Series.finding(self, policy: Policy) -> Finding {
  claim if @pairs.count() < policy.min_pairs or @failure is not none {
    result.verdict == :undecided and result.estimate is none
  }

  if @failure is not none {
    return verdicts.without_figure(@pairs.count(), is_final: true)
  }

  match @pairs {
    :bench(pairs) => verdicts.judge(pairs, policy)
    :suite(suite) => suite.finding(policy)
  }
}

// `reason` says why it can't be timed.
data Row { name: Text, finding: Finding, reason: Text? }

// A suite has a row under its own name only if it has failed.
fn Series.rows(self, policy: Policy) -> List<Row> {
  var rows = List<Row>()
  if @pairs is :suite(suite) {
    rows = suite.members.map((name, member) => Row {
      name: @full_name(name),
      finding: suite.finding_of(member, policy),
      reason: member.obstacle?.reason,
    })

    if @failure is none { return rows }
  }

  rows + [@own_row(policy)]
}

fn Series.own_row(self, policy: Policy) -> Row {
  Row { name: @name, finding: @finding(policy), reason: @failure }
}

fn Series.full_name(self, member: Str) -> Text { "{@name}/{member}" }

// A row is printed each time that it reaches a new stage, so there's none while it's starting.
pub type Stage = starting | estimated | final

fn Row.stage(self) -> Stage {
  if @finding.is_final { return :final }
  if @finding.estimate is none { :starting } else { :estimated }
}

pub fn Series.stages(self, policy: Policy) -> Map<Text, Stage> {
  Map.of(@rows(policy), row => (row.name, row.stage()))
}

// Returns the rows that have moved on from their `earlier` stages, and then any closing line.
pub fn Series.terminal_lines(
  self,
  earlier: Map<Text, Stage>,
  policy: Policy,
  name_width: Int,
) -> List<Text> {
  rows = @rows(policy)
  moved = rows.filter(row => row.stage() != (earlier.get(row.name) else :starting))
  @lines_of(moved, policy, name_width) + @closing_lines(rows, policy)
}

// Returns every row as it stands, and then any closing line.
pub fn Series.report_lines(self, policy: Policy, name_width: Int) -> List<Text> {
  rows = @rows(policy)
  if @failure is none {
    return @lines_of(rows, policy, name_width) + @closing_lines(rows, policy)
  }

  // A failed suite's unfinished benchmarks aren't still being measured, and its own row goes last.
  finished = rows.filter(row => row.name != @name and row.finding.is_final)
  @lines_of(finished, policy, name_width) + [@own_row(policy).text(@discarded, policy, name_width)]
}

fn Series.lines_of(self, rows: [Row], policy: Policy, name_width: Int) -> List<Text> {
  rows
    .sorted_by(row => system.raw_name_bytes(row.name))
    .map(row => row.text(@discarded, policy, name_width))
}

// A finished suite has one, which counts the verdicts of all of its `rows`.
fn Series.closing_lines(self, rows: [Row], policy: Policy) -> List<Text> {
  if @pairs is :bench(_) or @failure is not none or not @finding(policy).is_final { return [] }
  counts = Verdict.all.map(verdict => {
    "{rows.count(row => row.finding.verdict == verdict)} {verdict.name}"
  })

  ["  {@name}: {counts.join(", ")}"]
}

// The columns that its longest name takes.
pub fn Series.name_width(self) -> Int {
  :suite(suite) = @pairs else return @name.size
  suite.members.map((name, _) => unicode.display_width(shown(@full_name(name)))).max()
    else @name.size
}

// A printed name may have anything in it, even a terminal's escapes.
fn shown(name: Str) -> Text { printf.replace_control_chars(name) }

fn Row.text(self, discarded: Size, policy: Policy, name_width: Int) -> Text {
  var details = List<Text>()
  if @finding.estimate is some(range) {
    details.push("{percent(range.median)} ({percent(range.low)} to {percent(range.high)})")
  }

  details.push(@finding.pairs.with_noun("pair", "pairs"))
  if discarded > 0 { details.push("{discarded} discarded") }
  if @finding.verdict is :undecided { details.push(@reason else why_undecided(@finding, policy)) }
  name = unicode.pad_end(shown(@name), name_width)
  "  {name}  {@finding.verdict.name.pad_end(9)}  {details.join(", ")}"
}

fn why_undecided(finding: Finding, policy: Policy) -> Text {
  if not finding.is_final { return "still measuring" }
  if finding.estimate is some(range) and range.is_within(policy.margin) {
    "within {policy.margin}%"
  } else {
    "out of runs"
  }
}

fn percent(change: Change) -> Text {
  "{if change < 0 { "-" } else { "+" }}{change.abs() / 100}.{Int(change.abs() % 100).zero_pad(2)}%"
}
