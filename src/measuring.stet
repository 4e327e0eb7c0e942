// Gives a series its pairs: those that were saved for it, and then new ones, which it saves.
import ./lookout { Lookout }
import ./pairing { Attempt, Kind }
import ./samples { Pool }
import ./series { Pairs, Series }
import ./setups { Benchmark, Setup }
import ./shell { Job }
import ./sources { Version }
import ./suites { Suite }
import ./warnings { Warnings }

pub fn load_series(benchmark: Benchmark, version: Version, setup: Setup) -> Series {
  claim if succeeds {
    result.pool.baseline == setup.baseline.version()
      and result.pool.candidate == version
      and result.pool.build_line == setup.settings.build_line
      and result.pool.benchmark_line == benchmark.line
  }

  // A series starts with the pairs that were saved for its own pool, and no others.
  claim if succeeds and result.pairs is :bench(pairs) {
    last samples.load(_, pool) returned loaded and pool == result.pool and loaded == pairs
  }

  claim if succeeds and result.pairs is :suite(suite) {
    last samples.load_suite_pairs(_, pool) returned loaded
      and pool == result.pool
      and last Suite.of(pairs, _) returned made
      and pairs == loaded
      and made == suite
  }

  claim if succeeds { result.pairs.kind() == benchmark.kind }

  pool = Pool {
    baseline: setup.baseline.version(),
    candidate: version,
    build_line: setup.settings.build_line,
    benchmark_line: benchmark.line,
  }

  folder = setup.workspace.samples()
  pairs: Pairs = match benchmark.kind {
    :bench => :bench(samples.load(folder, pool))
    :suite => :suite(Suite.of(samples.load_suite_pairs(folder, pool), setup.settings.policy))
  }

  Series { name: benchmark.name, pool, pairs }
}

pub type PairEnding = clean | failed | spoiled

pub fn add_pair(
  edit series: Series,
  setup: Setup,
  edit lookout: Lookout,
  edit warnings: Warnings,
) -> PairEnding {
  // A series gains a pair only if it was clean, and never loses one.
  claim series.pairs == old series.pairs or any pairing.attempt(_, _, _) returned outcome {
    match (outcome, old series.pairs, series.pairs) {
      (:clean(pair), :bench(before), :bench(after)) => after == before + [pair]
      (:clean_suite(_), :suite(before), :suite(after)) => after.pair_count == before.pair_count + 1
      else => false
    }
  }

  claim if succeeds and result is :clean {
    last pairing.attempt(_, _, _) returned outcome and outcome is :clean(_) | :clean_suite(_)
  }

  // A suite is given just the pair that was saved.
  claim before Suite.add(_, pair, _) {
    last samples.add_suite_pair(_, _, saved) returned _ and saved == pair
  }

  claim before attempt(pool, kind, _, _, _, _, _) {
    pool == (old series).pool and kind == (old series).pairs.kind()
  }

  // The sides take turns to go first. A spoiled pair doesn't use up a turn.
  claim before pairing.attempt(_, plan, _) {
    (plan.first is :baseline) == ((old series).pairs.count() % 2 == 0)
  }

  kind = series.pairs.kind()
  log = setup.workspace.log("{kind.name}-{series.name}")
  first = pairing.first_side(series.pairs.count())
  var has_stray_time = false
  outcome = attempt(series.pool, kind, first, log, setup, edit lookout, edit has_stray_time)
  if has_stray_time { warnings.tell_of_stray_time(series.name, log) }
  match outcome {
    :clean(pair) => {
      samples.add(setup.workspace.samples(), series.pool, pair)
      if edit series.pairs is :bench(pairs) { pairs.push(pair) } else { panic("a bench was run") }
    }
    :clean_suite(pair) => {
      samples.add_suite_pair(setup.workspace.samples(), series.pool, pair)
      if edit series.pairs is :suite(suite) {
        suite.add(pair, setup.settings.policy)
      } else {
        panic("a suite was run")
      }
    }
    :failed(side, reason) => {
      who = if side is :baseline { "the baseline" } else { "this version" }
      series.failure = "{who} {reason}; see {log.display()}"
      return :failed
    }
    :spoiled => {
      series.discarded += 1
      Log.line("lull: discarded a pair of {series.name}, as {lookout.culprit()} changed")
      return :spoiled
    }
  }

  :clean
}

// The pool chooses what's run, so a pair can't be filed under other sources than it timed.
fn attempt(
  pool: Pool,
  kind: Kind,
  first: pairing.Side,
  log: Path,
  setup: Setup,
  edit lookout: Lookout,
  edit has_stray_time: Bool,
) -> Attempt {
  claim if succeeds {
    last pairing.attempt(_, _, _) returned outcome and outcome == result
  }

  claim before pairing.attempt(_, plan, _) {
    plan.baseline.folder == setup.workspace.build_folder(pool.baseline)
      and plan.candidate.folder == setup.workspace.build_folder(pool.candidate)
      and plan.baseline.line == pool.benchmark_line
      and plan.candidate.line == pool.benchmark_line
      and plan.kind == kind
      and plan.first == first
  }

  baseline = Job {
    line: pool.benchmark_line,
    folder: setup.workspace.build_folder(pool.baseline),
    log,
  }

  candidate = Job { ..baseline, folder: setup.workspace.build_folder(pool.candidate) }
  plan = pairing.Plan { kind, baseline, candidate, first, timeout: setup.settings.timeout }
  pairing.attempt(edit lookout, plan, edit has_stray_time)
}
