// Gives a series its pairs: those that were saved for it, and then new ones, which it saves.
import ./lookout { Lookout }
import ./pairing { Plan, attempt_bench, attempt_suite }
import ./samples { Pool }
import ./series { Series }
import ./setups { Command, Setup }
import ./shell { Job }
import ./sources { Version }
import ./suites { Suite, SuitePair }
import ./verdicts { Pair }
import ./warnings { Warnings }

pub fn load_bench(command: Command, version: Version, setup: Setup) -> Series {
  claim if succeeds { is_pool_of(result.pool, command, version, setup) }

  // A series starts with the pairs that were saved for its own pool, and no others.
  claim if succeeds {
    last samples.load(_, pool) returned loaded
      and pool == result.pool
      and result.pairs == :bench(loaded)
  }

  pool = pool_of(command, version, setup)
  Series { name: command.name, pool, pairs: :bench(samples.load(setup.workspace.samples(), pool)) }
}

pub fn load_suite(command: Command, version: Version, setup: Setup) -> Series {
  claim if succeeds { is_pool_of(result.pool, command, version, setup) }
  claim if succeeds {
    last samples.load_suite_pairs(_, pool) returned loaded
      and pool == result.pool
      and last Suite.of(pairs, _) returned made
      and pairs == loaded
      and result.pairs == :suite(made)
  }

  pool = pool_of(command, version, setup)
  suite = Suite.of(samples.load_suite_pairs(setup.workspace.samples(), pool), setup.settings.policy)
  Series { name: command.name, pool, pairs: :suite(suite) }
}

spec fn is_pool_of(pool: Pool, command: Command, version: Version, setup: Setup) -> Bool {
  pool.baseline == setup.baseline.version()
    and pool.candidate == version
    and pool.build_line == setup.settings.build_line
    and pool.benchmark_line == command.line
}

fn pool_of(command: Command, version: Version, setup: Setup) -> Pool {
  Pool {
    baseline: setup.baseline.version(),
    candidate: version,
    build_line: setup.settings.build_line,
    benchmark_line: command.line,
  }
}

pub type PairEnding = clean | failed | spoiled

pub fn add_pair(
  edit series: Series,
  setup: Setup,
  edit lookout: Lookout,
  edit warnings: Warnings,
) -> PairEnding {
  // A series gains a pair only if it was clean, and never loses one.
  claim series.pairs == old series.pairs or match (old series.pairs, series.pairs) {
    (:bench(before), :bench(after)) => any attempt_bench returned :clean(baseline, candidate) {
      after == before + [Pair { baseline, candidate }]
    }
    (:suite(before), :suite(after)) =>
      attempt_suite returned :clean(_, _) and after.pair_count == before.pair_count + 1
    else => false
  }

  claim if succeeds and result is :clean {
    last attempt_bench returned :clean(_, _) or last attempt_suite returned :clean(_, _)
  }

  // A suite is given just the pair that was saved.
  claim before Suite.add(_, pair, _) {
    last samples.add_suite_pair(_, _, saved) returned _ and saved == pair
  }

  // Whatever is saved is the pair that was just run for this pool, and found clean.
  claim before samples.add(_, pool, pair) {
    pool == (old series).pool
      and last attempt_bench returned :clean(baseline, candidate)
      and pair == Pair { baseline, candidate }
  }

  claim before samples.add_suite_pair(_, pool, pair) {
    pool == (old series).pool
      and last attempt_suite returned :clean(baseline, candidate)
      and pair == SuitePair { baseline, candidate }
  }

  claim before attempt_bench(_, plan) {
    (old series).pairs is :bench(_) and is_next_plan(plan, old series, setup)
  }

  claim before attempt_suite(_, plan, _, _) {
    (old series).pairs is :suite(_) and is_next_plan(plan, old series, setup)
  }

  plan = next_plan(series, setup)
  loss = match edit series.pairs {
    :bench(pairs) => match attempt_bench(edit lookout, plan) {
      :lost(loss) => loss
      :clean(baseline, candidate) => {
        pair = Pair { baseline, candidate }
        samples.add(setup.workspace.samples(), series.pool, pair)
        pairs.push(pair)
        return :clean
      }
    }
    :suite(suite) => match take attempt_suite(edit lookout, plan, series.name, edit warnings) {
      :lost(loss) => loss
      :clean(baseline, candidate) => {
        pair = SuitePair { baseline, candidate }
        samples.add_suite_pair(setup.workspace.samples(), series.pool, pair)
        suite.add(pair, setup.settings.policy)
        return :clean
      }
    }
  }

  match loss {
    :failed(side, reason) => {
      who = if side is :baseline { "the baseline" } else { "this version" }
      series.failure = "{who} {reason}; see {plan.baseline.log.display()}"
      :failed
    }
    :spoiled => {
      series.discarded += 1
      Log.line("lull: discarded a pair of {series.name}, as {lookout.culprit()} changed")
      :spoiled
    }
  }
}

// The pool chooses what's run, so a pair can't be filed under other sources than it timed. The
// sides take turns to go first, and a spoiled pair doesn't use up a turn.
spec fn is_next_plan(plan: Plan, series: Series, setup: Setup) -> Bool {
  plan.baseline.folder == setup.workspace.copy_folder(series.pool.baseline)
    and plan.candidate.folder == setup.workspace.copy_folder(series.pool.candidate)
    and plan.baseline.line == series.pool.benchmark_line
    and plan.candidate.line == series.pool.benchmark_line
    and (plan.first is :baseline) == (series.pairs.count() % 2 == 0)
}

fn next_plan(series: Series, setup: Setup) -> Plan {
  prefix = if series.pairs is :bench(_) { "bench" } else { "suite" }
  baseline = Job {
    line: series.pool.benchmark_line,
    folder: setup.workspace.copy_folder(series.pool.baseline),
    log: setup.workspace.log("{prefix}-{series.name}"),
  }

  Plan {
    baseline,
    candidate: Job { ..baseline, folder: setup.workspace.copy_folder(series.pool.candidate) },
    first: pairing.first_side(series.pairs.count()),
    timeout: setup.settings.timeout,
  }
}
