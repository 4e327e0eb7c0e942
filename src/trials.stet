// One version of the tree, and what's known of it.
import ./copies { Copies }
import ./lookout { Lookout }
import ./measuring { PairEnding }
import ./series { Series }
import ./setups { Setup }
import ./sources { Version }
import ./warnings { Warnings }

pub type Trial {
  pub readonly version: Version,
  // What follows the digest in the version's line.
  pub readonly note: Text,
  pub copies: Copies,
  pub readonly series: List<Series>,
}
  claim every series in @series { series.pool.candidate == @version }

pub fn Trial.begin(version: Version, copies: Copies, setup: Setup) -> Trial {
  claim if succeeds { result.version == version and result.copies == copies }

  if version == setup.baseline.version() {
    return Trial {
      version,
      note: " is the baseline, so there's nothing to compare",
      copies,
      series: [],
    }
  }

  benches = setup.settings.benchmarks.map(command => measuring.load_bench(command, version, setup))
  suites = setup.settings.suites.map(command => measuring.load_suite(command, version, setup))
  all_series = benches + suites
  recovered = all_series.sum(series => series.pairs.count())
  note = if recovered > 0 {
    ", with {recovered.with_noun("earlier pair", "earlier pairs")}"
  } else {
    ""
  }

  Trial { version, note, copies, series: all_series }
}

// Runs a pair for the series at this position.
pub fn Trial.add_pair(
  edit self,
  at: Size,
  setup: Setup,
  edit lookout: Lookout,
  edit warnings: Warnings,
) -> PairEnding {
  // The copies stay even only through a clean pair.
  claim if succeeds and @copies is :even(_) {
    (old @copies) is :even(_) and every measuring.add_pair returned ending { ending is :clean }
  }

  ending = measuring.add_pair(edit @series[at], setup, edit lookout, edit warnings)
  if ending is not :clean { @copies.spoil() }
  ending
}
