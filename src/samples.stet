// Keeps the clean pairs on disk, with a file for each pool and a line for each pair.
import bytes { Bytes }
import codec
import io
import json { Json }
import sha256
import ./sources { Version }
import ./verdicts { Micros, Pair }

// Pairs are pooled only if all of these are the same. A benchmark's name isn't among them.
pub data Pool { baseline: Version, candidate: Version, build_line: Text?, benchmark_line: Text }

Pool is Bytes

data SavedPair { baseline_micros: Micros, candidate_micros: Micros }

SavedPair is Json { is_saved = true }

// The pair's timings are in microseconds.
pub fn add(folder: Path, pool: Pool, pair: Pair) {
  saved = SavedPair { baseline_micros: Int(pair.baseline), candidate_micros: Int(pair.candidate) }
  io.append_lines(pool.file_in(folder), "{json.encode(saved)}\n")
}

// A crash can tear a line. That one can't be mistaken for a pair, since it lacks its closing brace.
pub fn load(folder: Path, pool: Pool) -> List<Pair> {
  file = pool.file_in(folder)
  contents = io.read(file) catch io.Error { reason: :missing, .. } { return [] }

  // An earlier run may have been killed before its sync, or had it fail. Another sync wouldn't mend
  // the second of those, so what's about to be relied on is written afresh.
  io.save(file, contents)

  var pairs = List<Pair>()
  for line in contents.utf8_lossy().lines() {
    if json.try_decode<SavedPair>(line) is some(saved) {
      pairs.push(Pair { baseline: saved.baseline_micros, candidate: saved.candidate_micros })
    } else if not line.is_empty() {
      Log.line("lull: skipped a damaged sample in {file.display()}")
    }
  }

  pairs
}

fn Pool.file_in(self, folder: Path) -> Path { "{folder}/{codec.hex(sha256.sha256(@key()))}.jsonl" }

fn Pool.key(self) -> List<u8> { bytes.encode(self) }

// So it takes a collision in SHA-256 for two pools to share a file.
pub proof fn keys_differ(a: Pool, b: Pool) {
  claim if a.key() == b.key() { a == b }

  prove bytes.try_decode<Pool>(a.key()) == a  // A key can be read back.
}
