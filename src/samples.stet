// Keeps the clean pairs on disk, with a file for each pool and a line for each pair.
import bytes { Bytes }
import codec
import io
import json { Json }
import sha256
import ./printed { Times }
import ./sources { Version }
import ./suites { SuitePair }
import ./verdicts { Micros, Pair }

// Pairs are pooled only if all of these are the same. A benchmark's name isn't among them.
pub data Pool { baseline: Version, candidate: Version, build_line: Text?, benchmark_line: Text }

Pool is Bytes

data SavedPair { baseline_micros: Micros, candidate_micros: Micros }

SavedPair is Json { is_saved = true }

data SavedSuitePair { baseline: Times, candidate: Times }

SavedSuitePair is Json { is_saved = true }

// The pair's timings are in microseconds.
pub fn add(folder: Path, pool: Pool, pair: Pair) {
  saved = SavedPair { baseline_micros: Int(pair.baseline), candidate_micros: Int(pair.candidate) }
  io.append_lines(pool.file_in(folder), "{json.encode(saved)}\n")
}

// A crash can tear a line. That one can't be mistaken for a pair, since it lacks its closing brace.
pub fn load(folder: Path, pool: Pool) -> List<Pair> {
  load_lines(pool.file_in(folder), line => {
    saved = try json.try_decode<SavedPair>(line)
    Pair { baseline: saved.baseline_micros, candidate: saved.candidate_micros }
  })
}

// All of a pair's times are on one line, so they're kept or lost together. It may span many of the
// disk's blocks, any of which a power cut can leave with older bytes, so it has a checksum.
pub fn add_suite_pair(folder: Path, pool: Pool, pair: SuitePair) {
  saved = json.encode(SavedSuitePair { baseline: pair.baseline, candidate: pair.candidate })
  io.append_lines(pool.suite_file_in(folder), "{checksum(saved)} {saved}\n")
}

pub fn load_suite_pairs(folder: Path, pool: Pool) -> List<SuitePair> {
  load_lines(pool.suite_file_in(folder), line => {
    (sum, some(text)) = line.cut(' ') else return none
    if sum != checksum(text) { return none }
    saved = try json.try_decode<SavedSuitePair>(text)
    SuitePair { baseline: saved.baseline, candidate: saved.candidate }
  })
}

fn checksum(text: Str) -> Text { codec.hex(sha256.sha256(text)[..8]) }

fn load_lines<T: Owned>(file: Path, decode: fn(Str) -> T?) -> List<T> {
  contents = io.read(file) catch io.Error { reason: :missing, .. } { return [] }

  // An earlier run may have been killed before its sync, or had it fail. Another sync wouldn't mend
  // the second of those, so what's about to be relied on is written afresh.
  io.save(file, contents)

  var pairs = List<T>()
  for line in contents.utf8_lossy().lines() {
    if decode(line) is some(pair) {
      pairs.push(pair)
    } else if not line.is_empty() {
      Log.line("lull: skipped a damaged sample in {file.display()}")
    }
  }

  pairs
}

// A suite and a --bench have files of their own, even for the same command.
fn Pool.file_in(self, folder: Path) -> Path { "{folder}/{@digest()}.jsonl" }
fn Pool.suite_file_in(self, folder: Path) -> Path { "{folder}/{@digest()}.suite" }

fn Pool.digest(self) -> Text { codec.hex(sha256.sha256(@key())) }

fn Pool.key(self) -> List<u8> { bytes.encode(self) }

// So it takes a collision in SHA-256 for two pools to share a file.
pub proof fn keys_differ(a: Pool, b: Pool) {
  claim if a.key() == b.key() { a == b }

  prove bytes.try_decode<Pool>(a.key()) == a  // A key can be read back.
}
