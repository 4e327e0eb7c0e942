import system { FakeDisk, FakeLog }

with Fs, Disk, FileInfo, FileControl = FakeDisk.new(), Log = FakeLog.new()

test "a pool gives back its own pairs, in order" (
  pool: Pool,
  other: Pool,
  timings: List<(Micros, Micros)>,
) {
  pairs = timings.map(((baseline, candidate)) => Pair { baseline, candidate })
  for pair in pairs { add(".", pool, pair) }
  expect load(".", pool) == pairs
  expect other == pool or load(".", other) == []
}

test "a pool's file is named by the whole digest of its key" (pool: Pool) {
  add(".", pool, Pair { baseline: 1, candidate: 1 })
  expect io.list_names(".") == ["{codec.hex(sha256.sha256(pool.key()))}.jsonl"]
}

test "a damaged sample is skipped with a warning" (pool: Pool) {
  damaged = each(`{"baseline_micros":0,"candidate_micros":5}`, `{"baseline_micros":5}`, "\0\0")
  io.save(pool.file_in("."), damaged + "\n" + `{"baseline_micros":3,"candidate_micros":4}` + "\n")
  expect load(".", pool) == [Pair { baseline: 3, candidate: 4 }]
  expect Log.line.calls.size == 1
}

test "a line that's torn anywhere costs only its own pair" (pool: Pool, cut: u8) {
  pair = Pair { baseline: 1000, candidate: 2000 }
  add(".", pool, pair)
  line_size = io.read(pool.file_in(".")).size
  add(".", pool, Pair { baseline: 3000, candidate: 4000 })
  io.open_to_write(pool.file_in(".")).resize(line_size + cut % (line_size - 1))
  add(".", pool, pair)
  expect load(".", pool) == [pair, pair]
}

test "a suite's pool gives back its own pairs, in order" (
  pool: Pool,
  other: Pool,
  pairs: List<SuitePair>,
) {
  for pair in pairs { add_suite_pair(".", pool, pair) }
  expect load_suite_pairs(".", pool) == pairs
  expect other == pool or load_suite_pairs(".", other) == []
}

fn suite_pair(time: verdicts.Timing) -> SuitePair {
  times: Times = Map.of_pairs([("a", :once(time)), ("b", :once(time)), ("c", :repeated)])
  SuitePair { baseline: times, candidate: times }
}

test "a suite and a benchmark with one command share no samples" (pool: Pool, pair: SuitePair) {
  timed = Pair { baseline: 1, candidate: 2 }
  add(".", pool, timed)
  add_suite_pair(".", pool, pair)
  expect load(".", pool) == [timed] and load_suite_pairs(".", pool) == [pair]
  expect Log.line never called
}

test "a suite's pair that's torn or altered anywhere is lost whole, and costs no other" (
  pool: Pool,
  place: u16,
  is_torn: Bool,
) {
  (kept, file) = (suite_pair(1111), pool.suite_file_in("."))
  add_suite_pair(".", pool, kept)
  line_size = io.read(file).size
  add_suite_pair(".", pool, suite_pair(2222))
  at = line_size + place % (line_size - 1)
  if is_torn {
    io.open_to_write(file).resize(at)
  } else {
    io.open_to_write(file).write_at(at, if io.read(file)[at] == '1' { "2" } else { "1" })
  }

  add_suite_pair(".", pool, kept)
  expect load_suite_pairs(".", pool) == [kept, kept]
}
