import system { FakeDisk, FakeLog }

with Fs, Disk, FileInfo, FileControl = FakeDisk.new(), Log = FakeLog.new()

test "a pool gives back its own pairs, in order" (
  pool: Pool,
  other: Pool,
  timings: List<(Micros, Micros)>,
) {
  pairs = timings.map(((baseline, candidate)) => Pair { baseline, candidate })
  for pair in pairs { add(".", pool, pair) }
  expect load(".", pool) == pairs
  expect other == pool or load(".", other) == []
}

test "a pool's file is named by the whole digest of its key" (pool: Pool) {
  add(".", pool, Pair { baseline: 1, candidate: 1 })
  expect io.list_names(".") == ["{codec.hex(sha256.sha256(pool.key()))}.jsonl"]
}

test "a damaged sample is skipped with a warning" (pool: Pool) {
  damaged = each(`{"baseline_micros":0,"candidate_micros":5}`, `{"baseline_micros":5}`, "\0\0")
  io.save(pool.file_in("."), damaged + "\n" + `{"baseline_micros":3,"candidate_micros":4}` + "\n")
  expect load(".", pool) == [Pair { baseline: 3, candidate: 4 }]
  expect Log.line.calls.size == 1
}

test "a line that's torn anywhere costs only its own pair" (pool: Pool, cut: u8) {
  pair = Pair { baseline: 1000, candidate: 2000 }
  add(".", pool, pair)
  line_size = io.read(pool.file_in(".")).size
  add(".", pool, Pair { baseline: 3000, candidate: 4000 })
  io.open_to_write(pool.file_in(".")).resize(line_size + cut % (line_size - 1))
  add(".", pool, pair)
  expect load(".", pool) == [pair, pair]
}
