fn read(output: [u8]) -> Times {
  var reader = Reader.new()
  reader.add(output)
  reader.finish().times()
}

const nanosecond: i128 = 1_000_000_000_000

fn only(name: Str, time: Printed) -> Times { Map.of_pairs([("{name}", time)]) }

test "each kind of line gives a name and a time" {
  (line, name, picoseconds) = each(
    ("BenchmarkParse-4   12344   766.3 ns/op", "BenchmarkParse-4", 766_300),
    ("Benchmark/a=1-4 8 0.3390 ns/op 652.46 MB/s 0 B/op", "Benchmark/a=1-4", 339),
    ("test m::walk ... bench: 1,700.50 ns/iter (+/- 80.49)", "m::walk", 1_700_500),
    ("test a ... bench: 12,345,678 ns/iter", "a", 12_345_678_000),
    ("test a ... bench: 1700 ns/iter(+/- 0) = 9 MB/s", "a", 1_700_000),
    ("lull-time load 2.5 ms", "load", 2_500_000_000),
    (" lull-time é 2e-3 s ", "é", 2_000_000_000),
    ("lull-time a .5E+1 us", "a", 5_000_000),
    ("lull-time a 007. ns", "a", 7000),
    ("lull-time a 0.001 ns", "a", 1),
    ("lull-time a 3600 s", "a", 3_600_000_000_000_000),
  )

  output = line.replace(" ", each(" ", "\t", " \t ")) + each("", "\n", "\r\n")
  expect read(output) == only(name, :once(nanosecond / 1000 * picoseconds))
}

type Word = Int where 0 <= it < 6
type Name = List<Word> where 1 <= it.size <= 5

test "a Rust name is all the words before the first `... bench:`" (name: Name, is_wide: Bool) {
  words = name.map(at => ["fib", "20", "...", "bench:", "test", "ns/iter"][at])
  gap = if is_wide { " \t " } else { " " }
  line = "test {words.join(gap)} ... bench: 1 ns/iter ... bench: 2 ns/iter"
  if " {words.join(" ")} ".contains(" ... bench: ") {
    expect read(line) fails Problem.no_times  // What follows that one is no time.
  } else {
    expect read(line) == only(words.join(" "), :once(nanosecond))
  }
}

test "other lines are passed over" {
  line = each(
    "",
    "PASS",
    "BenchmarkParse",
    "BenchmarkParse-4 100 5 B/op",
    "BenchmarkParse-4 5 ns/op",
    "BenchmarkParse-4 many 5 ns/op",
    "BenchmarkParse-4 100 1,700 ns/op",
    "BenchmarkParse-4 100 1e3 ns/op",
    "BenchmarkParse-4 100 -5 ns/op",
    "benchmarkParse-4 100 5 ns/op",
    "--- BenchmarkParse-4 100 5 ns/op",
    "test m::t ... ignored",
    "test m::t ... ok: 5 ns/iter",
    "test ... bench: 5 ns/iter",
    "test two words bench: 5 ns/iter",
    "test a ... bench: 5 ms/iter",
    "test a ... bench: {each("2,5", ",500", "1234,567", "1.000,500", "1e3")} ns/iter",
    "lull-times a 5 ms",
    "# lull-time a 5 ms",
  )

  expect read(line) fails Problem.no_times
  expect read("{line}\nlull-time z 1 ns") == only("z", :once(nanosecond))
}

test "an ill-formed line of lull's own kind is a bad time, whatever else was printed" {
  rest = each("", "a", "a 5", "5 ms", "a 5ms", "a 5 m", "a 5 MS", "a 5 ms more", "a b 5 ms")
  expect read("lull-time {rest}{each("", "\nlull-time z 1 ns")}") fails Problem.bad_time
}

test "so is one whose time isn't a plain number" {
  time = each("2,5", "1,000", "-5", "+5", ".", "1.2.3", "e3", "1e", "1e2.5", "1e2E3", "inf", "0x10")
  expect read("lull-time a {time} ms") fails Problem.bad_time
}

test "a time under 0.001 ns is too short, and one of over three years is bad" {
  short = each("0", "0.000", "0e999", "0.00099999", "1e-400", "1e-9223372036854775808")
  expect read("lull-time a {short} ns") == only("a", :too_short)
  expect read("lull-time a 99999999 s") == only("a", :once(nanosecond * 99_999_999_000_000_000))
  long = each("1e8", "1e400", "9".repeat(400), "1e9223372036854775807", "1e9223372036854775808")
  expect read("lull-time a {long} s") fails Problem.bad_time
  expect read("BenchmarkA 1 {"9".repeat(18)} ns/op") fails Problem.bad_time
}

test "a name that comes twice is repeated, in any kinds of line" {
  again = each("lull-time a 1 ns", "lull-time a 0 s", "test a ... bench: 2 ns/iter")
  expect read("lull-time a 1 ns\n" + "{again}\n".repeat(each(1, 2))) == only("a", :repeated)
}

test "names that aren't UTF-8 are told apart" {
  lines = [0xfe, 0xff].map(byte => concat(["lull-time ", [u8(byte)], " 1 ns\n"]))
  expect read(lines[0] + lines[1]).values() == [:once(nanosecond), :once(nanosecond)]
}

test "a time is the same however it's written" (count: u32) {
  picoseconds = Int(count) + 1
  nanoseconds = "{picoseconds / 1000}.{(picoseconds % 1000).zero_pad(3)}"
  for line in [
    "BenchmarkA 1 {nanoseconds} ns/op",
    "test BenchmarkA ... bench: {(picoseconds / 1000).with_commas()}{nanoseconds.last_bytes(4)} ns/iter",
    "lull-time BenchmarkA {nanoseconds}{"0".repeat(50)} ns",
    "lull-time BenchmarkA {nanoseconds}e-3 us",
    "lull-time BenchmarkA 0.{picoseconds.zero_pad(10)}e1 ms",
    "lull-time BenchmarkA {picoseconds}e-12 s",
  ] {
    expect read(line) == only("BenchmarkA", :once(nanosecond / 1000 * picoseconds))
  }
}

test "times are found among any other bytes, however they're cut into chunks" (
  noise: List<u8>,
  size: u8,
) {
  output = concat(["#", noise.replace("\n", "\n#"), "\nlull-time a 1 ns\r\nBenchmarkB 1 2 ns/op"])
  var reader = Reader.new()
  for chunk in output.chunks(Int(size) + 1) { reader.add(chunk) }
  expect reader.finish().times().values() == [:once(nanosecond), :once(2 * nanosecond)]
}

test "no word in a time's place makes the reader panic" (word: List<u8>, digits: Text) {
  for time in [word, concat([digits])] {
    for (before, after) in [("lull-time a ", " s"), ("test a ... bench: ", " ns/iter")] {
      _ = read(concat([before, time, after])) catch _ { Map() }
    }
  }
}
