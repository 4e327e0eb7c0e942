// Reads the times that a suite prints.
import system
import ./verdicts { Timing }

// What one run printed for a name. A time is in zeptoseconds, so that the shortest one that counts,
// 0.001 ns, still has ten digits.
pub type Printed = once(Timing) | too_short | repeated

// Each name is in `system.decode_file_name`'s form, since it needn't be UTF-8.
pub type Times = Map<Text, Printed>

// A `reason` can follow the command's name.
pub table Problem | reason: Str {
  no_times        | "printed no times"
  bad_time        | "printed a bad time"
}

// All that was read from one run.
pub type Reading {
  found: Times = Map(),
  has_bad_time: Bool = false,
  // Whether a line was passed over though it had a time's unit, so that a benchmark may be missing.
  pub readonly has_stray_time: Bool = false,
}

pub fn Reading.times(take self) -> Times {
  if @has_bad_time { fail Problem.bad_time }
  if @found.is_empty() { fail Problem.no_times }
  @found
}

// Takes a run's output as it comes, in chunks that may end anywhere.
pub type Reader { line: List<u8> = [], reading: Reading = Reading {} }

pub fn Reader.new() -> Reader { Reader {} }

pub fn Reader.add(edit self, chunk: [u8]) {
  var rest = chunk
  while rest.find('\n') is some(at) {
    @line.extend(rest[..at])
    @end_line()
    rest = rest[at + 1..]
  }

  @line.extend(rest)
}

pub fn Reader.finish(take self) -> Reading {
  @end_line()
  @reading
}

fn Reader.end_line(edit self) {
  match parse_line(@line.strip_suffix("\r") else @line) {
    :time(name, time) => @reading.found[name] = if @reading.found.has(name) {
      :repeated
    } else {
      time
    }
    :bad => @reading.has_bad_time = true
    :stray => @reading.has_stray_time = true
    :other => {}
  }

  @line.clear()
}

type Line = time(Text, Printed) | bad | stray | other

// Each unit is ten to the `power` zeptoseconds.
table Unit | power: Int {
  ns       | 12
  us       | 15
  ms       | 18
  s        | 21
}

fn parse_line(line: [u8]) -> Line {
  var words = Words { rest: line }
  first = words.next()
  if first == "lull-time" { return parse_own(edit words) else :bad }
  if not has_unit(line) { return :other }
  if first.starts_with("Benchmark") { return parse_go(first, edit words) else :stray }
  if first == "test" { return parse_rust(edit words) else :stray }
  :stray
}

fn has_unit(line: [u8]) -> Bool {
  line.contains("ns/")
    and line.split_in(blank).any(word => word.starts_with("ns/op") or word.starts_with("ns/iter"))
}

// BenchmarkParse-4   12344   766.3 ns/op
fn parse_go(name: [u8], edit words: Words) -> Line? {
  (count, number, unit) = (words.next(), words.next(), words.next())
  if not (are_digits(count) and unit.starts_with("ns/op")) { return none }
  parse_time(name, number, Unit.ns.power)
}

// test m::walk 20 ... bench: 1,700.50 ns/iter (+/- 80.49)
fn parse_rust(edit words: Words) -> Line? {
  var name = List<u8>(), word = words.next(), following = words.next()
  while not (word == "..." and following == "bench:") {
    if following.is_empty() { return none }
    if not name.is_empty() { name.push(' ') }
    name.extend(word)
    word = following
    following = words.next()
  }

  (number, unit) = (words.next(), words.next())
  if name.is_empty() or not unit.starts_with("ns/iter") { return none }
  parse_time(name, try without_commas(number), Unit.ns.power)
}

// lull-time load 2.5e-3 s
fn parse_own(edit words: Words) -> Line? {
  (name, number) = (words.next(), words.next())
  unit = try Unit.from_name(try words.next().utf8())
  if not words.next().is_empty() { return none }
  (mantissa, exponent) = number.cut(if number.has('E') { 'E' } else { 'e' })
  power = if exponent is some(digits) { try digits.to_int() } else { 0 }
  parse_time(name, mantissa, i128(power) + unit.power)
}

// A comma that doesn't part thousands, as in 2,5, may stand for a point.
fn without_commas(number: [u8]) -> List<u8>? {
  whole = number.cut('.').0
  groups = whole.split(',').list()
  if groups.size > 1 and not 1 <= groups[0].size <= 3 { return none }
  if groups[1..].any(group => group.size != 3) { return none }
  concat([whole.replace(",", ""), number[whole.size..]])
}

// In zeptoseconds, a time has this many digits if it's from 0.001 ns to three years.
const min_digits = 10
const max_digits = 29

// The time is `number` times ten to the `power`. This uses no floats, which would round it.
fn parse_time(name: [u8], number: [u8], power: i128) -> Line? {
  (whole, after_point) = number.cut('.')
  fraction = after_point else []
  digits = concat([whole, fraction])
  if not are_digits(digits) { return none }

  key = system.decode_file_name(name)
  significant = digits[digits.skip(0, "0")..]
  size = power + significant.size - fraction.size
  if significant.is_empty() or size < min_digits { return :time(key, :too_short) }
  if size > max_digits { return :bad }

  var time: i128 = 0
  for at in 0..Int(size) {
    time = time * 10 + if at < significant.size { significant[at] - '0' } else { 0 }
  }

  :time(key, :once(time))
}

fn are_digits(word: [u8]) -> Bool { not word.is_empty() and word.all(byte => byte.is_digit()) }

type Words { rest: [u8] }

const blank = ascii_set(" \t")

// Returns an empty word at the line's end.
fn Words.next(edit self) -> [u8] {
  ahead = @rest[@rest.skip(0, blank)..]
  end = ahead.find_in(blank) else ahead.size
  @rest = ahead[end..]
  ahead[..end]
}
