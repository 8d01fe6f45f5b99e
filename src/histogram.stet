// The input: how many distinct words were seen once, twice and so on.

pub type Count = Int where it >= 0

// `words` distinct words were each seen `depth` times.
pub data Row { depth: Count, words: Count }

// A depth that has no row has no words.
pub type Histogram { pub readonly rows: List<Row>, pub readonly total: Count }
  claim not @rows.is_empty()
  claim every row in @rows { row.depth > 0 and row.words > 0 }
  claim @rows.strictly_sorted((a, b) => a.depth < b.depth)
  claim @total == @rows.sum(row => row.depth * row.words)

pub table Problem | message: Str {
  not_two_numbers | "expected two whole numbers: times seen, and how many words"
  repeated_depth  | "an earlier line has the same number of times seen"
  too_large       | "a number, or the total of word occurrences, is above 2^63 - 1"
  empty           | "the histogram has no words"
}

pub data Invalid { problem: Problem, line: Int? = none }

pub fn Invalid.message(self) -> Text {
  if @line is some(line) { "line {line}: {@problem.message}" } else { "{@problem.message}" }
}

// The times seen and the words, if a line has two whole numbers and nothing else.
spec fn numbers_on(line: Str) -> (Int, Int)? {
  [depth, words] = line.word_list() else return none
  (try whole_number(depth), try whole_number(words))
}

spec fn whole_number(digits: [u8]) -> Int? {
  if every byte in digits { '0' <= byte <= '9' } { parsed_int(digits) } else { none }
}

spec fn occurrences_on(line: Str) -> Int {
  if not is_skipped(line) and numbers_on(line) is some((depth, words)) { depth * words } else { 0 }
}

spec fn words_on(line: Str, at_depth: Int) -> Int {
  if not is_skipped(line) and numbers_on(line) is some((depth, words)) and depth == at_depth {
    words
  } else {
    0
  }
}

spec fn is_row(line: Str) -> Bool {
  numbers_on(line) is some((depth, words))
    and max(max(depth, words), depth * words) <= Int.max_value()
}

spec fn has_depth(line: Str, wanted: Int) -> Bool {
  not is_skipped(line) and numbers_on(line) is some((depth, _)) and depth == wanted
}

spec fn is_at_fault(lines: [Str], at: Int) -> Bool {
  line = lines.get(at) else return false
  if is_skipped(line) { return false }
  not is_row(line)
    or (numbers_on(line) is some((depth, _))
      and any earlier in 0..at { has_depth(lines[earlier], depth) })
}

pub fn parse(text: Str) -> Histogram {
  spec lines = text.lines()
  spec stated_total = lines.sum(line => occurrences_on(line))

  // A refusal names the first line at fault. If there's none, only the total can be a reason.
  claim if fails Invalid { line: some(number), .. } {
    is_at_fault(lines, number - 1) and every at in 0..number - 1 { not is_at_fault(lines, at) }
  }

  claim if succeeds or fails Invalid { line: none, .. } {
    every at in 0..lines.size { not is_at_fault(lines, at) }
  }

  claim if fails Invalid { line: none, .. } { not (0 < stated_total <= Int.max_value()) }

  // No line is passed over, and each one counts once, at its own depth.
  claim if succeeds {
    every line in lines { is_skipped(line) or numbers_on(line) is not none }
  }

  claim if succeeds { result.total == stated_total }
  claim if succeeds {
    every depth: Int {
      if depth > 0 {
        result.stated_words(depth) == lines.sum(line => words_on(line, depth))
      }
    }
  }

  var rows = List<Row>(), depths = Set<Int>()
  for index, line in text.lines() {
    invariant every at in 0..index { not is_at_fault(lines, at) }
    invariant every depth: Int {
      depths.has(depth) == any at in 0..index { has_depth(lines[at], depth) }
    }

    invariant rows.sum(row => row.depth * row.words)
      == lines[..index].sum(done => occurrences_on(done))
    invariant every depth: Int {
      if depth > 0 {
        rows.sum(row => if row.depth == depth { row.words } else { 0 })
          == lines[..index].sum(done => words_on(done, depth))
      }
    }

    invariant every row in rows { depths.has(row.depth) and row.depth > 0 and row.words > 0 }
    invariant every i in 0..rows.size {
      every j in 0..i { rows[i].depth != rows[j].depth }
    }

    if is_skipped(line) { continue }
    row = parse_row(line) catch problem { fail Invalid { problem, line: index + 1 } }
    if depths.has(row.depth) { fail Invalid { problem: :repeated_depth, line: index + 1 } }
    depths.add(row.depth)
    if row.depth > 0 and row.words > 0 { rows.push(row) }
  }

  if rows.is_empty() { fail Invalid { problem: :empty } }
  rows.sort_by_int(row => row.depth)
  total = count_occurrences(rows) else fail Invalid { problem: :too_large }
  Histogram { rows, total }
}

fn is_skipped(line: Str) -> Bool { line.is_blank() or line.trim().starts_with("#") }

fn parse_row(line: Str) -> Row {
  claim succeeds == is_row(line)
  claim if succeeds {
    numbers_on(line) is some((seen, count)) and seen == result.depth and count == result.words
  }

  [depth, words] = line.words().list() else fail Problem.not_two_numbers
  row = Row { depth: parse_count(depth), words: parse_count(words) }
  if row.depth.checked_mul(row.words) is none { fail Problem.too_large }
  row
}

fn parse_count(digits: Str) -> Count {
  claim succeeds == (whole_number(digits) is some(number) and number <= Int.max_value())
  claim if succeeds { whole_number(digits) == result }

  if not digits.bytes.all(byte => byte.is_digit()) { fail Problem.not_two_numbers }
  digits.to_int() else fail Problem.too_large
}

// Returns none if the total doesn't fit in an Int.
fn count_occurrences(rows: [Row]) -> Count? {
  spec exact = rows.sum(row => row.depth * row.words)
  claim if result is some(total) { total == exact } else { exact > Int.max_value() }

  var total: Count = 0
  for row in rows {
    total = try total.checked_add(try row.depth.checked_mul(row.words))
  }

  total
}

pub fn Histogram.last_row(self) -> Row {
  claim @rows.has(result) and every row in @rows { row.depth <= result.depth }

  @rows[@rows.size - 1]
}

// The rows from depth `first` to depth `last`, including both.
fn Histogram.between(self, first: Int, last: Int) -> [Row] {
  claim result == @rows.filter(row => first <= row.depth <= last)

  rest = @rows[@rows.partition_point(row => row.depth < first)..]
  rest[..rest.partition_point(row => row.depth <= last)]
}

// What the histogram says of a depth, in terms that don't depend on the rows' order.
pub spec fn Histogram.stated_words(self, depth: Int) -> Int {
  @rows.sum(row => if row.depth == depth { row.words } else { 0 })
}

pub fn Histogram.words_at(self, depth: Int) -> Int {
  claim result == @stated_words(depth)

  @words_between(depth, depth)
}

pub fn Histogram.words_between(self, first: Int, last: Int) -> Int {
  claim result == @rows.sum(row => if first <= row.depth <= last { row.words } else { 0 })

  @between(first, last).sum(row => row.words)
}

pub fn Histogram.occurrences_between(self, first: Int, last: Int) -> Int {
  claim result
    == @rows.sum(row => if first <= row.depth <= last { row.depth * row.words } else { 0 })

  @between(first, last).sum(row => row.depth * row.words)
}
