test "rows may be unsorted, among comments, blank lines and zeros" {
  input = parse("# k = 21\r\n7\t2\r\n\r\n  1   30 \n0 99\n3 0")
  expect input.rows == [Row { depth: 1, words: 30 }, Row { depth: 7, words: 2 }]
  expect input.total == 44
}

test "a damaged line is refused by its number" {
  line =
    each("2", "2 3 4", "2 -3", "-2 3", "2 1.5", "2 1e6", "two 3", "2,3", "+2 3", "2 3 # a", "; 2 3")
  expect parse("1 5\n\n{line}\n9 9") fails Invalid { problem: :not_two_numbers, line: some(3) }
}

expect parse("1 5\n  # 2 3").total == 5
expect parse("1 0\n1 5") fails Invalid { problem: :repeated_depth, line: some(2) }
expect parse("") fails Invalid { problem: :empty, .. }
expect parse("0 4\n1 0") fails Invalid { problem: :empty, .. }

test "the total is exact up to the largest Int, and refused above it" {
  expect parse("1 9223372036854775805\n2 1").total == Int.max_value()
  text = each("1 9223372036854775806\n2 1", "4294967296 4294967296", "1 9223372036854775808")
  expect parse(text) fails Invalid { problem: :too_large, .. }
}

test "a line that's too large by itself is refused by its number" {
  line = each("4294967296 4294967296", "2 9223372036854775808", "9223372036854775808 0")
  expect parse("1 5\n{line}") fails Invalid { problem: :too_large, line: some(2) }
}

test "totals and ranges match the lines that were written" (counts: List<u16>, from: u8, to: u8) {
  var text = "1000000 1\n", total = 1_000_000, words = 0, occurrences = 0
  for index, count in counts {
    depth = index + 1
    text.add("{depth} {count}\n")
    total += depth * count
    if from <= depth <= to {
      words += count
      occurrences += depth * count
    }
  }

  input = parse(text)
  expect input.total == total
  expect input.words_between(from, to) == words
  expect input.occurrences_between(from, to) == occurrences
}
