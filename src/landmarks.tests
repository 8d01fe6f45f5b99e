// Makes a histogram whose counts start at depth 1.
fn from_counts(counts: [Int]) -> Histogram {
  var text = ""
  for index, count in counts { text.add("{index + 1} {count}\n") }
  histogram.parse(text)
}

const one_peak: List<Int> = [9000, 900, 90, 30, 200, 700, 1000, 800, 300, 60, 5]

expect find(from_counts(one_peak)) == Landmarks { spike: 1, valley: 4, summit: 7, peaks_end: 31 }

test "a counter may drop the words that were seen once, or most of them" {
  counts = [each(0, 50)] + one_peak[1..]
  expect find(from_counts(counts)) == Landmarks { spike: 2, valley: 4, summit: 7, peaks_end: 31 }
}

test "a gap in the rows is a valley" {
  input = histogram.parse("1 900\n2 20\n98 90\n99 500\n100 700\n101 400\n102 3")
  expect find(input) == Landmarks { spike: 1, valley: 3, summit: 100, peaks_end: 450 }
}

test "counts that never rise have no valley" (counts: List<u32>) {
  falling = (counts.map(count => Int(count)) + [1]).sorted().reversed()
  expect find(from_counts(falling)) fails NoPeak.no_valley
}

test "one odd row doesn't make a valley, even a pile in the last" {
  var counts: List<Int> = [90000, 40000, 20000, 9000, 5000, 3000, 2000, 1000, 500]
  counts[each(3..9)] = each(0, 1_000_000)
  expect find(from_counts(counts)) fails NoPeak.no_valley
}

test "one missing row doesn't move the valley" {
  expect find(from_counts([20000, 0] + one_peak)).valley == 6
}

expect find(from_counts([9000, 900, 90, 9, 2, 0, 0, 4, 6, 5, 0, 1])) fails NoPeak.no_valley
expect find(from_counts([1, 10, 90, 400, 900, 1000, 800, 300, 9])) fails NoPeak.no_spike
expect find(from_counts([900_000, 90_000] + one_peak)) fails NoPeak.minor_peak
expect find(from_counts(one_peak[..8])) fails NoPeak.cut_off

test "a pile in the last row is left to the high tail" {
  input = from_counts(one_peak + [5000])
  expect is_capped(input) and not is_capped(from_counts(one_peak))
  expect find(input) == Landmarks { spike: 1, valley: 4, summit: 7, peaks_end: 11 }
}

test "a repeat's peak isn't taken for a genome that's still inside the spike" {
  spike: List<Int> = [9000, 6000, 5000, 4500, 4000, 3000, 2000]
  expect find(from_counts(spike + one_peak[1..])) fails NoPeak.minor_peak
}

expect find(from_counts([900, 9, 0, 0, 0, 500, 0, 500, 0, 5, 0, 1])) fails NoPeak.no_valley
