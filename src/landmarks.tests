// Makes a histogram whose counts start at depth 1.
fn from_counts(counts: [Int]) -> Histogram {
  var text = ""
  for index, count in counts { text.add("{index + 1} {count}\n") }
  histogram.parse(text)
}

const one_peak: List<Int> = [9000, 900, 90, 30, 200, 700, 1000, 800, 300, 60, 5]

expect find(from_counts(one_peak)) == Landmarks { spike: 1, valley: 4, summit: 7, fitted_end: 31 }

test "a counter may drop the words that were seen once, or most of them" {
  counts = [each(0, 50)] + one_peak[1..]
  expect find(from_counts(counts)) == Landmarks { spike: 2, valley: 4, summit: 7, fitted_end: 31 }
}

test "a gap in the rows is a valley" {
  input = histogram.parse("1 900\n2 20\n98 90\n99 500\n100 700\n101 400\n102 3")
  expect find(input) == Landmarks { spike: 1, valley: 3, summit: 100, fitted_end: 450 }
}

test "counts that never rise have no valley" (counts: List<u32>) {
  falling = (counts.map(count => Int(count)) + [1]).sorted().reversed()
  expect find(from_counts(falling)) fails NoPeak.no_valley(_)
}

test "one odd row doesn't make a valley, even a pile in the last" {
  var counts: List<Int> = [90000, 40000, 20000, 9000, 5000, 3000, 2000, 1000, 500]
  counts[each(3..9)] = each(0, 1_000_000)
  expect find(from_counts(counts)) fails NoPeak.no_valley(_)
}

test "one missing row doesn't move the valley" {
  expect find(from_counts([20000, 0] + one_peak)).valley == 6
}

expect find(from_counts([9000, 900, 90, 9, 2, 0, 0, 4, 6, 5, 0, 1])) fails NoPeak.no_valley(_)
expect find(from_counts([1, 10, 90, 400, 900, 1000, 800, 300, 9])) fails NoPeak.no_spike
expect find(from_counts([900_000, 90_000] + one_peak)) fails NoPeak.minor_peak(_)
expect find(from_counts(one_peak[..8])) fails NoPeak.cut_off

test "a pile in the last row is left to the high tail" {
  input = from_counts(one_peak + [5000])
  expect is_capped(input) and not is_capped(from_counts(one_peak))
  expect find(input) == Landmarks { spike: 1, valley: 4, summit: 7, fitted_end: 11 }
}

test "a repeat's peak isn't taken for a genome that's still inside the spike" {
  spike: List<Int> = [9000, 6000, 5000, 4500, 4000, 3000, 2000]
  expect find(from_counts(spike + one_peak[1..])) fails NoPeak.minor_peak(_)
}

expect find(from_counts([900, 9, 0, 0, 0, 500, 0, 500, 0, 5, 0, 1])) fails NoPeak.no_valley(_)

// 100 is 4.08 standard deviations from 50, and 3.99 from 51.
test "the fall to a valley has to be over four standard deviations" {
  peak: List<Int> = [200, 700, 1000, 800, 300, 60, 5]
  expect find(from_counts([100, 50, 50] + peak)).summit == 6
  expect find(from_counts([100, 51, 51] + peak)) fails NoPeak.no_spike
}

test "the rise from a valley has to be over four standard deviations" {
  expect find(from_counts([900, 50, 50, 50, 100, 100, 100, 40, 5])).valley == 2
  expect find(from_counts([900, 51, 51, 51, 100, 100, 100, 40, 5])) fails NoPeak.no_valley(_)
}

expect is_clearly_more(Int.max_value(), 0)
expect not is_clearly_more(Int.max_value(), Int.max_value() - 1)

type Height = Int where 100 <= it <= 1_000_000_000_000
type Width = Int where 2 <= it <= 20

// The claim of `find` would also hold if it refused everything.
test "a clear fall and rise is always found" (height: Height, floor: Width, peak: Width) {
  counts = [4 * height] + List.filled(floor, height / 100) + List.filled(peak, height) + [1]
  marks = find(from_counts(counts))
  expect marks.spike == 1
  expect 1 < marks.valley <= 1 + floor < marks.summit <= 1 + floor + peak
}

test "the spike's top may be at depth 3, but no deeper unless the histogram starts there" {
  expect find(from_counts([5, 50] + one_peak)).spike == 3
  expect find(from_counts([5, 50, 500] + one_peak)) fails NoPeak.no_spike
  expect find(histogram.parse("5 900\n6 90\n20 500\n21 700\n22 400\n23 3")).spike == 5
}

test "a histogram that starts past depth 3 needs a peak four times as deep as its first row" {
  expect find(histogram.parse("5 900\n6 90\n19 500\n20 700\n21 400\n30 3")).spike == 5
  expect find(histogram.parse("5 900\n6 90\n18 500\n19 700\n20 400\n30 3")) fails NoPeak.no_spike
  expect find(histogram.parse("4 900\n5 90\n6 9")) fails NoPeak.no_spike
  expect find(histogram.parse("3 900\n4 90\n5 9")) fails NoPeak.no_valley(_)
}

// Its words have 33,000 occurrences.
const small_peak = "10 1000\n11 1000\n12 987\n13 12"

test "the spike may have five times the peaks' occurrences, and no more" {
  expect find(histogram.parse("1 165000\n{small_peak}")).valley == 2
  expect find(histogram.parse("1 165001\n{small_peak}")) fails NoPeak.minor_peak(_)
}

test "from depth 4, the spike may have half the peaks' occurrences, and no more" {
  spike = "1 9000\n2 8000\n3 7000"
  expect find(histogram.parse("{spike}\n4 4125\n{small_peak}")).valley == 5
  expect find(histogram.parse("{spike}\n4 4126\n{small_peak}")) fails NoPeak.minor_peak(_)
}

test "a capped histogram needs its peak to fall by half before the last row" {
  up_to_cap = one_peak[..8]  // The median at its summit is 800.
  expect find(from_counts(up_to_cap + [400, 17])).fitted_end == 9
  expect find(from_counts(up_to_cap + [401, 17])) fails NoPeak.cut_off
  expect find(from_counts(up_to_cap + [401, 16])).fitted_end == 31
}

test "a polyploid's later peaks count against the spike too" {
  input = histogram.parse("1 200000\n{small_peak}\n66 500\n67 5")
  expect find(input) fails NoPeak.minor_peak(_)
  expect find(input, 6) == Landmarks { spike: 1, valley: 2, summit: 10, fitted_end: 135 }
}
