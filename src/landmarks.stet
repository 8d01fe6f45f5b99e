// Finds the valley after the error spike and the tallest peak beyond it, before anything is fitted.
import ./histogram { Count, Histogram }
import ./peaks { Ploidy }

// Some counters drop most of the words that were seen once or twice, which moves the spike's top.
const deepest_spike_top = 3

// Two counts differ only if they're this many standard deviations of counting noise apart.
const noise_margin = 4

// Each of these is a depth.
pub data Landmarks {
  spike: Int,
  valley: Int,
  summit: Int,      // The top of the tallest peak.
  fitted_end: Int,  // The peaks are fitted to the rows up to this one.
}

pub type NoPeak =
  | no_spike
  | no_valley(is_piled_at_cap: Bool)
  | minor_peak(words: Int)  // The distinct words from the valley to the fitted end.
  | cut_off

// The counts fall from the spike to the valley, and rise again to the summit. Neither the fall nor
// the rise is just noise, and the rise isn't one odd row.
pub spec fn is_valley(input: Histogram, marks: Landmarks) -> Bool {
  marks.spike < marks.valley < marks.summit
    and is_beyond_noise(input.stated_words(marks.spike), input.stated_words(marks.valley))
    and rises_after(input, marks.valley)
    and input.stated_words(marks.summit) > input.stated_words(marks.valley)
}

spec fn rises_after(input: Histogram, valley: Int) -> Bool {
  any depth: Int {
    depth > valley and is_beyond_noise(median(input, depth), median(input, valley))
  }
}

// Over four standard deviations apart. The variance of a difference of counts is their sum.
spec fn is_beyond_noise(high: Int, low: Int) -> Bool {
  high > low and (high - low) * (high - low) > 16 * (high + low)
}

spec fn median(input: Histogram, depth: Int) -> Int {
  left = input.stated_words(depth - 1)
  right = input.stated_words(depth + 1)
  max(min(left, right), min(max(left, right), input.stated_words(depth)))
}

pub fn find(input: Histogram, ploidy: Ploidy = 2) -> Landmarks {
  claim if succeeds { is_valley(input, result) }

  spike = find_spike(input)
  if spike <= deepest_spike_top { return find_after(input, spike, ploidy) }

  // A histogram that starts deeper may start on one of the genome's peaks. Its first row is the
  // spike's foot only if there's a peak far beyond it.
  marks = find_after(input, spike, ploidy) catch reason {
    fail if reason is :cut_off { reason } else { NoPeak.no_spike }
  }

  if spike > marks.summit / 4 { fail NoPeak.no_spike }
  marks
}

fn find_after(input: Histogram, spike: Int, ploidy: Ploidy) -> Landmarks {
  claim if succeeds { is_valley(input, result) }

  valley = find_valley(input, spike) else fail NoPeak.no_valley(is_piled_at_cap(input))
  if not is_clearly_more(input.words_at(spike), input.words_at(valley)) { fail NoPeak.no_spike }

  summit = find_summit(input, valley) else fail NoPeak.no_valley(is_piled_at_cap(input))
  if is_capped(input) and not falls_by_half(input, summit) { fail NoPeak.cut_off }

  fitted_end = find_fitted_end(input, summit, ploidy)
  if is_minor_peak(input, valley, fitted_end) {
    fail NoPeak.minor_peak(input.words_between(valley, fitted_end))
  }

  Landmarks { spike, valley, summit, fitted_end }
}

// Whether the counter stopped at some depth, and dropped the deeper words or piled them in its last
// row. A whole histogram trails off into rows of a few words. This keeps the last row out of the
// fit, and can cost the size. The warning goes by `warnings.seems_capped`, which holds whenever
// this does, and also for a file that's cut short, or a cap in a thin tail.
pub fn is_capped(input: Histogram) -> Bool {
  claim result == (input.last_row().words > 16)

  is_clearly_more(input.last_row().words, 0)
}

// Whether a cap's row holds so much of the reads that the genome's peak may be in it.
fn is_piled_at_cap(input: Histogram) -> Bool {
  spec deepest = input.last_row()
  claim result == (deepest.words > 16 and 4 * deepest.depth * deepest.words > input.total)

  last = input.last_row()
  is_capped(input) and last.depth * last.words > input.total / 4
}

fn is_clearly_more(words: Count, than: Count) -> Bool {
  claim result == is_beyond_noise(words, than)

  excess = i128(words - than)
  excess > 0 and excess * excess > noise_margin * noise_margin * (i128(words) + than)
}

// The median of three neighboring counts, so that one odd row is neither a peak nor a valley.
fn height(input: Histogram, depth: Int) -> Int {
  claim result == median(input, depth)

  [input.words_at(depth - 1), input.words_at(depth), input.words_at(depth + 1)].sorted()[1]
}

fn find_spike(input: Histogram) -> Int {
  shallowest = input.rows.filter(row => row.depth <= deepest_spike_top)
  shallowest.max_by(row => row.words)?.depth else input.rows[0].depth
}

// The lowest point between the spike and the first clear rise, if there is such a rise.
fn find_valley(input: Histogram, spike: Int) -> Int? {
  claim if result is some(found) {
    found == spike or (found > spike and rises_after(input, found))
  }

  var valley = spike, floor = input.words_at(spike), previous = spike
  for at, row in input.rows {
    invariant spike <= valley <= previous
    invariant valley == spike or floor == median(input, valley)
    invariant previous == spike or every later in input.rows[at..] { later.depth > previous }

    if row.depth <= spike { continue }

    // After a gap in the rows, the gap's first depth may be the lowest point.
    for depth in [previous + 1, row.depth] {
      here = height(input, depth)
      if is_clearly_more(here, floor) { return valley }
      if (here, input.words_at(depth)) < (floor, input.words_at(valley)) {
        valley = depth
        floor = here
      }
    }

    previous = row.depth
  }

  none
}

fn find_summit(input: Histogram, valley: Int) -> Int? {
  beyond = input.rows.filter(row => row.depth > valley)
  tallest = try beyond.max_by(row => (solid_height(input, row.depth), row.words))
  if solid_height(input, tallest.depth) > input.words_at(valley) { tallest.depth } else { none }
}

// What a row and one of its neighbors both reach. Rows that alternate between high and low look
// like a rise, but hold no peak.
fn solid_height(input: Histogram, depth: Int) -> Int {
  min(height(input, depth), input.words_at(depth))
}

// The last row is left out, since it may be a pile of deeper words.
fn falls_by_half(input: Histogram, summit: Int) -> Bool {
  half = height(input, summit) / 2
  input.rows.any(row => summit < row.depth < input.last_row().depth and row.words <= half)
}

// The summit may be the one-copy peak, so this takes in the words that are in up to two places on
// every copy. For a diploid, it's 4.5 times the summit's depth.
fn find_fitted_end(input: Histogram, summit: Int, ploidy: Ploidy) -> Int {
  last_trusted = if is_capped(input) { input.last_row().depth - 1 } else { Int.max_value() }
  Int(min(i128(summit) * ploidy * 9 / 4, last_trusted))
}

// In a shallow sample the genome is still inside the spike, and the first peak is the chloroplast's
// or a repeat's. Then the spike dwarfs the peaks, or holds too much at depths where errors are
// rare.
fn is_minor_peak(input: Histogram, valley: Int, fitted_end: Int) -> Bool {
  in_peaks = input.occurrences_between(valley, fitted_end)
  in_spike = input.occurrences_between(1, valley - 1)
  in_spike_foot = input.occurrences_between(deepest_spike_top + 1, valley - 1)
  in_spike.ceil_div(5) > in_peaks or in_spike_foot > in_peaks / 2
}
