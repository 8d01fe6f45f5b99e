import ./estimate { Sizing }
import ./samples

fn warnings_for(
  text: Str,
  word_length: Int = samples.word_length,
  ploidy: Ploidy = 2,
) -> List<Warning> {
  input = histogram.parse(text)
  :sized(Sizing { marks, found, .. }) =
    estimate.from_histogram(input, word_length, ploidy: ploidy) else panic("expected a size")
  find(input, marks, found, word_length, ploidy)
}

// Each of these fits well at a fraction of its depth, and gets several times its size.
test "a peak that's made of misread repeats is warned of" {
  set_time_limit(120s)
  families = List.filled(3, each(230, 220))
  plant = samples.crop(families, decay: 0.0, differing_bases: 0.003, error_rate: 0.004)
  expect warnings_for(plant.sequence().histogram) == [:misread_repeats, :too_small]
}

test "misread repeats are warned of when the genome's own peak passes for duplicated words" {
  set_time_limit(120s)
  plant = samples.crop(List.filled(7, 100), decay: 0.0, differing_bases: 0.0, error_rate: 0.005)
  expect warnings_for(plant.sequence().histogram) == [:duplicated, :misread_repeats, :too_small]
}

test "a crop whose repeats have decayed is warned only of its toy size" {
  set_time_limit(120s)
  plant = samples.crop([300, 400], decay: 0.03, differing_bases: 0.01)
  expect warnings_for(plant.sequence().histogram) == [:too_small]
}

test "the misreadings of words 150 times as deep have to come to half of the summit's words" {
  peak = "1 9000\n9 150\n10 204\n11 150\n"  // 504 words, and four deep ones have 252 misreadings.
  expect warnings_for(peak + "1500 4").has(:misread_repeats)
  expect warnings_for(peak + "16 100\n1500 4").has(:misread_repeats)
  expect not warnings_for(peak + each("1499 4", "1500 3", "15 1\n1500 4")).has(:misread_repeats)
  expect not warnings_for(peak + "1500 4", word_length: 20).has(:misread_repeats)
}

type Multiple = Int where 2 <= it <= 6
type Percent = Int where 0 <= it <= 40

// The plant's peaks are at `multiple` and twice `multiple` times the contaminant's depth of 10.
test "a contaminated sample gets the plant's depth, or a warning" (
  multiple: Multiple,
  differing: Percent,
  foreign_reads: Percent,
) {
  var sizes = List.filled(2 * multiple, 0.0)
  sizes[0] = 1e6 * F64(foreign_reads * 2 * multiple)
  sizes[multiple - 1] = 2e6 * F64(differing)
  sizes[2 * multiple - 1] = 1e6 * F64(100 - differing)

  input = histogram.parse(samples.ideal(10.0, sizes))
  :sized(Sizing { marks, found, .. }) =
    estimate.from_histogram(input, 21) else panic("expected a size")
  expect found.any(one => (one.depth / F64(20 * multiple) - 1.0).abs() < 0.03)
    or not find(input, marks, found, 21).is_empty()
}

// The plant's peaks are at 20 and 40, and it gets twice its size.
test "a small contaminant that passes for the one-copy peak is warned of" {
  differing = each(0.33, 0.4, 0.48)
  input = samples.ideal(10.0, [4e6, 2e8 * differing, 0.0, 1e8 * (1.0 - differing)])
  expect warnings_for(input) == [:duplicated]
}

test "a clean plant with 40% of its words differing gets no warning" {
  expect warnings_for(samples.ideal(20.0, [8e7, 6e7])).is_empty()
}

test "a deeper peak needs a tenth of the tallest's words, and more occurrences" {
  peak = "1 9000\n9 150\n10 200\n11 150\n1000 1\n"
  expect warnings_for(peak + each("200 50", "50 101")).has(:deeper_peak)
  expect not warnings_for(peak + each("200 49", "50 100")).has(:deeper_peak)
}

test "the two-copy peak and repeats aren't a deeper peak, though they have more of the reads" {
  expect warnings_for(samples.ideal(20.0, [1e8, 6e7, 2e7, 2e7])).is_empty()
}

test "a file that's cut in the middle of a number is warned of" {
  whole = samples.duplicated(40.0, share: 0.3, differing: 0.2)
  expect warnings_for(whole.lines()[..64].join("\n") + "\n65 1").has(:capped)
}

// A plant whose repeats add `words` words at each depth up to 20,000.
fn with_long_tail(words: Int) -> Text {
  plant = histogram.parse(samples.duplicated(40.0, share: 0.3, differing: 0.2))
  List.filled_by(20_000, at => "{at + 1} {plant.words_at(at + 1) + words}\n").join("")
}

test "a cap is warned of where the counter dropped the rest of a thin tail" {
  expect warnings_for(with_long_tail(7).lines()[..10_000].join("\n")) == [:capped]
}

// A thinner tail can pass for the end of a whole histogram.
type TailWords = Int where 16 <= it <= 1000
type Cut = Int where 1 <= it <= 100_000

test "a histogram that's cut at any byte never gets a size without a warning" (
  words: TailWords,
  cut: Cut,
) {
  input = histogram.parse(with_long_tail(words).first_bytes(cut)) catch _ { return }
  :sized(Sizing { marks, found, .. }) = estimate.from_histogram(input, 21) else return
  expect find(input, marks, found, 21).has(:capped)
}

test "over 16 words near the last depth are a cap, and 16 aren't" {
  peak = "1 9000\n9 150\n10 200\n11 150\n"
  expect warnings_for(peak + each("20 16\n21 1", "894 16\n900 1")).has(:capped)
  expect not warnings_for(peak + each("20 15\n21 1", "19 16\n21 1", "893 16\n900 1")).has(:capped)
}

type Tenths = Int where 1 <= it <= 10

test "a plant that's read at 1x or less never gets a size without a warning" (
  depth: Tenths,
  chloroplast: Percent,
  drops_words_seen_once: Bool,
) {
  set_time_limit(120s)
  lines = samples.skim(F64(depth) / 10.0, F64(chloroplast) / 100.0).lines()
  input = histogram.parse(lines[if drops_words_seen_once { 1 } else { 0 }..].join("\n"))
  :sized(Sizing { marks, found, .. }) = estimate.from_histogram(input, 21) else return
  expect not find(input, marks, found, 21).is_empty()
}

test "a polyploid's own peaks and repeats bring no warning" {
  set_time_limit(120s)
  (ploidy, within_pairs, between_pairs) =
    each((3, 0.03, 0.03), (4, 0.007, 0.007), (4, 0.002, 0.02), (5, 0.001, 0.001), (6, 0.01, 0.01))
  plant = samples.Chromosomes {
    ploidy,
    within_pairs,
    between_pairs,
    repeated_share: 0.7,
    families: [2, 3, 4],
  }

  expect warnings_for(plant.histogram(copy_depth: 15.0), ploidy: ploidy).is_empty()
}

test "a peak well beyond a polyploid's own is warned of, whichever of those is the tallest" {
  set_time_limit(120s)
  differing = each(0.002, 0.015)
  var sizes =
    samples.Chromosomes { ploidy: 4, within_pairs: differing, between_pairs: differing }.sizes()

  sizes[each(11, 15)] += 3e7
  expect warnings_for(samples.ideal(15.0, sizes), ploidy: 4) == [:deeper_peak]
}

test "a polyploid is too small if one of its sets is" {
  plant = samples.Chromosomes { ploidy: 4, within_pairs: 0.02, between_pairs: 0.02 }
  expect warnings_for(samples.ideal(15.0, plant.sizes().map(size => 0.4 * size)), ploidy: 4)
    == [:too_small]
}
