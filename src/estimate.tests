import ./accuracy { is_within }
import ./advice
import ./samples { Chromosomes, Plant, Sequenced, ThinPart }

fn interpretations_of(
  text: Str,
  is_inbred: Bool = false,
  ploidy: Ploidy = 2,
) -> List<Interpretation> {
  match from_histogram(histogram.parse(text), samples.word_length, is_inbred, ploidy) {
    :sized(sizing) => sizing.found
    :no_size(_) => []
  }
}

// Expects an interpretation that's close to this size and depth, and returns it.
fn check_column(found: [Interpretation], size: F64, depth: F64, within: F64) -> Interpretation {
  columns = found.map(one => accuracy.Column { size: one.size, depth: one.depth })
  found[accuracy.check_columns(columns, size, depth, within)]
}

// Expects an interpretation that's close to the plant in every figure, and returns it.
fn check_figures(plant: Plant, reads: Sequenced) -> Interpretation {
  found = interpretations_of(reads.histogram, ploidy: plant.ploidy)
  right = check_column(found, F64(plant.size), plant.depth, within: 0.03)
  expect (right.repeated_share - reads.repeated_share).abs() < 0.03
  expect right.differing_bases is some(share) and (share - plant.differing_bases).abs() < 0.002
  right
}

test "the reads of a made-up plant give back what it was made with" {
  plant = each(
    Plant { families: [], differing_bases: 0.01, depth: 40.0 },
    Plant { families: [2, 2, 3, 9], differing_bases: 0.0, depth: 30.0 },
    Plant { families: [2, 2, 2, 4, 14], differing_bases: 0.005, depth: 50.0 },
    Plant { families: [2, 2, 3], differing_bases: 0.03, depth: 44.0 },
    Plant { families: [2, 6], differing_bases: 0.008, depth: 18.0 },
  )

  reads = plant.sequence()
  right = check_figures(plant, reads)
  expect is_within(0.01, F64(right.ledger.errors), F64(reads.wrong_occurrences))
}

test "the reads of a crop that's mostly repeats give back its true figures" {
  set_time_limit(120s)
  plant = each(
    samples.crop(
      List.filled(15, 2) + [3, 3, 3, 5, 8, 20, 50, 150, 400],
      decay: 0.02,
      differing_bases: 0.005,
    ),
    samples.crop([300, 400], decay: 0.03, differing_bases: 0.01),
    samples.crop([300, 400], decay: 0.03, differing_bases: 0.0),
    samples.crop([100, 100, 200, 300], decay: 0.01, differing_bases: 0.005),
    samples.crop(List.filled(20, 35), decay: 0.0, differing_bases: 0.005),
    samples.crop(List.filled(10, 70), decay: 0.0, differing_bases: 0.003, error_rate: 0.001),
    samples.crop([700], decay: 0.0, differing_bases: 0.01, error_rate: 0.001),
  )

  reads = plant.sequence()
  expect reads.repeated_share > 0.6
  _ = check_figures(plant, reads)
}

test "a genome that's mostly duplicated isn't given only half or twice its size" {
  found = interpretations_of(samples.duplicated(24.0, share: 0.8, differing: each(0.02, 0.35)))
  expect found.any(one => is_within(0.03, one.size, 1e8))
}

type WordDepth = Int where 24 <= it <= 80
type DuplicatedPercent = Int where 0 <= it <= 95

// With hardly any differing words, a duplicated plant has the histogram of one half its size.
type DifferingPercent = Int where 2 <= it <= 50

fn check_duplicated(depth: WordDepth, duplicated: DuplicatedPercent, differing: DifferingPercent) {
  share = F64(duplicated) / 100.0
  found = interpretations_of(samples.duplicated(F64(depth), share, F64(differing) / 100.0))
  right = check_column(found, 1e8, F64(depth), within: 0.03)
  expect (right.repeated_share - share).abs() < 0.03
}

test "the true figures are shown however much of the genome is duplicated" (
  depth: WordDepth,
  duplicated: DuplicatedPercent,
  differing: DifferingPercent,
) {
  check_duplicated(depth, duplicated, differing)
}

test "the true figures are shown just past the two thirds in pairs that an ordinary fit allows" {
  set_time_limit(120s)
  (depth, differing) = each((24, 21), (24, 42), (24, 50), (46, 50))
  check_duplicated(depth, each(68..=73), differing)
}

// Draws seldom land here. The peak of three copies leans on the tallest, which is that of four.
test "the true figures are shown wherever the duplicated words make the tallest peak" {
  set_time_limit(120s)
  check_duplicated(each(55, 70, 80), each(77, 82, 90, 95), each(10..=17))
}

// 100 million bases, 71% of them in pairs, read at 32x. Each peak's variance is twice its mean.
const duplicated_wide: Str = embed "cases/duplicated_wide.histo"

test "a duplicated diploid with wide peaks gets its true figures in the ordinary fit's place" {
  found = interpretations_of(duplicated_wide)
  expect found.size == 1
  expect (check_column(found, 1e8, 32.0, within: 0.01).repeated_share - 0.71).abs() < 0.01
}

test "a plant that's up to 67% duplicated keeps its ordinary fits" {
  found = interpretations_of(samples.duplicated(24.0, each(0.6, 0.67), each(0.21, 0.5)))
  expect found.any(one => is_within(0.03, one.size, 1e8))
  expect found.all(one => one.makeup is :ordinary)
}

test "an outbred plant that looks 70% duplicated at half its depth isn't fitted that way" {
  found = interpretations_of(samples.duplicated(24.0, share: 0.0, differing: each(0.28, 0.3, 0.32)))
  expect found.any(one => is_within(0.03, one.size, 1e8))
  expect found.all(one => one.makeup is :ordinary)
}

type UnevenDepth = Int where 30 <= it <= 60
type UnevenPerThousand = Int where 0 <= it <= 50
type UnevenRepeatedPercent = Int where 0 <= it <= 50
type FamilySize = Int where 2 <= it <= 6
type ThinPercent = Int where 0 <= it <= 5
type ThinDepthPercent = Int where 60 <= it <= 100

test "an unevenly read diploid gets a column with its size and depth" (
  depth: UnevenDepth,
  differing: UnevenPerThousand,
  repeated: UnevenRepeatedPercent,
  families: [FamilySize; 2],
  thin: ThinPercent,
  thin_depth: ThinDepthPercent,
) {
  set_time_limit(120s)
  places = families.map(size => Int(size))
  sizes = samples.outbred(F64(differing) / 1000.0, F64(repeated) / 100.0, places).sizes()
  drawn = ThinPart { share: F64(thin) / 100.0, relative_depth: F64(thin_depth) / 100.0 }
  worst = ThinPart { share: 0.05, relative_depth: 0.6 }
  for part in [drawn, worst] {
    found = interpretations_of(samples.ideal(F64(depth) / 2.0, sizes, part))
    _ = check_column(found, 1e8, F64(depth), within: 0.03)
  }
}

type ChangedDepth = Int where 30 <= it <= 70
type ChangedPercent = Int where 60 <= it <= 90
type ChangedPerThousand = Int where 5 <= it <= 40

fn check_changed(depth: ChangedDepth, duplicated: ChangedPercent, differing: ChangedPerThousand) {
  sizes = samples.outbred(F64(differing) / 1000.0, F64(duplicated) / 100.0, [2]).sizes()
  found = interpretations_of(samples.ideal(F64(depth) / 2.0, sizes))
  _ = check_column(found, 1e8, F64(depth), within: 0.05)
}

test "a diploid whose copies both changed after it was duplicated gets its size and depth" (
  depth: ChangedDepth,
  duplicated: ChangedPercent,
  differing: ChangedPerThousand,
) {
  set_time_limit(120s)
  check_changed(depth, duplicated, differing)
}

// The model fits these worst in a band of shares that's too narrow for draws to be sure of hitting.
test "a diploid whose copies both changed gets its size and depth at every duplicated share" {
  set_time_limit(120s)
  check_changed(40, each(60..=90), each(20, 40))
}

// Expects one interpretation, with the line's size and depth, and returns it.
fn check_inbred(text: Str, size: F64, depth: F64) -> Interpretation {
  found = interpretations_of(text, is_inbred: true)
  expect found.size == 1
  check_column(found, size, depth, within: 0.03)
}

type InbredDepth = Int where 20 <= it <= 100
type InbredPercent = Int where 0 <= it <= 90
type Places = Int where 2 <= it <= 4
type DifferingPerMillion = Int where 0 <= it <= 1000

test "an inbred line that's up to 90% duplicated gets just its true figures" (
  depth: InbredDepth,
  duplicated: InbredPercent,
  places: Places,
  differing: DifferingPerMillion,
) {
  set_time_limit(120s)
  (share, bases) = (F64(duplicated) / 100.0, F64(differing) / 1e6)
  text = samples.inbred(F64(depth), share, places, 1.0 - (1.0 - bases).powi(samples.word_length))
  found = check_inbred(text, 1e8, F64(depth))
  expect (found.repeated_share - share).abs() < 0.03
  expect found.differing_bases is some(measured) and (measured - bases).abs() < 0.0002
}

// The pairs outnumber the unique words from 67%, and make the tallest peak from 74%.
test "an inbred line at 20x gets just its true figures, whichever of its peaks is the tallest" {
  set_time_limit(120s)
  (share, places) = each((0.0, 2), (0.7, 2), (0.74, 2), (0.9, 2), (0.9, 3), (0.9, 4))
  _ = check_inbred(samples.inbred(20.0, share, places, each(0.0, 0.0207)), 1e8, 20.0)
}

test "the reads of a made-up inbred line give back just its size and depth" {
  set_time_limit(120s)
  (families, differing_bases) = each((0, 0.001), (16, 0.0), (18, 0.0005))
  plant = Plant { families: List.filled(families, 2), differing_bases, depth: 20.0 }
  _ = check_inbred(plant.sequence().histogram, F64(plant.size), plant.depth)
}

// No peak of the model is skewed, but those of a genome that's all in families can add up to one.
test "the skewed side of an inbred line's peak isn't taken for peaks of its own" {
  skewed = samples.ideal(12.0, [0.0, 0.0, 0.0, 0.0, 1.5e6, 4.5e6, 9e6, 8.5e7])
  _ = check_inbred(skewed, 1e8, 93.3)
}

test "an outbred plant that's said to be inbred gets twice its size and half its depth" {
  _ = check_inbred(samples.ideal(20.0, [4e7, 8e7]), 2e8, 20.0)
}

test "a polyploid gets one set's figures, whichever of its peaks is the tallest" {
  set_time_limit(120s)
  (ploidy, within_pairs, between_pairs, tallest) =
    each((3, 0.002, 0.002, 3), (4, 0.0, 0.03, 2), (5, 0.01, 0.03, 1), (6, 0.002, 0.002, 6))

  plant = Chromosomes { ploidy, within_pairs, between_pairs }
  :sized(Sizing { marks, found, .. }) = from_histogram(
    histogram.parse(plant.histogram(15.0)),
    21,
    ploidy: ploidy,
  ) else panic("expected a size")

  expect (marks.summit - 15 * tallest).abs() <= 2
  right = check_column(found, 1e8, 15.0 * F64(ploidy), within: 0.01)
  expect (right.repeated_share - 0.3).abs() < 0.03
  expect right.differing_bases is some(share) and is_within(0.05, share, plant.differing_bases())
}

fn check_polyploid(plant: Chromosomes, copy_depth: F64) {
  found = interpretations_of(plant.histogram(copy_depth), ploidy: plant.ploidy)
  _ = check_column(found, 1e8, copy_depth * F64(plant.ploidy), within: 0.03)
}

test "a polyploid that's mostly in two places doesn't lose its column" {
  set_time_limit(120s)
  (repeated_share, differing) = each((0.7, 0.0), (0.7, 0.01), (0.8, 0.02))
  plant = Chromosomes {
    ploidy: 4,
    within_pairs: differing,
    between_pairs: differing,
    repeated_share,
    families: [2],
  }

  check_polyploid(plant, copy_depth: 15.0)
}

test "a hybrid triploid's deep repeats don't distort its figures" {
  plant = Chromosomes {
    ploidy: 3,
    within_pairs: 0.0,
    between_pairs: 0.03,
    repeated_share: 0.7,
    families: [10],
  }

  [found] = interpretations_of(plant.histogram(19.0), ploidy: 3) else panic("expected one column")
  expect (found.repeated_share - 0.7).abs() < 0.03
  expect found.differing_bases is some(share) and is_within(0.05, share, 0.02)
}

test "the reads of a made-up polyploid give back what it was made with" {
  set_time_limit(120s)
  (ploidy, differing_bases) = each((3, 0.01), (4, 0.003), (5, 0.02), (6, 0.01))
  plant = Plant { families: [2, 2, 3, 9], differing_bases, depth: 15.0 * F64(ploidy), ploidy }
  _ = check_figures(plant, plant.sequence())
}

type CopyDepth = Int where 15 <= it <= 25
type RepeatedPercent = Int where 0 <= it <= 70
type DifferingPerTenThousand = Int where 0 <= it <= 300

test "a clean polyploid gets a column with its size and depth" (
  ploidy: Sets,
  copy_depth: CopyDepth,
  repeated: RepeatedPercent,
  differing: [DifferingPerTenThousand; 2],
) {
  set_time_limit(120s)
  plant = Chromosomes {
    ploidy,
    within_pairs: F64(min(differing[0], differing[1])) / 1e4,
    between_pairs: F64(max(differing[0], differing[1])) / 1e4,
    repeated_share: F64(repeated) / 100.0,
  }

  check_polyploid(plant, F64(copy_depth))
}

// README.md says to size such a plant with --inbred alone.
test "a triploid with identical copies can lose its column to the rule on lookalikes" {
  plant = Chromosomes {
    ploidy: 3,
    within_pairs: 0.0,
    between_pairs: 0.0,
    repeated_share: 0.7,
    families: [2, 3],
  }

  [found] = interpretations_of(plant.histogram(15.0), ploidy: 3) else panic("expected one column")
  expect is_within(0.01, found.size, 1e8 / 3.0)
  _ = check_inbred(plant.histogram(15.0), 1e8, 45.0)
}

test "the high tail counts toward the size, as repeats" {
  [found] = interpretations_of(samples.ideal(20.0, [4e7, 8e7]) + "1000000000 4\n")
    else panic("expected one interpretation")

  expect found.ledger.tail == 4_000_000_000
  expect is_within(0.001, found.size, 2e8)
  expect is_within(0.005, found.repeated_share, 0.5)
}

test "half the depth means twice the size" {
  [halved, whole] = interpretations_of(samples.ideal(40.0, [1e8])) else panic("expected two")
  expect is_within(0.001, halved.size, 1e8) and is_within(0.001, whole.size, 5e7)
  expect halved.differing_bases is some(share) and share < 1e-5
  expect whole.differing_bases is none
}

test "a plant with no repeats never gets a share below zero" {
  found = interpretations_of(samples.ideal(each(7.5, 12.0, 20.0, 50.0), [4e7, 8e7]))
  expect found.size == 1 and 0.0 <= found[0].repeated_share < 0.001
}

test "the spike's foot counts as errors up to the summit, and no further" {
  input = histogram.parse(samples.ideal(20.0, [4e7, 8e7]))
  marks = landmarks.find(input)
  var fitted = Window(input, marks).fit_near(20.0, 1.05)
  fitted.curve.spike = fit.Spike { start: 1.0, height: 7.0, power: 0.0, rate: 0.0 }
  for row in input.rows {
    if row.depth < marks.valley { continue }
    expect expected_errors(row, marks, fitted) == if row.depth < marks.summit { 7.0 } else { 0.0 }
  }
}

test "a sample too shallow to have a valley gets no size" {
  expect interpretations_of(samples.ideal(each(0.3, 1.0, 1.5), [4e7, 8e7])).is_empty()
}

// As a counter writes it when it's told to drop the words seen fewer than `first` times.
fn starting_at(first: Int, whole: Str) -> Text { whole.lines()[first - 1..].join("\n") }

test "the one-copy peak isn't taken for the error spike" {
  expect interpretations_of(starting_at(25, samples.ideal(20.0, [7e7, 6.5e7]))).is_empty()
}

type FirstDepth = Int where 1 <= it <= 70

// The plant has been read at 40x, so it's also wrong to ask for more reads.
test "wherever a histogram starts, it gets the right size or is to be counted again" (
  first: FirstDepth,
  differing: DifferingPercent,
) {
  text = starting_at(first, samples.duplicated(40.0, 0.3, F64(differing) / 100.0))
  match from_histogram(histogram.parse(text), samples.word_length) {
    :sized(sizing) => expect sizing.found.any(one => is_within(0.01, one.size, 1e8))
    :no_size(reason) => expect first > 3 and advice.without_size(reason) is :count_again
  }
}

type Height = Int where 0 <= it <= 1_000_000_000_000
data Plateau { width: u8, height: Height }

// A histogram, and its total.
fn with_plateaus(plateaus: [Plateau]) -> (Text, Int) {
  var text = "1 5000\n2 500\n3 1\n", depth = 6, total = 6003
  for plateau in plateaus {
    for _ in 0..plateau.width % 16 {
      text.add("{depth} {plateau.height}\n")
      total += depth * plateau.height
      depth += 1
    }
  }

  (text + "100 1\n", total + 100)
}

fn check_sane(found: Interpretation, total: Int) {
  expect found.ledger.errors + found.ledger.peaks + found.ledger.tail == total
  expect found.size.is_finite() and found.size > 0.0 and found.depth > 0.0
  expect 0.0 <= found.repeated_share <= 1.0
  if found.differing_bases is some(share) { expect 0.0 <= share <= 1.0 }
}

test "a histogram of any shape gives sane figures, or none" (plateaus: [Plateau; 3]) {
  set_time_limit(120s)
  (text, total) = with_plateaus(plateaus)
  for found in interpretations_of(text) + interpretations_of(text, is_inbred: true) {
    check_sane(found, total)
  }
}

type Sets = Int where 3 <= it <= 6

test "a polyploid's histogram of any shape gives sane columns in order, or none" (
  plateaus: [Plateau; 3],
  ploidy: Sets,
) {
  set_time_limit(120s)
  (text, total) = with_plateaus(plateaus)
  found = interpretations_of(text, ploidy: ploidy)
  for at, one in found {
    check_sane(one, total)
    expect at == 0 or one.depth > found[at - 1].depth
  }
}
