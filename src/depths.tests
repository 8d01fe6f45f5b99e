import ./histogram
import ./landmarks
import ./samples

// The plausible depths of one copy, for peaks of these sizes at 40, 80, 120 and so on.
fn depths_for(sizes: [F64]) -> List<F64> {
  input = histogram.parse(samples.ideal(40.0, sizes))
  marks = landmarks.find(input)
  fits = keep_plausible(candidates(Window(input, marks), marks.summit))
  fits.map(kept => kept.curve.peaks.copy_depth.round())
}

test "a small peak at half the depth of the tallest settles it" {
  expect depths_for([each(1e7, 4e7, 7e7), 1e8]) == [40.0]
  expect depths_for([4e7, 8e7, 3e6, 6e6]) == [40.0]
}

test "a lone peak may be one copy or two" { expect depths_for([1e8]) == [20.0, 40.0] }

test "a first peak that's the tallest may be one copy or two" {
  expect depths_for([1e8, each(1e7, 6e7)]) == [20.0, 40.0]
}

// With the contaminant for its first peak, the summit could be read as four copies.
test "a contaminant at a quarter of the summit's depth doesn't cost a plant its own" {
  expect depths_for([each(7e6, 2e7), each(0.0, 5e7), 0.0, 7.5e7])
    .any(depth => { (depth - 80.0).abs() <= 2.0 })
}

// The depths that are kept, of made-up fits at 10, 20 and 40 that have these misfits.
fn kept_depths(
  made_up: [Misfit; 3],
  is_inbred: Bool = false,
  deepest: fit.Makeup = :ordinary,
) -> List<F64> {
  input = histogram.parse(samples.ideal(20.0, [4e7, 8e7]))
  found = Window(input, landmarks.find(input)).fit_near(20.0, rival_leeway)
  var fits = [found, found, found]
  for at, depth in [10.0, 20.0, 40.0] {
    fits[at].curve.peaks.copy_depth = depth
    fits[at].misfit = made_up[at]
  }

  fits[2].makeup = deepest
  keep_plausible(fits, is_inbred).map(kept => kept.curve.peaks.copy_depth)
}

test "a deeper fit has a margin of three points, and a shallower one has one point" {
  expect kept_depths([600, 400, 800]) == [10.0, 20.0, 40.0]
  expect kept_depths([601, 400, 801]) == [20.0]
  expect kept_depths([400, 800, 801]) == [10.0, 20.0]
}

test "a deeper fit has only one point if it's duplicated, or the plant is inbred" {
  (is_inbred, deepest) = each((true, fit.Makeup.ordinary), (false, fit.Makeup.duplicated))
  expect kept_depths([601, 400, 600], is_inbred, deepest) == [20.0, 40.0]
  expect kept_depths([601, 400, 601], is_inbred, deepest) == [20.0]
}

type CopyDepth = Int where 12 <= it <= 120
type Percent = Int where 0 <= it <= 60

// An inbred line's peaks are also those of a plant of half the size, whose copies differ greatly.
test "an inbred line never loses either depth" (depth: CopyDepth, pairs: Percent) {
  input = histogram.parse(samples.ideal(F64(depth), [1e8, 1e6 * F64(pairs)]))
  marks = landmarks.find(input)
  [halved, whole] =
    keep_plausible(candidates(Window(input, marks), marks.summit)) else panic("expected two fits")

  expect (halved.curve.peaks.copy_depth * 2.0 / F64(depth) - 1.0).abs() < 0.01
  expect (whole.curve.peaks.copy_depth / F64(depth) - 1.0).abs() < 0.01
}
