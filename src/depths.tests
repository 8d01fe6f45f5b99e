import ./histogram
import ./landmarks
import ./samples

// The plausible depths of one copy, for peaks of these sizes at 40, 80, 120 and so on.
fn depths_for(sizes: [F64]) -> List<F64> {
  input = histogram.parse(samples.ideal(40.0, sizes))
  marks = landmarks.find(input)
  fits = keep_plausible(candidates(Window(input, marks), marks.summit))
  fits.map(kept => kept.curve.peaks.copy_depth.round())
}

test "a small peak at half the depth of the tallest settles it" {
  expect depths_for([each(1e7, 4e7, 7e7), 1e8]) == [40.0]
  expect depths_for([4e7, 8e7, 3e6, 6e6]) == [40.0]
}

test "a lone peak may be one copy or two" { expect depths_for([1e8]) == [20.0, 40.0] }

test "a first peak that's the tallest may be one copy or two" {
  expect depths_for([1e8, each(1e7, 6e7)]) == [20.0, 40.0]
}

expect is_about_as_good(600, 400) and not is_about_as_good(601, 400)

type CopyDepth = Int where 12 <= it <= 120
type Percent = Int where 0 <= it <= 60

// An inbred line's peaks are also those of a plant of half the size, whose copies differ greatly.
test "an inbred line never loses either depth" (depth: CopyDepth, pairs: Percent) {
  input = histogram.parse(samples.ideal(F64(depth), [1e8, 1e6 * F64(pairs)]))
  marks = landmarks.find(input)
  [halved, whole] =
    keep_plausible(candidates(Window(input, marks), marks.summit)) else panic("expected two fits")

  expect (halved.curve.peaks.copy_depth * 2.0 / F64(depth) - 1.0).abs() < 0.01
  expect (whole.curve.peaks.copy_depth / F64(depth) - 1.0).abs() < 0.01
}
