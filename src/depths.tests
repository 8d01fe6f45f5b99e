import ./histogram
import ./landmarks
import ./samples

// The plausible depths of one copy, for peaks of these sizes at 40, 80, 120 and so on.
fn depths_for(sizes: [F64]) -> List<F64> {
  input = histogram.parse(samples.ideal(40.0, sizes))
  marks = landmarks.find(input)
  fits = keep_plausible(candidates(Window(input, marks), marks.summit))
  fits.map(kept => kept.curve.peaks.copy_depth.round())
}

test "a small peak at half the depth of the tallest leaves one plausible depth" {
  expect depths_for([each(1e7, 4e7, 7e7), 1e8]) == [40.0]
  expect depths_for([4e7, 8e7, 3e6, 6e6]) == [40.0]
}

test "a lone peak may be one copy or two" { expect depths_for([1e8]) == [20.0, 40.0] }

test "a first peak that's the tallest may be one copy or two" {
  expect depths_for([1e8, each(1e7, 6e7)]) == [20.0, 40.0]
}

// With the contaminant for its first peak, the summit could be read as four copies.
test "a contaminant at a quarter of the summit's depth doesn't cost a plant its own" {
  expect depths_for([each(7e6, 2e7), each(0.0, 5e7), 0.0, 7.5e7])
    .any(depth => { (depth - 80.0).abs() <= 2.0 })
}

// `paired` is the share of its bases that are in two places, and `differing` is a share of words.
fn made_up(
  copy_depth: F64,
  misfit: Misfit,
  makeup: fit.Makeup = :ordinary,
  paired: F64 = 0.8,
  differing: F64 = 0.2,
) -> Fit {
  curve = fit.Curve {
    genome: Genome {
      unique_length: 1.0 - paired,
      repeated_length: paired,
      differing,
      family_ratios: [paired / 2.0 / (1.0 - paired)],
    },
    peaks: peaks.Peaks { copy_depth, sizes: [], overdispersion: 0.1, bias: 0.0 },
    spike: fit.Spike { start: 1.0, height: 0.0, power: 1.0, rate: 0.0 },
  }

  Fit { curve, makeup, misfit }
}

// Fits at 10, 20 and 40, which have these misfits.
fn usual_fits(each_misfit: [Misfit; 3], deepest: fit.Makeup = :ordinary) -> UsualFits {
  UsualFits {
    halved: made_up(10.0, each_misfit[0]),
    best: made_up(20.0, each_misfit[1]),
    doubled: made_up(40.0, each_misfit[2], deepest),
  }
}

fn kept_depths(
  each_misfit: [Misfit; 3],
  is_inbred: Bool = false,
  deepest: fit.Makeup = :ordinary,
) -> List<F64> {
  tried = Candidates { rivals: usual_fits(each_misfit, deepest).list() }
  keep_plausible(tried, is_inbred).map(kept => kept.curve.peaks.copy_depth)
}

test "a deeper fit has a margin of three points, and a shallower one has one point" {
  expect kept_depths([600, 400, 800]) == [10.0, 20.0, 40.0]
  expect kept_depths([601, 400, 801]) == [20.0]
  expect kept_depths([400, 800, 801]) == [10.0, 20.0]
}

test "a deeper fit has only one point if it's duplicated, or the plant is inbred" {
  (is_inbred, deepest) = each((true, fit.Makeup.ordinary), (false, fit.Makeup.duplicated))
  expect kept_depths([601, 400, 600], is_inbred, deepest) == [20.0, 40.0]
  expect kept_depths([601, 400, 601], is_inbred, deepest) == [20.0]
}

test "a bystander can be ruled out, but rules out nothing" {
  (misfit, columns) = each((0, 2), (600, 2), (601, 1))
  tried = Candidates { bystander: made_up(10.0, misfit, :duplicated), rivals: [made_up(20.0, 400)] }
  expect keep_plausible(tried).size == columns
}

test "the four-copy fit has to be clearly better than each usual one" {
  as_four_copies = made_up(9.0, 20, :duplicated)
  expect earns_a_place(as_four_copies, usual_fits([126, 126, 126]))
  close = usual_fits(each([125, 900, 900], [900, 125, 900], [900, 900, 125]))
  expect not earns_a_place(as_four_copies, close)
}

test "the four-copy fit needs under a quarter of each usual misfit" {
  as_four_copies = made_up(9.0, 100, :duplicated)
  expect earns_a_place(as_four_copies, usual_fits([401, 401, 401]))
  expect not earns_a_place(as_four_copies, usual_fits([900, 400, 900]))
}

test "the four-copy fit needs 68% of its bases in two places, and a tenth of its words differing" {
  (paired, differing, earns) = each((0.681, 0.1, true), (0.679, 0.1, false), (0.681, 0.099, false))
  as_four_copies = made_up(9.0, 0, :duplicated, paired, differing)
  expect earns_a_place(as_four_copies, usual_fits([900, 900, 900])) == earns
}

type CopyDepth = Int where 12 <= it <= 120
type Percent = Int where 0 <= it <= 60

// An inbred line's peaks are also those of a plant of half the size, whose copies differ greatly.
test "an inbred line never loses either depth" (depth: CopyDepth, pairs: Percent) {
  input = histogram.parse(samples.ideal(F64(depth), [1e8, 1e6 * F64(pairs)]))
  marks = landmarks.find(input)
  [halved, whole] =
    keep_plausible(candidates(Window(input, marks), marks.summit)) else panic("expected two fits")

  expect (halved.curve.peaks.copy_depth * 2.0 / F64(depth) - 1.0).abs() < 0.01
  expect (whole.curve.peaks.copy_depth / F64(depth) - 1.0).abs() < 0.01
}
