// Most of these tests make up a tetraploid's fits, to reach each edge of the rules.
import ./histogram
import ./landmarks
import ./peaks { Genome, Peaks }
import ./samples

fn made_up(copy_depth: F64, misfit: Int, differing: F64 = 0.02, makeup: Makeup = :ordinary) -> Fit {
  curve = fit.Curve {
    genome: Genome {
      ploidy: 4,
      unique_length: 1e8,
      repeated_length: 0.0,
      differing,
      family_ratios: [],
    },
    peaks: Peaks { copy_depth, sizes: [], overdispersion: 0.1, bias: 0.0 },
    spike: fit.Spike { start: 1.0, height: 0.0, power: 1.0, rate: 0.0 },
  }

  Fit { curve, makeup, misfit }
}

// With words of one base, the share of words that differ is that of bases.
fn shown(tried: [Fit]) -> List<F64> { choose(tried, 1).map(one => one.curve.peaks.copy_depth) }

test "each reading within the margin gets a column, lowest depth first" {
  tried = [made_up(60.0, 400), made_up(30.0, 601), made_up(20.0, 600), made_up(15.0, 500)]
  expect shown(tried) == [15.0, 20.0, 60.0]
}

test "two searches that end at one reading give one column, the better" {
  expect shown([made_up(30.0, 50), made_up(30.5, 40), made_up(30.5, 40), made_up(36.0, 60)])
    == [30.5, 36.0]
}

test "a plant of four times the size, whose copies are alike, is left out" {
  expect shown([made_up(5.0, 0, 0.00099), made_up(20.1, 100, 0.0499)]) == [20.1]
}

test "a reading is left out as a lookalike only if it meets every condition" {
  expect shown([made_up(5.0, 0, 0.00101), made_up(20.0, 0)]) == [5.0, 20.0]
  expect shown([made_up(5.0, 0, 0.0), made_up(20.0, 0, each(0.0501, 1.0))]) == [5.0, 20.0]
  expect shown([made_up(5.0, 0, 0.0), made_up(10.0, 0)]) == [5.0, 10.0]
  expect shown([made_up(5.0, 0, 0.0), made_up(20.0, 101)]) == [5.0]
  expect shown([made_up(5.0, 0, 0.0, :duplicated), made_up(20.0, 101)]) == [5.0, 20.0]
}

test "a duplicated genome has to be clearly better, and is shown beside the best other reading" {
  duplicated = made_up(10.0, 0, makeup: :duplicated)
  expect shown([duplicated, made_up(20.0, 100), made_up(40.0, 900)]) == [20.0]
  expect shown([duplicated, made_up(20.0, 101), made_up(40.0, 900)]) == [10.0, 20.0]
  expect shown([duplicated, made_up(10.3, 101), made_up(40.0, 900)]) == [10.0]
}

// The word depths that are shown for peaks of these sizes at 30, 60, 90 and so on.
fn triploid_depths(sizes: [F64]) -> List<F64> {
  input = histogram.parse(samples.ideal(30.0, sizes))
  marks = landmarks.find(input, 3)
  tried = candidates(Window(input, marks, ploidy: 3), marks.summit, 21)
  choose(tried, 21).map(one => (3.0 * one.curve.peaks.copy_depth).round())
}

test "a lone peak may be one copy or all of them" { expect triploid_depths([1e8]) == [30.0, 90.0] }

test "half the best depth is tried, though it's no reading of the tallest peak" {
  expect triploid_depths([8e6, 1e8]).has(30.0)
}

test "a duplicated genome isn't shown again at half its depth" {
  expect triploid_depths([1e8, 0.0, 0.0, 0.0, 1.5e8]) == [30.0]
}
