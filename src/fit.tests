import ./samples

fn window_of(text: Str) -> Window {
  input = histogram.parse(text)
  Window(input, landmarks.find(input))
}

test "a fit finds the depth and the peaks' sizes from a rough guess" {
  copy_depth = each(7.0, 20.0, 333.0)
  window = window_of(samples.ideal(copy_depth, [4e7, 8e7]))
  fit = window.fit_near(copy_depth * each(0.85, 1.15), 1.4)
  expect (fit.curve.peaks.copy_depth / copy_depth - 1.0).abs() < 0.002
  expect (fit.curve.genome.unique_length / 1e8 - 1.0).abs() < 0.005
  expect (fit.curve.genome.differing - 0.2).abs() < 0.005
  expect fit.misfit < 20
}

test "a fit that's held to the wrong depth shows it in its misfit" {
  window = window_of(samples.ideal(20.0, [4e7, 8e7]))
  fit = window.fit_near(30.0, 1.05)
  expect 28.5 < fit.curve.peaks.copy_depth < 31.6
  expect fit.misfit > 1500
}

test "a genome that was once tripled, like a cabbage's, fits at its true depth" {
  fit = window_of(samples.ideal(20.0, [0.0, 1e8, 0.0, 5e6, 0.0, 2e7])).fit_near(20.0, 1.4)
  expect fit.misfit < 20
}

test "a polyploid's fit finds how much its copies differ, within pairs and between them" {
  ploidy: Ploidy = each(3..=6)
  plant = samples.Chromosomes { ploidy, within_pairs: 0.01, between_pairs: 0.03 }
  input = histogram.parse(plant.histogram(copy_depth: 20.0))
  fit = Window(input, landmarks.find(input, ploidy), ploidy: ploidy).fit_near(19.0, 1.4)
  expect (fit.curve.peaks.copy_depth - 20.0).abs() < 0.05
  expect (fit.curve.genome.unique_length / 7e7 - 1.0).abs() < 0.01
  expect (fit.curve.genome.differing - 0.190).abs() < 0.01
  expect (fit.curve.genome.divergence - 0.349).abs() < 0.01
  expect fit.misfit < 20
}

test "a lone peak isn't explained as the changed words of a polyploid's deep repeats" {
  input = histogram.parse(samples.ideal(60.0, [3e7]) + "900 5000000\n1000 1\n")
  fit = Window(input, landmarks.find(input, 4), ploidy: 4).fit_near(60.0, 1.5)
  expect fit.curve.genome.differing_bases(21) is none
}
