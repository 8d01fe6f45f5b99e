// Fits the linked peaks, and the foot of the error spike under them, near a given depth.
import ./histogram { Histogram }
import ./landmarks { Landmarks }
import ./least_squares { Parameter }
import ./peaks { Genome, Peaks }

// Neighboring depths are pooled, so that a very deep sample takes no longer than this many points.
const max_points = 1000

// In a repeat with hundreds of copies, a change seldom makes a word that no other copy has. So only
// repeats up to this multiple of the summit's depth add words to the one-copy peak.
const max_varying_multiple = 100

// The foot of the spike falls as a power of the depth, or exponentially, or by a mix of the two.
pub data Spike { start: F64, height: F64, power: F64, rate: F64 }

pub fn Spike.words_at(self, depth: F64) -> F64 {
  @height * (depth / @start).pow(-@power) * (@rate * (@start - depth)).exp()
}

pub data Fit { genome: Genome, peaks: Peaks, spike: Spike }

fn Fit.words_at(self, depth: F64) -> F64 { @peaks.words_at(depth) + @spike.words_at(depth) }

// The mean number of words at a few neighboring depths.
data Point { depth: F64, words: F64, is_before_valley: Bool }

// The part of a histogram that's fitted. Every fit uses the same one, so that they can be compared.
pub type Window { points: List<Point>, peak_words: F64, varying_occurrences: F64 }

pub fn Window.new(input: Histogram, marks: Landmarks) -> Window {
  first = max(marks.spike, marks.valley.ceil_div(2))
  span = marks.peaks_end - first + 1

  // A third of the narrowest standard deviation that the summit can have.
  width = max(marks.summit.isqrt() / 3, span.ceil_div(max_points))
  points = List.filled_by(span.ceil_div(width), index => {
    from = first + index * width
    to = from + min(width - 1, marks.peaks_end - from)
    Point {
      depth: (F64(from) + F64(to)) / 2.0,
      words: F64(input.words_between(from, to)) / F64(to - from + 1),
      is_before_valley: to < marks.valley,
    }
  })

  varying_end = Int(min(i128(marks.summit) * max_varying_multiple, Int.max_value()))
  Window {
    points,
    peak_words: F64(input.words_between(marks.valley, marks.peaks_end)),
    varying_occurrences: F64(input.occurrences_between(marks.valley, varying_end)),
  }
}

// The best fit whose depth for one copy is within a factor of `leeway` of `copy_depth`.
pub fn Window.fit_near(self, copy_depth: F64, leeway: F64) -> Fit {
  solution = least_squares.minimize(@parameters(copy_depth, leeway), values => {
    fit = @fit_from(values)
    @points.map(point => even_noise(fit.words_at(point.depth)) - even_noise(point.words))
  })

  @fit_from(solution.values)
}

// Anscombe's transform gives every count about the same noise, so the tallest don't decide alone.
fn even_noise(words: F64) -> F64 { (words + 0.375).sqrt() }

// These are in the order that `fit_from` reads them.
fn Window.parameters(self, copy_depth: F64, leeway: F64) -> [Parameter; 9] {
  ln_depth = logarithm(copy_depth, copy_depth / leeway, copy_depth * leeway)
  overdispersion = Parameter { start: 0.5, low: 0.001, high: 1.0 + copy_depth }
  ln_unique = logarithm(@peak_words / 2.0, @peak_words / 100.0, @peak_words * 100.0)
  share = Parameter { start: 0.2, low: 0.0, high: 1.0 }

  foot = @points[0].words + 1.0
  ln_height = logarithm(foot, foot / 1000.0, foot * 10.0)
  power = Parameter { start: 3.0, low: 1.0, high: 30.0 }
  rate = Parameter { start: 0.0, low: 0.0, high: 10.0 }
  [ln_depth, overdispersion, ln_unique, share, share, share, ln_height, power, rate]
}

fn logarithm(start: F64, low: F64, high: F64) -> Parameter {
  Parameter { start: start.ln(), low: low.ln(), high: high.ln() }
}

fn Window.fit_from(self, values: [F64]) -> Fit {
  [
    ln_depth,
    overdispersion,
    ln_unique,
    differing,
    pair_ratio,
    family_ratio,
    ln_height,
    power,
    rate,
  ] = values else panic("there is one value for each parameter")

  copy_depth = ln_depth.exp()
  unique_length = ln_unique.exp()
  repeated_length = max(@varying_occurrences / (2.0 * copy_depth) - unique_length, 0.0)
  genome = Genome { unique_length, repeated_length, differing, pair_ratio, family_ratio }
  Fit {
    genome,
    peaks: Peaks { copy_depth, overdispersion, sizes: genome.peak_sizes() },
    spike: Spike { start: @points[0].depth, height: ln_height.exp(), power, rate },
  }
}

// The share of the words past the valley that a fit puts at the wrong depth, from 0 to 1.
pub fn Window.misfit(self, fit: Fit) -> F64 {
  var misplaced = 0.0, both = 0.0
  for point in @points {
    if point.is_before_valley { continue }
    expected = fit.words_at(point.depth)
    misplaced += (expected - point.words).abs()
    both += expected + point.words
  }

  misplaced / both
}
