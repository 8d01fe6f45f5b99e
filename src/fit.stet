// Fits the linked peaks, and the foot of the error spike under them, near a given depth.
import ./histogram { Histogram }
import ./landmarks { Landmarks }
import ./least_squares { Parameter }
import ./peaks { Genome, Peaks }

// Neighboring depths are pooled, so that a very deep sample takes no longer than this many points.
const max_points = 1000

// In a repeat with hundreds of copies, a change seldom makes a word that no other copy has. So only
// repeats up to this multiple of the summit's depth add words to the one-copy peak.
const max_varying_multiple = 100

// Enough to fill the fitted range, even when the depth is a quarter of the summit's.
const largest_diploid_family = 10

// The foot of the spike falls as a power of the depth, or exponentially, or by a mix of the two.
pub data Spike { start: F64, height: F64, power: F64, rate: F64 }

pub fn Spike.words_at(self, depth: F64) -> F64 {
  @height * (depth / @start).pow(-@power) * (@rate * (@start - depth)).exp()
}

pub data Curve { genome: Genome, peaks: Peaks, spike: Spike }

fn Curve.words_at(self, depth: F64) -> F64 { @peaks.words_at(depth) + @spike.words_at(depth) }

// How many in 10,000 of the words past the valley a curve puts at the wrong depth.
pub type Misfit = Int where 0 <= it <= 10_000

// How many families of any one size a genome may have for each of its unique words.
pub table Makeup | max_family_ratio: F64 {
  ordinary       | 1.0
  duplicated     | 100.0
}

pub data Fit { curve: Curve, makeup: Makeup, misfit: Misfit }

// The mean number of words at a few neighboring depths.
data Point { depth: F64, words: F64, is_before_valley: Bool }

// The part of a histogram that's fitted. Every fit uses the same one, so that they can be compared.
pub type Window {
  points: List<Point>,
  peak_words: F64,
  varying_occurrences: F64,
  max_differing: F64,  // The largest share of words that a fit may have differ between the copies.
}

pub fn Window.new(input: Histogram, marks: Landmarks, max_differing: F64 = 1.0) -> Window {
  first = max(marks.spike, marks.valley.ceil_div(2))
  span = marks.peaks_end - first + 1

  // A third of the narrowest standard deviation that the summit can have.
  width = max(marks.summit.isqrt() / 3, span.ceil_div(max_points))
  points = List.filled_by(span.ceil_div(width), index => {
    from = first + index * width
    to = from + min(width - 1, marks.peaks_end - from)
    Point {
      depth: (F64(from) + F64(to)) / 2.0,
      words: F64(input.words_between(from, to)) / F64(to - from + 1),
      is_before_valley: to < marks.valley,
    }
  })

  varying_end = Int(min(i128(marks.summit) * max_varying_multiple, Int.max_value()))
  Window {
    points,
    peak_words: F64(input.words_between(marks.valley, marks.peaks_end)),
    varying_occurrences: F64(input.occurrences_between(marks.valley, varying_end)),
    max_differing,
  }
}

// The best fit whose depth for one copy is within a factor of `leeway` of `copy_depth`.
pub fn Window.fit_near(self, copy_depth: F64, leeway: F64, makeup: Makeup = :ordinary) -> Fit {
  parameters = Unknown.all.map(unknown => @parameter(unknown, copy_depth, leeway, makeup))

  // The chances take most of the time, and most of the search's trials leave them as they were.
  var form = [0.0; 3], chances = List<List<F64>>()
  solution = least_squares.minimize(parameters, values => {
    curve = @curve_from(unknown => values[Int(unknown)])
    if curve.peaks.form() != form {
      form = curve.peaks.form()
      chances = @points.map(point => curve.peaks.chances_at(point.depth))
    }

    List.filled_by(@points.size, at => {
      expected = curve.peaks.words_with(chances[at]) + curve.spike.words_at(@points[at].depth)
      even_noise(expected) - even_noise(@points[at].words)
    })
  })

  best = @curve_from(unknown => solution.values[Int(unknown)])
  Fit { curve: best, makeup, misfit: @misfit(best) }
}

// Anscombe's transform gives every count about the same noise, so the tallest don't decide alone.
fn even_noise(words: F64) -> F64 { (words + 0.375).sqrt() }

// What the search varies. Each is a field of a Curve, or its logarithm.
type Unknown =
  | ln_copy_depth
  | overdispersion
  | bias
  | ln_unique_length
  | differing
  | pairs
  | triples
  | quadruples
  | larger_families
  | ln_spike_height
  | spike_power
  | spike_rate

fn Window.parameter(
  self,
  unknown: Unknown,
  copy_depth: F64,
  leeway: F64,
  makeup: Makeup,
) -> Parameter {
  match unknown {
    :ln_copy_depth => logarithm_near(copy_depth, leeway)
    :overdispersion => Parameter { start: 0.5, low: 0.001, high: 1.0 + copy_depth }
    :bias => Parameter { start: 0.005, low: 0.0, high: 0.25 }
    :ln_unique_length => logarithm_near(@peak_words / 2.0, 100.0)
    :differing => Parameter { start: 0.2 * @max_differing, low: 0.0, high: @max_differing }
    :pairs | :triples | :quadruples | :larger_families => {
      Parameter { start: 0.05, low: 0.0, high: makeup.max_family_ratio }
    }
    :ln_spike_height => logarithm_near(@points[0].words + 1.0, 1000.0)
    :spike_power => Parameter { start: 3.0, low: 1.0, high: 30.0 }
    :spike_rate => Parameter { start: 0.0, low: 0.0, high: 10.0 }
  }
}

fn logarithm_near(start: F64, leeway: F64) -> Parameter {
  Parameter { start: start.ln(), low: (start / leeway).ln(), high: (start * leeway).ln() }
}

fn Window.curve_from(self, value: fn(Unknown) -> F64) -> Curve {
  copy_depth = value(:ln_copy_depth).exp()
  unique_length = value(:ln_unique_length).exp()
  genome = Genome {
    unique_length,
    repeated_length: max(@varying_occurrences / (2.0 * copy_depth) - unique_length, 0.0),
    differing: value(:differing),
    family_ratios: [value(:pairs), value(:triples), value(:quadruples)]
      + List.filled(largest_diploid_family - 4, value(:larger_families)),
  }

  Curve {
    genome,
    peaks: Peaks {
      copy_depth,
      sizes: genome.peak_sizes(),
      overdispersion: value(:overdispersion),
      bias: value(:bias),
    },
    spike: Spike {
      start: @points[0].depth,
      height: value(:ln_spike_height).exp(),
      power: value(:spike_power),
      rate: value(:spike_rate),
    },
  }
}

fn Window.misfit(self, curve: Curve) -> Misfit {
  var misplaced = 0.0, both = 0.0
  for point in @points {
    if point.is_before_valley { continue }
    expected = curve.words_at(point.depth)
    misplaced += (expected - point.words).abs()
    both += expected + point.words
  }

  (10_000.0 * misplaced / both).round().to_int(0, 10_000) else panic("the summit has words")
}
