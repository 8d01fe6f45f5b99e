// Fits the linked peaks, and the foot of the error spike under them, near a given depth.
import ./histogram { Histogram }
import ./landmarks { Landmarks }
import ./least_squares { Parameter }
import ./misfits { Misfit }
import ./peaks { Genome, Peaks, Ploidy }

// These are leeways for a fit at a depth that another fit suggests. The second is wider because an
// ordinary fit to a duplicated genome misses its depth by a few percent.
pub const rival_leeway = 1.05
pub const duplicated_leeway = 1.1

// Neighboring depths are pooled, so that a very deep sample takes no longer than this many points.
const max_points = 1000

// In a repeat with hundreds of copies, a change seldom makes a word that no other copy has. So only
// repeats up to this multiple of the summit's depth, for each set, add words to the one-copy peak.
const max_varying_multiple = 50

// A polyploid's fit may let fewer of its repeats vary. A triploid's three peaks can't always tell,
// so this leans toward all of them, about as hard as 0.2% of misplaced words would.
const varying_share_pull = 0.002

// Its counted repeats that vary are at most this many times its unique length. Otherwise any lone
// peak could be the changed words of deep repeats, in a plant with no unique words at all.
const max_varying_ratio = 9.0

// Enough to fill the fitted range, even when the depth is a quarter of the summit's.
const largest_diploid_family = 10

// A diploid's families of this size or more share one ratio.
const largest_varied_diploid_family = 5

// The foot of the spike falls as a power of the depth, or exponentially, or by a mix of the two.
pub data Spike { start: F64, height: F64, power: F64, rate: F64 }

pub fn Spike.words_at(self, depth: F64) -> F64 {
  @height * (depth / @start).pow(-@power) * (@rate * (@start - depth)).exp()
}

pub data Curve { genome: Genome, peaks: Peaks, spike: Spike }

fn Curve.words_at(self, depth: F64) -> F64 { @peaks.words_at(depth) + @spike.words_at(depth) }

// How many families of any one size a genome may have for each of its unique words.
pub table Makeup | max_family_ratio: F64 {
  ordinary       | 1.0
  duplicated     | 100.0
}

// A polyploid that's up to 70% repeats has to get its column, even if they're all in two places.
const max_polyploid_pair_ratio = 0.35 / 0.3

pub data Fit { curve: Curve, makeup: Makeup, misfit: Misfit }

// The mean number of words at a few neighboring depths.
data Point { depth: F64, words: F64, is_before_valley: Bool }

// The part of a histogram that's fitted. Every fit uses the same one, so that they can be compared.
pub type Window {
  pub readonly ploidy: Ploidy,
  points: List<Point>,
  peak_words: F64,
  varying_occurrences: F64,
  is_capped: Bool,
  max_differing: F64,  // The largest share of words that a fit may have differ between the copies.
}

pub fn Window.new(
  input: Histogram,
  marks: Landmarks,
  max_differing: F64 = 1.0,
  ploidy: Ploidy = 2,
) -> Window {
  first = max(marks.spike, marks.valley.ceil_div(2))
  span = marks.fitted_end - first + 1

  // A third of the narrowest standard deviation that the summit can have.
  width = max(marks.summit.isqrt() / 3, span.ceil_div(max_points))
  points = List.filled_by(span.ceil_div(width), index => {
    from = first + index * width
    to = from + min(width - 1, marks.fitted_end - from)
    Point {
      depth: (F64(from) + F64(to)) / 2.0,
      words: F64(input.words_between(from, to)) / F64(to - from + 1),
      is_before_valley: to < marks.valley,
    }
  })

  varying_end = Int(min(i128(marks.summit) * ploidy * max_varying_multiple, Int.max_value()))
  Window {
    ploidy,
    points,
    peak_words: F64(input.words_between(marks.valley, marks.fitted_end)),
    varying_occurrences: F64(input.occurrences_between(marks.valley, varying_end)),
    is_capped: landmarks.is_capped(input),
    max_differing,
  }
}

// The best fit whose depth for one copy is within a factor of `leeway` of `copy_depth`.
pub fn Window.fit_near(self, copy_depth: F64, leeway: F64, makeup: Makeup = :ordinary) -> Fit {
  model = @model(copy_depth)
  unknowns = model.unknowns()
  parameters = unknowns.map(unknown => @parameter(model, unknown, copy_depth, leeway, makeup))

  // The chances take most of the time, and most of the search's trials leave them as they were.
  var form = [0.0; 3], chances = List<List<F64>>()
  solution = least_squares.minimize(parameters, values => {
    curve = @curve_from(model, Trial { unknowns, values })
    if curve.peaks.form() != form {
      form = curve.peaks.form()
      chances = curve.peaks.chances_at(@points.map(point => point.depth))
    }

    var residuals = List.filled_by(@points.size, at => {
      expected = curve.peaks.words_with(chances[at]) + curve.spike.words_at(@points[at].depth)
      even_noise(expected) - even_noise(@points[at].words)
    })

    if unknowns.find(:varying_share) is some(at) {
      residuals.push(varying_share_pull * @peak_words.sqrt() * (1.0 - values[at]))
    }

    residuals
  })

  best = @curve_from(model, Trial { unknowns, values: solution })
  Fit { curve: best, makeup, misfit: @misfit(best) }
}

// Anscombe's transform gives every count about the same noise, so the tallest don't decide alone.
fn even_noise(words: F64) -> F64 { (words + 0.375).sqrt() }

// What the search varies. Most are a field of a Curve, or its logarithm.
type Unknown =
  | ln_copy_depth
  | overdispersion
  | bias
  | ln_unique_length
  | differing
  | divergence
  | varying_share    // Of a polyploid's repeats, those in which a change makes a new word.
  | uncounted_ratio  // Its varying repeats that a cap left uncounted, for each unique base.
  | family_ratio(Int)
  | ln_spike_height
  | spike_power
  | spike_rate

// A value for each unknown.
data Trial { unknowns: [Unknown], values: [F64] }

// Returns none if the model doesn't have this unknown.
fn Trial.get(self, unknown: Unknown) -> F64? { @values[try @unknowns.find(unknown)] }

fn Trial.value(self, unknown: Unknown) -> F64 { @get(unknown) else panic("the search varies it") }

// All that differs between a diploid's fit and a polyploid's.
data Model {
  own_unknowns: List<Unknown>,
  largest_family: Int,
  largest_varied_family: Int,  // Any larger ones have the same ratio as this one.
  max_ordinary_pair_ratio: F64,
}

fn Window.model(self, copy_depth: F64) -> Model {
  if @ploidy == 2 { diploid_model() } else { @polyploid_model(copy_depth) }
}

fn diploid_model() -> Model {
  Model {
    own_unknowns: [],
    largest_family: largest_diploid_family,
    largest_varied_family: largest_varied_diploid_family,
    max_ordinary_pair_ratio: Makeup.ordinary.max_family_ratio,
  }
}

// A polyploid's window may span over a dozen sizes of family, so each has its own ratio.
fn Window.polyploid_model(self, copy_depth: F64) -> Model {
  var own_unknowns: List<Unknown> = [:divergence, :varying_share]
  if @is_capped { own_unknowns.push(:uncounted_ratio) }
  largest_family = @largest_family(copy_depth)
  Model {
    own_unknowns,
    largest_family,
    largest_varied_family: largest_family,
    max_ordinary_pair_ratio: max_polyploid_pair_ratio,
  }
}

fn Model.unknowns(self) -> List<Unknown> {
  var unknowns: List<Unknown> = [
    :ln_copy_depth,
    :overdispersion,
    :bias,
    :ln_unique_length,
    :differing,
  ]
  unknowns.extend(@own_unknowns)
  for places in 2..=@largest_varied_family { unknowns.push(:family_ratio(places)) }
  unknowns + [:ln_spike_height, :spike_power, :spike_rate]
}

// Families that are just past the window's end still have words in it.
fn Window.largest_family(self, copy_depth: F64) -> Int {
  places = @points[@points.size - 1].depth / (F64(@ploidy) * copy_depth)
  (places.ceil().to_int() else panic("the depth is near the summit's")) + 2
}

fn Window.parameter(
  self,
  model: Model,
  unknown: Unknown,
  copy_depth: F64,
  leeway: F64,
  makeup: Makeup,
) -> Parameter {
  match unknown {
    :ln_copy_depth => logarithm_near(copy_depth, leeway)
    :overdispersion => Parameter { start: 0.5, low: 0.001, high: 1.0 + copy_depth }
    :bias => Parameter { start: 0.005, low: 0.0, high: 0.25 }
    :ln_unique_length => logarithm_near(@peak_words / 2.0, 100.0)
    :differing => Parameter { start: 0.2 * @max_differing, low: 0.0, high: @max_differing }
    :divergence => Parameter { start: 0.1, low: 0.0, high: 1.0 }
    :varying_share => Parameter { start: 1.0, low: 0.0, high: 1.0 }
    :uncounted_ratio => Parameter { start: 0.0, low: 0.0, high: max_varying_ratio }
    :family_ratio(2) if makeup is :ordinary => {
      Parameter { start: 0.05, low: 0.0, high: model.max_ordinary_pair_ratio }
    }
    :family_ratio(_) => Parameter { start: 0.05, low: 0.0, high: makeup.max_family_ratio }
    :ln_spike_height => logarithm_near(@points[0].words + 1.0, 1000.0)
    :spike_power => Parameter { start: 3.0, low: 1.0, high: 30.0 }
    :spike_rate => Parameter { start: 0.0, low: 0.0, high: 10.0 }
  }
}

fn logarithm_near(start: F64, leeway: F64) -> Parameter {
  Parameter { start: start.ln(), low: (start / leeway).ln(), high: (start * leeway).ln() }
}

fn Window.curve_from(self, model: Model, trial: Trial) -> Curve {
  copy_depth = trial.value(:ln_copy_depth).exp()
  genome = @genome_from(model, trial, copy_depth)
  Curve {
    genome,
    peaks: Peaks {
      copy_depth,
      sizes: genome.peak_sizes(),
      overdispersion: trial.value(:overdispersion),
      bias: trial.value(:bias),
    },
    spike: Spike {
      start: @points[0].depth,
      height: trial.value(:ln_spike_height).exp(),
      power: trial.value(:spike_power),
      rate: trial.value(:spike_rate),
    },
  }
}

fn Window.genome_from(self, model: Model, trial: Trial, copy_depth: F64) -> Genome {
  unique_length = trial.value(:ln_unique_length).exp()
  var genome = Genome {
    ploidy: @ploidy,
    unique_length,
    repeated_length: max(@varying_occurrences / (F64(@ploidy) * copy_depth) - unique_length, 0.0),
    differing: trial.value(:differing),
    family_ratios: [],
  }

  for at, unknown in trial.unknowns {
    if unknown is :family_ratio(_) { genome.family_ratios.push(trial.values[at]) }
  }

  last_ratio = trial.value(:family_ratio(model.largest_varied_family))
  genome.family_ratios.grow_to(model.largest_family - 1, last_ratio)

  if trial.get(:divergence) is some(divergence) { genome.divergence = divergence }
  if trial.get(:varying_share) is some(share) {
    genome.repeated_length = share * min(genome.repeated_length, max_varying_ratio * unique_length)
  }

  if trial.get(:uncounted_ratio) is some(ratio) { genome.repeated_length += ratio * unique_length }

  genome
}

fn Window.misfit(self, curve: Curve) -> Misfit {
  var misplaced = 0.0, both = 0.0
  for point in @points {
    if point.is_before_valley { continue }
    expected = curve.words_at(point.depth)
    misplaced += (expected - point.words).abs()
    both += expected + point.words
  }

  (10_000.0 * misplaced / both).round().to_int(0, 10_000) else panic("the summit has words")
}
