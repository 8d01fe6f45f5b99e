// The histogram that a diploid genome should give. A word that the plant has n copies of falls in
// a negative binomial peak at n times the depth of one copy.

// Enough to fill the fitted range, even when the depth is a quarter of the summit's.
const largest_family = 10

// Lengths are in bases of one set of chromosomes, and a word starts at every base.
pub data Genome {
  unique_length: F64,
  repeated_length: F64,
  differing: F64,  // The share of words that differ between the two chromosome copies.

  // A family is a word that one set of chromosomes has in several places. These are the families of
  // two, three, four and each larger size, for each unique word.
  family_ratios: [F64; 4],
}

pub data Peaks {
  copy_depth: F64,
  sizes: List<F64>,  // The distinct words that have one copy, two copies and so on.

  // A peak whose mean is m has a variance of m * (1 + overdispersion + bias * m). Duplicate reads
  // cause the first kind of spread, and the sequencer's liking for some words causes the second.
  overdispersion: F64,
  bias: F64,
}

pub fn Genome.peak_sizes(self) -> List<F64> {
  var sizes = List.filled(2 * largest_family, 0.0)

  // Wherever the chromosome copies differ, one of them has a word that's found nowhere else.
  sizes[0] = @differing * (@unique_length + @repeated_length)

  // The family's own word then has one copy fewer, for each of its places that differs.
  for places in 1..=largest_family {
    families = @families_of(places)
    for lost in 0..=places {
      sizes[2 * places - lost - 1] += families * binomial(lost, places, @differing)
    }
  }

  sizes
}

pub fn Genome.is_mostly_paired(self) -> Bool { 2.0 * @families_of(2) > @unique_length }

// Among the bases that are in up to four places, so that larger repeats don't dilute it.
pub fn Genome.unique_share(self) -> F64 {
  @unique_length / [1, 2, 3, 4].sum(places => F64(places) * @families_of(places))
}

fn Genome.families_of(self, places: Int) -> F64 {
  @unique_length * if places == 1 { 1.0 } else { @family_ratios[min(places - 2, 3)] }
}

// How many distinct words the peaks expect at a depth.
pub fn Peaks.words_at(self, depth: F64) -> F64 { @words_with(@chances_at(depth)) }

pub fn Peaks.words_with(self, chances: [F64]) -> F64 {
  var words = 0.0
  for index, size in @sizes { words += size * chances[index] }
  words
}

// For each peak, the chance that one of its words is seen this many times.
pub fn Peaks.chances_at(self, depth: F64) -> List<F64> {
  ln_factorial = (depth + 1.0).ln_gamma()
  List.filled_by(@sizes.size, index => {
    mean = F64(index + 1) * @copy_depth
    excess = @overdispersion + @bias * mean
    shape = mean / excess
    ln_ways = (depth + shape).ln_gamma() - shape.ln_gamma() - ln_factorial
    ln_chance = ln_ways + depth * excess.ln() - (depth + shape) * excess.log1p()

    // A chance is at most 1, but at depths near 10^17 rounding could make this one overflow.
    min(ln_chance, 0.0).exp()
  })
}

// All that a peak's chances depend on.
pub fn Peaks.form(self) -> [F64; 3] { [@copy_depth, @overdispersion, @bias] }

fn binomial(hits: Int, tries: Int, chance: F64) -> F64 {
  var ways = 1.0
  for hit in 0..hits { ways *= F64(tries - hit) / F64(hit + 1) }
  ways * chance.powi(hits) * (1.0 - chance).powi(tries - hits)
}
