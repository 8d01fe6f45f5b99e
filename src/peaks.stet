// The histogram that a genome should give. A word that the plant has n copies of falls in a
// negative binomial peak at n times the depth of one copy.

// Below this share of words in common, the two-copy peak is too small to measure.
pub const min_shared_words = 0.01

// How many sets of chromosomes a plant has.
pub type Ploidy = Int where 2 <= it <= 6

// Lengths are in bases of one set of chromosomes, and a word starts at every base.
pub data Genome {
  ploidy: Ploidy = 2,
  unique_length: F64,
  repeated_length: F64,
  differing: F64,  // The share of words that differ between a pair of chromosome copies.

  // The share of the other words that differ too, between a polyploid's copies that aren't a pair.
  // It's 0 if all the copies differ equally.
  divergence: F64 = 0.0,

  // A family is a word that one set of chromosomes has in several places. These are the families of
  // two, three and so on, for each unique word.
  family_ratios: List<F64>,
}

pub data Peaks {
  copy_depth: F64,
  sizes: List<F64>,  // The distinct words that have one copy, two copies and so on.

  // A peak whose mean is m has a variance of m * (1 + overdispersion + bias * m). Duplicate reads
  // cause the first kind of spread, and the sequencer's liking for some words causes the second.
  overdispersion: F64,
  bias: F64,
}

pub fn Genome.peak_sizes(self) -> List<F64> {
  if @ploidy == 2 { @diploid_sizes() } else { @polyploid_sizes() }
}

fn Genome.diploid_sizes(self) -> List<F64> {
  var sizes = List.filled(2 * @largest_family(), 0.0)

  // Wherever the chromosome copies differ, one of them has a word that's found nowhere else.
  sizes[0] = @differing * (@unique_length + @repeated_length)

  // The family's own word then has one copy fewer, for each of its places that differs.
  for places in 1..=@largest_family() {
    families = @families_of(places)
    for lost in 0..=places {
      sizes[2 * places - lost - 1] += families * binomial(lost, places, @differing)
    }
  }

  sizes
}

// All the copies start with the same word. It may change in a pair's ancestor, and then in each
// copy, and every change makes a word that's found nowhere else.
fn Genome.polyploid_sizes(self) -> List<F64> {
  (copy_keeps, pair_keeps) = ((1.0 - @differing).sqrt(), (1.0 - @divergence).sqrt())

  // These lists have the chances that 0, 1, 2... copies still have the first word.
  var in_pair = List.filled_by(3, kept => pair_keeps * binomial(kept, 2, copy_keeps))
  in_pair[0] += 1.0 - pair_keeps
  unchanged = pair_keeps * copy_keeps
  var in_place: List<F64> = if @ploidy % 2 == 1 { [1.0 - unchanged, unchanged] } else { [1.0] }
  for _ in 0..@ploidy / 2 { in_place = chances_of_sum(in_place, in_pair) }

  var sizes = List.filled(@ploidy * @largest_family(), 0.0), in_family: List<F64> = [1.0]
  for places in 1..=@largest_family() {
    in_family = chances_of_sum(in_family, in_place)
    families = @families_of(places)
    for index, chance in in_family[1..] { sizes[index] += families * chance }
  }

  // A new word is on both copies of a pair, or else on one copy.
  length = @unique_length + @repeated_length
  on_both = F64(@ploidy / 2) * (1.0 - pair_keeps) * (1.0 - @differing)
  sizes[1] += length * on_both
  sizes[0] += length * (F64(@ploidy) * (1.0 - unchanged) - 2.0 * on_both)
  sizes
}

// The chances of each sum of two independent counts.
fn chances_of_sum(first: [F64], second: [F64]) -> List<F64> {
  var sums = List.filled(first.size + second.size - 1, 0.0)
  for i, a in first {
    for j, b in second { sums[i + j] += a * b }
  }

  sums
}

// The average share over every two copies. It's none if some differ too much to measure.
pub fn Genome.differing_bases(self, word_length: Int) -> F64? {
  within = try differing_bases(@differing, word_length)
  between = try differing_bases(@differing + @divergence * (1.0 - @differing), word_length)

  // Of all the ways to pick two copies, the share in which they're a pair.
  within_weight = F64(@ploidy / 2) / F64(@ploidy * (@ploidy - 1) / 2)
  within_weight * within + (1.0 - within_weight) * between
}

// The copies share a word only if all of its bases agree.
fn differing_bases(differing_words: F64, word_length: Int) -> F64? {
  shared_words = 1.0 - differing_words
  if shared_words < min_shared_words { return none }
  1.0 - shared_words.pow(1.0 / F64(word_length))
}

pub fn Genome.is_mostly_paired(self) -> Bool { 2.0 * @families_of(2) > @unique_length }

// The share of its bases that are in exactly two places.
pub fn Genome.paired_share(self) -> F64 {
  2.0 * @families_of(2) / (@unique_length + @repeated_length)
}

// Among the bases that are in up to four places, so that larger repeats don't dilute it.
pub fn Genome.unique_share(self) -> F64 {
  @unique_length / [1, 2, 3, 4].sum(places => F64(places) * @families_of(places))
}

fn Genome.largest_family(self) -> Int { @family_ratios.size + 1 }

fn Genome.families_of(self, places: Int) -> F64 {
  @unique_length * if places == 1 { 1.0 } else { @family_ratios[places - 2] }
}

// How many distinct words the peaks expect at a depth.
pub fn Peaks.words_at(self, depth: F64) -> F64 { @words_with(@chances_at([depth])[0]) }

pub fn Peaks.words_with(self, chances: [F64]) -> F64 {
  var words = 0.0
  for index, size in @sizes { words += size * chances[index] }
  words
}

// For each depth and then each peak, the chance that one of its words is seen that many times.
pub fn Peaks.chances_at(self, depths: [F64]) -> List<List<F64>> {
  ln_factorials = depths.map(depth => (depth + 1.0).ln_gamma())
  var chances = List.filled(depths.size, List.filled(@sizes.size, 0.0))
  for index in 0..@sizes.size {
    mean = F64(index + 1) * @copy_depth
    excess = @overdispersion + @bias * mean
    shape = mean / excess
    (ln_gamma_shape, ln_excess, ln_spread) = (shape.ln_gamma(), excess.ln(), excess.log1p())
    for at, depth in depths {
      ln_ways = (depth + shape).ln_gamma() - ln_gamma_shape - ln_factorials[at]
      ln_chance = ln_ways + depth * ln_excess - (depth + shape) * ln_spread

      // A chance is at most 1, but at depths near 10^17 rounding could make this one overflow.
      chances[at][index] = min(ln_chance, 0.0).exp()
    }
  }

  chances
}

// All that a peak's chances depend on.
pub fn Peaks.form(self) -> [F64; 3] { [@copy_depth, @overdispersion, @bias] }

fn binomial(hits: Int, tries: Int, chance: F64) -> F64 {
  var ways = 1.0
  for hit in 0..hits { ways *= F64(tries - hit) / F64(hit + 1) }
  ways * chance.powi(hits) * (1.0 - chance).powi(tries - hits)
}
