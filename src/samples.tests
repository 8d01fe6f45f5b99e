// Histograms for the tests. Nothing here calls the program's own model.
import random

data Peak { words: F64, depth: F64 }

// Rows 1 to `last` of sharp Poisson peaks, over an error spike that falls tenfold with each row.
fn write_peaks(peaks: [Peak], last: Int, spike_words: F64) -> Text {
  var text = "", errors = spike_words
  for depth in 1..=last {
    var words = errors
    for peak in peaks { words += peak.words * poisson(depth, peak.depth) }
    text.add("{depth} {words.to_fixed(0)}\n")
    errors /= 10.0
  }

  text
}

fn poisson(seen: Int, mean: F64) -> F64 {
  (F64(seen) * mean.ln() - mean - F64(seen + 1).ln_gamma()).exp()
}

fn peaks_alone(peaks: [Peak]) -> Text {
  deepest = peaks.max_by(peak => peak.depth) else panic("there's a peak")
  write_peaks(peaks, (2.0 * deepest.depth).to_int_clamped(100), spike_words: 0.0)
}

// A share of the genome that's read less deeply than the rest, as by GC bias.
pub data ThinPart { share: F64 = 0.0, relative_depth: F64 = 1.0 }

// Peaks with `sizes` words at 1, 2, 3... times `copy_depth`, after an error spike.
pub fn ideal(copy_depth: F64, sizes: [F64], thin: ThinPart = ThinPart {}) -> Text {
  var peaks = List<Peak>()
  for index, size in sizes {
    depth = copy_depth * F64(index + 1)
    peaks.push(Peak { words: size * (1.0 - thin.share), depth })
    peaks.push(Peak { words: size * thin.share, depth: depth * thin.relative_depth })
  }

  last = (copy_depth * F64(sizes.size + 1) * 2.0).to_int_clamped(50)
  write_peaks(peaks, last, spike_words: sizes.sum() * 3.0)
}

// A plant of 100 million bases, a share of which is in two places, as after a doubling of its
// genome. `differing` is the share of words that differ between its chromosome copies.
pub fn duplicated(depth: F64, share: F64, differing: F64) -> Text {
  (unique, pairs, same) = (1e8 * (1.0 - share), 1e8 * share / 2.0, 1.0 - differing)
  ideal(depth / 2.0, [
    1e8 * differing + unique * differing,
    unique * same + pairs * differing * differing,
    2.0 * pairs * same * differing,
    pairs * same * same,
  ])
}

// An inbred line of 100 million bases, a share of which is in families with this many places. So
// few of its words differ that a family is taken to lose at most one copy.
pub fn inbred(depth: F64, share: F64, places: Int, differing: F64) -> Text {
  (unique, families) = (1e8 * (1.0 - share), 1e8 * share / F64(places))
  var sizes = List.filled(2 * places, 0.0)
  sizes[0] = (1e8 + unique) * differing
  sizes[1] = unique * (1.0 - differing)
  sizes[2 * places - 2] = families * F64(places) * differing
  sizes[2 * places - 1] = families * (1.0 - F64(places) * differing)
  ideal(depth / 2.0, sizes)
}

// A plant's sets, of 100 million bases each. The copies come in pairs, and an odd one is alone.
pub data Chromosomes {
  ploidy: Int,
  within_pairs: F64,  // The share of bases that differ.
  between_pairs: F64,
  repeated_share: F64 = 0.3,
  families: List<Int> = [2, 2, 3, 4],  // Each of these numbers of places has an equal part of that.
}

pub fn Chromosomes.differing_bases(self) -> F64 {
  var shares = List<F64>()
  for first in 0..@ploidy {
    for second in 0..first {
      shares.push(if first / 2 == second / 2 { @within_pairs } else { @between_pairs })
    }
  }

  shares.sum() / F64(shares.size)
}

pub fn Chromosomes.histogram(self, copy_depth: F64) -> Text { ideal(copy_depth, @sizes()) }

// The distinct words that have one copy, two copies and so on.
pub fn Chromosomes.sizes(self) -> List<F64> {
  var sizes = List.filled(@ploidy * (@families.max() else 1) + 1, 0.0)
  var kept_chances = List.filled(@ploidy + 1, 0.0)
  in_copy = 1.0 - (1.0 - @within_pairs).pow(F64(word_length) / 2.0)
  in_pair = 1.0 - (1.0 - @between_pairs).pow(F64(word_length) / 2.0) / (1.0 - in_copy)

  // This goes through every choice of the pairs, and then the copies, in which a word changes.
  pairs = @ploidy.ceil_div(2)
  for changes in 0..1 << (pairs + @ploidy) {
    changed = List.filled_by(pairs + @ploidy, bit => ((changes >> bit) & 1) == 1)
    var chance = 1.0, copies = Map<Text, Int>()
    for at, has_changed in changed {
      rate = if at < pairs { in_pair } else { in_copy }
      chance *= if has_changed { rate } else { 1.0 - rate }
    }

    for at in 0..@ploidy {
      inherited = if changed[at / 2] { "pair {at / 2}" } else { "first" }
      copies.increment(if changed[pairs + at] { "copy {at}" } else { inherited })
    }

    kept_chances[copies.swap_remove("first") else 0] += chance
    for _, count in copies { sizes[count] += 1e8 * chance }
  }

  add_families(edit sizes, 1e8 * (1.0 - @repeated_share), 1, kept_chances)
  for places in @families {
    add_families(
      edit sizes,
      1e8 * @repeated_share / F64(@families.size * places),
      places,
      kept_chances,
    )
  }

  sizes[1..]
}

// A diploid whose copies have both changed since its repeats arose. They're the only pair, so all
// that differs does so within it.
pub fn outbred(differing: F64, repeated_share: F64, families: List<Int>) -> Chromosomes {
  Chromosomes {
    ploidy: 2,
    within_pairs: differing,
    between_pairs: differing,
    repeated_share,
    families,
  }
}

fn add_families(edit sizes: [F64], families: F64, places: Int, kept_chances: [F64]) {
  var by_copies = Map.of_pairs([(0, families)])
  for _ in 0..places {
    for copies, words in replace(edit by_copies, Map()) {
      for kept, chance in kept_chances {
        by_copies.get_or_insert(copies + kept, 0.0) += words * chance
      }
    }
  }

  for copies, words in by_copies { sizes[copies] += words }
}

// A plant of 500 million bases that's read too thinly to have a peak, and its chloroplast of
// 130,000, which has a share of the occurrences.
pub fn skim(depth: F64, chloroplast_share: F64) -> Text {
  chloroplast_depth = 5e8 * depth * chloroplast_share / (1.0 - chloroplast_share) / 1.3e5
  peaks_alone([Peak { words: 5e8, depth }, Peak { words: 1.3e5, depth: chloroplast_depth }])
}

// An inbred line of 500 million bases. Each of these numbers of places has an equal part of its
// repeats. A word has three misreadings for each base, and a repeat's are seen many times.
pub fn misread(depth: F64, repeated_share: F64, families: [Int], error_rate: F64) -> Text {
  var own: List<Peak> = [Peak { words: 5e8 * (1.0 - repeated_share), depth }]
  for places in families {
    words = 5e8 * repeated_share / F64(families.size * places)
    own.push(Peak { words, depth: depth * F64(places) })
  }

  misreadings = own.map(peak => Peak {
    words: peak.words * F64(3 * word_length),
    depth: peak.depth * error_rate / (3.0 * (1.0 - error_rate)),
  })

  peaks_alone(own + misreadings)
}

pub const word_length = 21
const read_length = 50

pub data Plant {
  families: List<Int>,  // The number of copies of each repeat.
  differing_bases: F64,
  depth: F64,  // Of words without an error.
  size: Int = 40_000,
  repeat_length: Int = 1000,
  decay: F64 = 0.0,  // The share of bases that have changed in each copy of a repeat.
  error_rate: F64 = 0.005,
  ploidy: Int = 2,
}

// A plant of 175,000 bases, which has room for hundreds of copies of a repeat.
pub fn crop(
  families: List<Int>,
  decay: F64,
  differing_bases: F64,
  error_rate: F64 = 0.002,
) -> Plant {
  Plant {
    families,
    differing_bases,
    depth: 36.0,
    size: 175_000,
    repeat_length: 200,
    decay,
    error_rate,
  }
}

pub data Sequenced { histogram: Text, wrong_occurrences: Int, repeated_share: F64 }

// Makes up the copies of a chromosome, reads them with errors, and counts the words in the reads.
pub fn Plant.sequence(self) -> Sequenced {
  var rng = random.new(7)
  first = @chromosome(edit rng)
  copies: List<List<Int>> = if @ploidy == 2 {
    [mutate(first, @differing_bases, edit rng), first]
  } else {
    List.filled_by(@ploidy, _ => mutate(first, @differing_bases / 2.0, edit rng))
  }

  words_per_read = F64(read_length - word_length + 1) * (1.0 - @error_rate).powi(word_length)
  reads = (@depth * F64(@size) / words_per_read).to_int() else panic("the depth is finite")

  var seen = Map<Int, Int>(), wrong_occurrences = 0
  for _ in 0..reads {
    start = rng.below(@size - read_length + 1)
    truth = copies[rng.below(@ploidy)][start..start + read_length]
    true_words = words_of(truth)
    for at, word in words_of(mutate(truth, @error_rate, edit rng)) {
      seen.increment(word)
      if word != true_words[at] { wrong_occurrences += 1 }
    }
  }

  var words_by_depth = Map<Int, Int>()
  for _, depth in seen { words_by_depth.increment(depth) }
  lines = words_by_depth.map((depth, words) => "{depth} {words}\n")
  Sequenced { histogram: lines.join(""), wrong_occurrences, repeated_share: repeated_share(first) }
}

// The share of a chromosome's words that it has in more than one place.
fn repeated_share(chromosome: [Int]) -> F64 {
  words = words_of(chromosome)
  var places = Map<Int, Int>()
  for word in words { places.increment(word) }
  1.0 - F64(places.count((_, count) => count == 1)) / F64(words.size)
}

fn Plant.chromosome(self, edit rng: random.Rng) -> List<Int> {
  var bases = List<Int>()
  for copies in @families {
    unit = List.filled_by(@repeat_length, _ => rng.below(4))
    for _ in 0..copies {
      bases.extend(if @decay > 0.0 { mutate(unit, @decay, edit rng) } else { unit })
    }
  }

  while bases.size < @size { bases.push(rng.below(4)) }
  bases
}

fn mutate(bases: [Int], rate: F64, edit rng: random.Rng) -> List<Int> {
  bases.map(base => if rng.chance(rate) { (base + 1 + rng.below(3)) % 4 } else { base })
}

fn words_of(bases: [Int]) -> List<Int> {
  var words = List<Int>(), word = 0
  for at, base in bases {
    word = (word * 4 + base) % (1 << (2 * word_length))
    if at + 1 >= word_length { words.push(word) }
  }

  words
}
