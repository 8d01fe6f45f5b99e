fn is_close(a: F64, b: F64) -> Bool { (a - b).abs() <= 1e-6 * (1.0 + b.abs()) }

test "a peak has its size, a mean at its multiple of the depth, and the stated variance" {
  overdispersion = each(0.001, 0.5, 3.0)
  bias = each(0.0, 0.05)
  third = Peaks { copy_depth: 12.5, overdispersion, bias, sizes: [0.0, 0.0, 1.0] }
  var size = 0.0, mean = 0.0, variance = 0.0
  for depth in 0..500 {
    words = third.words_at(F64(depth))
    size += words
    mean += words * F64(depth)
    variance += words * (F64(depth) - 37.5).powi(2)
  }

  expect is_close(size, 1.0) and is_close(mean, 37.5)
  expect is_close(variance, 37.5 * (1.0 + overdispersion + bias * 37.5))
}

// These are the four weights of GenomeScope's model (Vurture and others, 2017).
test "with no family larger than two, the peaks have the published sizes" {
  same = each(1.0, 0.8, 0.3, 0.0)
  pairs = each(0.0, 0.1, 0.5)
  differing = 1.0 - same
  unique_length = 1.0 - pairs
  sizes = Genome {
    unique_length,
    repeated_length: 2.0 * pairs,
    differing,
    family_ratios: [pairs / unique_length, 0.0, 0.0, 0.0],
  }.peak_sizes()

  expect is_close(sizes[0], 2.0 * differing * (unique_length + pairs * differing + pairs * same))
  expect is_close(sizes[1], unique_length * same + pairs * differing * differing)
  expect is_close(sizes[2], 2.0 * pairs * same * differing)
  expect is_close(sizes[3], pairs * same * same)
  expect sizes[4..].all(size => size == 0.0)
}

// In the next two tests, each copy or pair keeps a word half of the time.
test "a triploid's copies may differ equally" {
  genome = Genome {
    ploidy: 3,
    unique_length: 8.0,
    repeated_length: 0.0,
    differing: 0.75,
    family_ratios: [],
  }

  expect genome.peak_sizes() == [3.0 + 12.0, 3.0, 1.0]
}

test "a hybrid's identical pairs make even peaks, unless an odd copy stands alone" {
  hybrid = Genome {
    unique_length: 4.0,
    repeated_length: 0.0,
    differing: 0.0,
    divergence: 0.75,
    family_ratios: [],
  }

  expect Genome { ..hybrid, ploidy: 4 }.peak_sizes() == [0.0, 6.0, 0.0, 1.0]
  expect Genome { ..hybrid, ploidy: 3 }.peak_sizes() == [3.0, 3.0, 1.0]
}

type Percent = Int where 0 <= it <= 100

test "the peaks hold every base of every set once" (
  ploidy: Ploidy,
  differing: Percent,
  divergence: Percent,
) {
  sizes = Genome {
    ploidy,
    unique_length: 100.0,
    repeated_length: 2.0 * 30.0 + 4.0 * 10.0,
    differing: F64(differing) / 100.0,
    divergence: F64(divergence) / 100.0,
    family_ratios: [0.3, 0.0, 0.1],
  }.peak_sizes()

  var words = 0.0
  for index, size in sizes { words += F64(index + 1) * size }
  expect is_close(words, 200.0 * F64(ploidy))
}

test "the differing bases can be told until the copies share under 1% of their words" {
  expect differing_bases(0.989, 21) is some(share) and (share / 0.1933 - 1.0).abs() <= 0.001
  expect differing_bases(0.991, 21) is none
}
