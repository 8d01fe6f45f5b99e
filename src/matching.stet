// Decides which column matches a size that's known from elsewhere, such as flow cytometry.

const min_percent = 80
const max_percent = 120

spec fn is_within_a_fifth(size: Int, expected: Int) -> Bool {
  5 * distance(size, expected) <= expected
}

spec fn distance(a: Int, b: Int) -> Int { max(a - b, b - a) }

// The position of the nearest size that's in range, or the first on a tie.
pub fn find(sizes: [Int], expected: Int) -> Int? {
  claim (result is none) == every size in sizes { not is_within_a_fifth(size, expected) }
  claim if result is some(at) {
    0 <= at < sizes.size and is_within_a_fifth(sizes[at], expected)
  }

  claim if result is some(at) {
    least = distance(sizes[at], expected)
    every other, size in sizes {
      if other < at { distance(size, expected) > least } else { distance(size, expected) >= least }
    }
  }

  // The range reaches as far each way, so if the nearest is outside it, they all are.
  nearest = try sizes.find_min_by(size => (i128(size) - expected).abs())
  is_in_range =
    i128(expected) * min_percent <= i128(sizes[nearest]) * 100 <= i128(expected) * max_percent

  if is_in_range { nearest } else { none }
}
