// Decides which column matches a size that's known from elsewhere, such as flow cytometry.

const min_percent = 80
const max_percent = 120

// The position of the nearest size that's in range, or the first on a tie.
pub fn find(sizes: [Int], expected: Int) -> Int? {
  // The range reaches as far each way, so if the nearest is outside it, they all are.
  nearest = try sizes.find_min_by(size => (i128(size) - expected).abs())
  is_in_range =
    i128(expected) * min_percent <= i128(sizes[nearest]) * 100 <= i128(expected) * max_percent

  if is_in_range { nearest } else { none }
}
