// Histograms for the tests. Nothing here calls the program's own model.

// Sharp Poisson peaks with `sizes` words at 1, 2, 3... times `copy_depth`, after an error spike.
pub fn ideal(copy_depth: F64, sizes: [F64]) -> Text {
  last = (copy_depth * F64(sizes.size + 1) * 2.0).to_int_clamped(50)
  var text = "", errors = sizes.sum() * 3.0, ln_factorial = 0.0
  for depth in 1..=last {
    ln_factorial += F64(depth).ln()
    var words = errors
    for index, size in sizes {
      mean = copy_depth * F64(index + 1)
      words += size * (F64(depth) * mean.ln() - mean - ln_factorial).exp()
    }

    text.add("{depth} {words.to_fixed(0)}\n")
    errors /= 10.0
  }

  text
}
