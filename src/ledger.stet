// Gives every word occurrence to exactly one of errors, fitted peaks and the high tail.
import ./histogram { Count, Histogram, Row }

pub type Ledger {
  pub readonly errors: Count,
  pub readonly peaks: Count,
  pub readonly tail: Count,
  pub readonly total: Count,
}
  claim @errors + @peaks + @tail == @total

// `expected_errors` says how many of a row's words are errors. It comes from a fit, so it may be
// fractional or out of range. Rounding it to whole words of that row keeps the sums exact.
pub fn divide(input: Histogram, tail_above: Int, expected_errors: fn(Row) -> F64) -> Ledger {
  claim result.total == input.total
  claim result.tail
    == input.rows.sum(row => if row.depth > tail_above { row.depth * row.words } else { 0 })

  var errors: Count = 0, peaks: Count = 0, tail: Count = 0
  for at, row in input.rows {
    invariant errors + peaks + tail == input.rows[..at].sum(done => done.depth * done.words)

    if row.depth > tail_above {
      tail += row.depth * row.words
    } else {
      wrong_words = expected_errors(row).round().to_int_clamped(0, row.words)
      errors += row.depth * wrong_words
      peaks += row.depth * (row.words - wrong_words)
    }
  }

  Ledger { errors, peaks, tail, total: input.total }
}
