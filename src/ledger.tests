test "errors are whole words, and the tail starts after the peaks' end" {
  input = histogram.parse("1 10\n2 4\n9 5\n10 7")
  expect divide(input, 9, row => if row.depth <= 2 { 2.6 } else { 0.0 })
    == Ledger { errors: 3 + 6, peaks: 7 + 2 + 45, tail: 70, total: 133 }
}

test "the parts add up whatever the fit says, even beyond a float's precision" {
  input = histogram.parse("1 9007199254740993\n3 2000000000000000001\n50 7")
  expected = each(-1.0, 0.5, 9007199254740993.0, 1e300, F64.infinity(), F64.nan())
  ledger = divide(input, 9, _ => expected)
  expect ledger.errors + ledger.peaks == 6_009_007_199_254_740_996
  expect ledger.tail == 350
}
