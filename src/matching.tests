test "a size matches from 80% to 120% of the expected one, inclusive" {
  expect find([each(800, 1000, 1200)], 1000) == 0
  expect find([each(0, 799, 1201)], 1000) is none
}

test "the ends of the range aren't rounded outward" {
  expect find([each(803, 1203)], 1003) == 0
  expect find([each(802, 1204)], 1003) is none
}

test "the nearest in bases matches, or the first on a tie" {
  expect find([1200, 990, 850], 1000) == 1
  expect find([1101, 900], 1000) == 1  // By ratio, the first would be nearer.
  expect find([2000, 1100, 900], 1000) == 1
  expect find([900, 1100, 900], 1000) == 0
}

test "the smallest and largest sizes are compared exactly" {
  most = Int.max_value()
  expect find([1, most], most) == 1 and find([most, 1], 1) == 1
  expect find([7_378_697_629_483_820_646], most) == 0
  expect find([7_378_697_629_483_820_645], most) is none
}
