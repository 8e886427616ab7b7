expect worth_by_count(0, 0) == 0
expect worth_by_count(7, 7) == 0
expect in_bits(worth_by_count(3, 7)) == 1.0
expect in_bits(worth_by_count(0, 7)) == 3.0
expect in_bits(worth_by_count(0, (1 << 32) - 1)) == 32.0

test "it agrees with the logarithm in floats, to eight places" (a: ItemCount, b: ItemCount) {
  (count, items) = (min(a, b), max(a, b))
  expected = (F64(items + 1) / F64(count + 1)).log2()
  expect (in_bits(worth_by_count(count, items)) - expected).abs() < 5e-9
}

test "one more item always lowers the score, up to a hundred million" {
  items = 100_000_000
  for start in [0, (1 << 26) - 5_000, items - 10_000] {
    for count in start..start + 10_000 {
      expect worth_by_count(count, items) > worth_by_count(count + 1, items)
    }
  }
}
