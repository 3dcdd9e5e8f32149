fn to_values(readings: [Reading?]) -> List<Value?> { scaled(readings).values }

test "decimals add up exactly" {
  [some(a), some(b), none, some(c)] =
    to_values([0.1, 0.2, none, 0.3]) else panic("a value was lost")
  expect a + b == c and c > 0
}

test "readings of 15 digits keep them all, wherever the point is" (digits: Value, places: u8) {
  readings = [digits, max_digits].map(whole => Reading.of(try "{whole}e-{places % 23}".to_float()))
  expect to_values(readings) == [digits, max_digits]
}

test "any readings can be scaled" (readings: List<Reading?>) {
  expect to_values(readings).map(value => value is none) == readings.map(value => value is none)
}

expect to_values([1e-5, 1e-19]) == [100_000_000_000_000, 1]
expect to_values([-1e14, 0.4, 5e-324]) == [-100_000_000_000_000, 0, 0]

test "means of different counts and of either sign add up exactly" {
  [some(third), some(sixth), none, some(half), some(0)] =
    to_values([1.0 / 3.0, 1.0 / 6.0, none, -0.5, 0.0]) else panic("a value was lost")
  expect third + sixth + half == 0 and third == 2 * sixth and sixth > 0
}

test "every mean of up to ten scores is found, beside a largest one of any size" {
  count = each(1..11)
  for largest in [2.0 / 3.0, 20.0 / 3.0, 200.0 / 3.0, 100.0] {
    totals = List.filled_by(100 * count + 1, it => it).filter(it => F64(it) <= largest * F64(count))
    written = [1.0 / 3.0, largest] + totals.map(total => F64(total) / F64(count))
    values = to_values(written.map(mean => Reading.of(mean))).filter_map(value => value)
    expect values[2..].map(value => value * count) == totals.map(total => 3 * values[0] * total)
  }
}

test "what only looks like a trait of means is taken as it's written" {
  words = each(
    "333333333333333 666666666666667",    // whole numbers
    "0.33333333333333 0.66666666666667",  // 14 digits
    "33.333333333333 100",                // 14 digits, which are all that 100 leaves room for
    // 12 digits, which are all that 22 places leave room for
    "3.33333333333e-11 6.66666666667e-11",
    "1.00000000000001 1 0.333333333333333",
    "0.3333333333333333 0.09090909090909091",
    "0.3333333333333333 0.6931471805599453",
  )
  readings = words.words().map(word => Reading.of(try word.to_float()))
  expect to_values(readings)
    == decimals.round(readings).digits.map(plant => plant.map(digits => Value(digits)))
}
