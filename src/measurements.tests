test "a missing measurement is left out, and a zero is kept" {
  expect group_by_plot(["n", "s", "n", "s", "east"], [0, none, 7, -2, none]) == [
    Plot { name: "n", plants: [0, 2], values: [0, 7] },
    Plot { name: "s", plants: [3], values: [-2] },
  ]
}

test "decimals add up exactly" {
  [some(a), some(b), none, some(c)] =
    to_values([0.1, 0.2, none, 0.3]) else panic("a value was lost")
  expect a + b == c and c > 0
}

test "readings of 15 digits keep them all, wherever the point is" (digits: Value, places: u8) {
  readings = [digits, max_value].map(whole => Reading.of(try "{whole}e-{places % 23}".to_float()))
  expect to_values(readings) == [digits, max_value]
}

test "any readings can be scaled" (readings: List<Reading?>) {
  expect to_values(readings).map(value => value is none) == readings.map(value => value is none)
}

expect to_values([1e-5, 1e-19]) == [100_000_000_000_000, 1]
expect to_values([-1e14, 0.4, 5e-324]) == [-100_000_000_000_000, 0, 0]
