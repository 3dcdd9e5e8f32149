test "every arrangement within the plots is about as likely as the others" {
  plots = [
    Plot { name: "n", plants: [0, 1, 2], values: [1, 2, 3] },
    Plot { name: "s", plants: [3, 4], values: [8, 9] },
  ]
  var seen = Map<List<List<Value>>, Int>()
  for number in 0..6_000 { seen.increment(shuffled(plots, 1, number)) }
  expect seen.size == 12
  expect seen.values().all(count => 420 < count < 580)
}
