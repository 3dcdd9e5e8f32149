test "a missing measurement is left out, and a zero is kept" {
  expect group_by_plot(["n", "s", "n", "s", "east"], [0, none, 7, -2, none]) == [
    Plot { name: "n", plants: [0, 2], values: [0, 7] },
    Plot { name: "s", plants: [3], values: [-2] },
  ]
}
