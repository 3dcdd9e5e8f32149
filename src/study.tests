fn one_plot(plants: Size) -> Study { Study(List.filled(plants, "north")) }

test "a marker records which plants have it from parent B" (chosen: List<u8>) {
  var study = one_plot(256), parents = ""
  for plant in 0..256 {
    parents.add(if chosen.has(u8(plant)) { "B" } else { "A" })
  }

  study.add_marker("m", "1", 0.0, parents)
  expect study.markers[0].from_b == BitSet.of(chosen.map(plant => Size(plant)))
}

test "a study has 1 to 5,000 plants" {
  expect one_plot(5_000).plant_count() == 5_000
  expect one_plot(each(0, 5_001)) fails Invalid { .. }
}
