// Which peaks get a region, and where each region ends.
import server/scenarios
import ../main { call, with_server }
import ./helpers { parents_of, regions_in, row, scan_row }

with scenarios

test "of markers that tie, the peak names the first sent and the region the lowest" {
  with_server(() => {
    study = "plots n n n n\nmarker first 1 9 AABB\nmarker lowest 1 2 BBAA\nmarker last 1 5 AABB"
    expect call("a", "{study}\ntrait depth 1 2 5 6\nscan seed=1\n")[1..3] == [
      "peak marker=first chromosome=1 position=9 lod=2.461",
      "region marker=lowest chromosome=1 position=2 lod=2.461 from=2 to=9",
    ]
  })
}

test "of markers that tie at one position, a region names the first sent" {
  with_server(() => {
    study = "plots n n n n\nmarker weak 1 0 ABAB\nmarker first 1 0 AABB\nmarker last 1 -0 BBAA"
    expect call("a", "{study}\ntrait depth 1 2 5 6\nscan seed=1\n")[2]
      == "region marker=first chromosome=1 position=0 lod=2.461 from=0 to=0"
  })
}

test "each separate peak gets a region, if it reaches min_lod" {
  with_server(() => {
    markers = row("Z S Z Z M Z")
    expect scan_row(markers)[1..] == [
      "peak marker=m1 chromosome=1 position=10 lod=11.180",
      "region marker=m1 chromosome=1 position=10 lod=11.180 from=0 to=20",
      "region marker=m4 chromosome=1 position=40 lod=7.781 from=30 to=50",
      "verdict linked shuffles=242 beat=0 tied=0 p_low=0 p_high=0.049952262",
    ]
    expect scan_row(markers.reversed()) == scan_row(markers)
    expect regions_in(scan_row(markers, "min_lod=8")) == ["10 (0, 20)"]
  })
}

test "a peak needs a dip on the way to each position that outranks it" {
  with_server(() => {
    expect regions_in(scan_row(row("Z S L M Z"))) == ["10 (0, 20)"]
    expect regions_in(scan_row(row("S Z S"))) == ["0 (0, 10)", "20 (10, 20)"]
    expect regions_in(scan_row(row("S M S"))) == ["0 (0, 20)"]
    expect regions_in(scan_row(row("S Z L K M Z"))) == ["0 (0, 10)", "40 (30, 50)"]
  })
}

test "only a position's best scored marker can make a dip" {
  with_server(() => {
    expect regions_in(scan_row(row("S Z M"))) == ["0 (0, 10)", "20 (10, 20)"]
    expect regions_in(scan_row(row("S Z M") + ["marker extra 1 10 {parents_of("L")}\n"]))
      == ["0 (0, 10)"]
    expect regions_in(scan_row(row("S skipped S"))) == ["0 (0, 20)"]
    expect regions_in(scan_row(row("S skipped Z skipped M"))) == ["0 (0, 20)", "40 (20, 40)"]
  })
}

test "a chromosome is cut at the first of the lowest positions between two peaks" {
  with_server(() => {
    expect regions_in(scan_row(row("S Z K Z L"))) == ["0 (0, 10)", "40 (10, 40)"]
  })
}

test "a smaller dip finds another peak, and changes no other line" {
  with_server(() => {
    markers = row("Z S L M Z")
    finer = scan_row(markers, "dip={each("2", "1.5")}")
    expect regions_in(finer) == ["10 (0, 20)", "30 (20, 40)"]
    expect finer.filter(line => not line.starts_with("region marker=m3 ")) == scan_row(markers)
  })
}

test "a distant gene with a LOD under dip gets a region only once dip is lowered" {
  with_server(() => {
    markers = [
      "marker s 1 0 {parents_of("S")}\n",
      "marker z 1 50 {parents_of("Z")}\n",
      "marker k 1 100 {parents_of("K")}\n",
    ]
    expect regions_in(scan_row(markers, "judge=regions")) == ["0 (0, 50)"]

    finer = scan_row(markers, "judge=regions dip=3")
    expect regions_in(finer) == ["0 (0, 50)", "100 (50, 100)"]
    expect finer[5].starts_with("judged linked marker=k chromosome=1 position=100 lod=3.666 ")
    expect finer[5].contains(" shuffles=242 beat=0 tied=0 ")
  })
}
