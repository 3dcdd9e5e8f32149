// An ordinary call: its opening lines, its verdict and its seed.
import server/scenarios
import ../main { call, with_server }
import ../model
import ./helpers { close_case, rulings_in, strong, verdict_in, weak }

with scenarios

// The call that README.md shows, without the end of its last line.
const six_plants = """
  plots north north north south south south
  marker m1 chr1 0 AABABB
  marker m2 chr1 12.5 ABBABB
  trait root_depth 31.2 NA 38.0 24.9 30.1 29.4
  scan seed=42
  """

test "the six plants in README.md have one region, and are hopeless" {
  with_server(() => {
    reply = call("a", "{six_plants}\n")
    expect reply[0].contains(" measured=5 missing=1 ")
    expect reply.filter(line => line.starts_with("region "))
      == ["region marker=m1 chromosome=chr1 position=0 lod=2.935 from=0 to=12.5"]
    expect reply.size == 4 and verdict_in(reply) == "verdict hopeless shuffles=116 beat=0 tied=19"
    expect rulings_in(call("b", "{six_plants} judge=regions\n")) == [
      "judged hopeless marker=m1 effect=5.68571 explained=96.6 shuffles=116 beat=0 tied=19",
      "summary shuffles=116 linked=0 hopeless=1 undecided=0",
      "verdict hopeless shuffles=116 beat=0 tied=19",
    ]
  })
}

test "a call reports its peak, its regions and the markers that it couldn't score" {
  with_server(() => {
    study = "plots n n n n\nmarker m1 1 0 ABAB\nmarker m2 2 7.5 AABB\nmarker m3 2 9 AAAA"
    expect call("a", "{study}\ntrait depth 1 2 5 6\nscan seed=7 alpha=0.01 budget=50\n")[..3] == [
      "started trait=depth measured=4 missing=0 markers=2 skipped=1 seed=7 alpha=0.01 budget=50",
      "peak marker=m2 chromosome=2 position=7.5 lod=2.461",
      "region marker=m2 chromosome=2 position=7.5 lod=2.461 from=7.5 to=7.5",
    ]
    expect not call("strict", "{study}\ntrait depth 1 2 5 6\nscan min_lod=3\n")
      .any(line => line.starts_with("region"))
    expect call("b", "{study}\ntrait wilting 0 0 3 3\nscan\n")[1]
      == "peak marker=m2 chromosome=2 position=7.5 lod=Infinity"
    expect call("c", "{study}\ntrait wilting 3 3 NA 3\nscan\n")
      == ["error untestable no plot has two different measurements"]
  })
}

test "a strong trait is linked, a weak one stops early, and a small budget decides nothing" {
  with_server(() => {
    expect call("a", "{strong}scan seed=1\n").last()
      == "verdict linked shuffles=242 beat=0 tied=0 p_low=0 p_high=0.049952262"
    expect call("b", "{weak}scan seed=1\n").last()
      == "verdict hopeless shuffles=3 beat=3 tied=0 p_low=0.062996052 p_high=1"
    expect call("c", "{strong}scan seed=1 budget=3\n").last()
      == "verdict undecided shuffles=3 beat=0 tied=0 p_low=0 p_high=0.937003948"
  })
}

test "a verdict on a field of real size has the plain model's counts" {
  set_time_limit(120s)
  plants = model.real_field(0, :death)
  outcomes = model.outcomes(plants, 1, 0, 20)
  (beat, tied) = (outcomes.count(name => name == "beat"), outcomes.count(name => name == "tied"))
  expect 0 < tied < beat
  with_server(() => {
    reply = call("a", "{model.call_text(plants)}scan seed=1 alpha=0.5 budget=20\n")
    expect reply[reply.size - 1].starts_with(
      "verdict undecided shuffles=20 beat={beat} tied={tied} "
    )
  })
}

test "a call without a seed gets a fresh one, which repeats it" {
  with_server(() => {
    first = call("a", close_case("budget=300"))
    seed = first[0].words().first_where(word => word.starts_with("seed=")) else panic("no seed")
    expect call("b", close_case("budget=300 {seed}")) == first
    expect call("c", close_case("budget=300"))[0] != first[0]
  })
}

test "the trait may come before the markers" {
  with_server(() => {
    reply = call("a", "plots n n n n\ntrait t 1 2 5 6\nmarker m 1 0 AABB\nscan seed=1\n")
    expect reply[1] == "peak marker=m chromosome=1 position=0 lod=2.461"
    expect reply.size == 4 and verdict_in(reply) == "verdict hopeless shuffles=21 beat=0 tied=7"
  })
}

test "lines after the scan line change nothing" {
  with_server(() => {
    text = close_case("seed=1 budget=70")
    expect call("a", "{text}\nscan seed=2\n") == call("b", text)
  })
}
