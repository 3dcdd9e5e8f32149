// The lines that the server sends. README.md describes them.
import ./request { Request }

pub fn started(request: Request) -> Text {
  plots = request.plots()
  measured = plots.sum(plot => plot.plants.size)
  line([
    "started",
    "trait={request.measured.name}",
    "measured={measured}",
    "missing={request.study.plant_count() - measured}",
    "plots={plots.size}",
    "markers={request.study.markers.size}",
  ])
}

fn line(words: [Text]) -> Text { words.join(" ") + "\n" }
