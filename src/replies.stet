// The lines that the server sends. README.md describes them.
import ./regions { Region }
import ./request { Request }
import ./study { Marker }
import ./survey { Scored, Survey }

pub fn started(request: Request, survey: Survey) -> Text {
  readings = request.measured.readings
  line([
    "started",
    "trait={request.measured.name}",
    "measured={readings.count(reading => reading is not none)}",
    "missing={readings.count(reading => reading is none)}",
    "markers={survey.scored.size}",
    "skipped={request.study.markers.size - survey.scored.size}",
  ])
}

pub fn peak(markers: [Marker], scored: Scored) -> Text {
  line(["peak", marker_fields(markers, scored)])
}

pub fn region(markers: [Marker], found: Region) -> Text {
  line(["region", marker_fields(markers, found.best), "from={found.from}", "to={found.to}"])
}

pub fn error(code: Str, reason: Str) -> Text { line(["error", code, reason]) }

fn marker_fields(markers: [Marker], scored: Scored) -> Text {
  marker = markers[scored.marker]
  place = "chromosome={marker.chromosome} position={marker.position}"
  "marker={marker.name} {place} lod={scored.lod.to_fixed(3)}"
}

fn line(words: [Text]) -> Text { words.join(" ") + "\n" }
