# Drought Marker Scans

A TCP server that scans plant genetic markers for links to a trait. SPEC.md is the brief.
