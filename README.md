# Drought Marker Scans

A TCP server that scans plant genetic markers for links to a trait. It scores every marker, sends the promising chromosome regions, and then shuffles the measurements within each plot to see how often luck alone reaches the real peak. Open calls take turns on the workers, and each leaves as soon as it's decided, so the time goes to the close cases.

## Run it

    stet build
    tmp/main --listen 127.0.0.1:7400

`--workers N` sets how many calls are worked on at once, by default one for each core. The server saves nothing, and has no sign-in or encryption.

In another terminal, scan a made-up trial:

    $ examples/scan.sh 127.0.0.1:7400 examples/study.txt examples/root_depth.txt seed=42
    started trait=root_depth measured=195 missing=5 markers=44 skipped=0 seed=42 alpha=0.05 budget=100000
    peak marker=c2m4 chromosome=2 position=40 lod=7.200
    region marker=c2m4 chromosome=2 position=40 lod=7.200 from=30 to=50
    verdict linked shuffles=242 beat=0 tied=0 p_low=0 p_high=0.049952262

With that seed, `examples/wilting.txt` is hopeless after 6 shuffles, and `examples/leaf_rolling.txt` is so close that it gets all 100,000.

## A call

One connection carries one trait, as lines of UTF-8. Every line lists the plants in the same order.

    plots north north north south south south
    marker m1 chr1 0 AABABB
    marker m2 chr1 12.5 ABBABB
    trait root_depth 31.2 NA 38.0 24.9 30.1 29.4
    scan seed=42

- `plots` comes first, and gives each plant's plot.
- `marker NAME CHROMOSOME POSITION PARENTS` has an `A` or a `B` for each plant. Any order works, and map order is fastest.
- `trait NAME ...` has a number for each plant, or `NA` if it wasn't measured.
- `scan` comes last, with any of the settings below. Blank lines, and lines that start with `#`, are skipped.

| Setting | Default | Meaning |
|-|-|-|
| `seed` | a fresh one, which is reported | The same call and seed give the same reply. |
| `alpha` | 0.05 | A trait is linked if its p-value is under this. That allows for all its markers, but not for your other traits. |
| `budget` | 100000 | The most shuffles to run, up to 10000000. |
| `min_lod` | 2 | The score that makes a region promising. |

A call can have 5,000 plants and 100,000 markers, up to 50 million plants × markers. On one core, with markers in map order, a shuffle took about 5 µs for 300 plants × 5,000 markers, and 60 µs for 500 × 100,000.

## The reply

| Line | Meaning |
|-|-|
| `started` | What's being used. A marker is `skipped` if no plot has measured plants from both parents. |
| `peak` | The marker with the highest LOD, from a regression that gives each plot its own mean. |
| `region` | A chromosome's best marker, and the span within 1.5 LOD of it, plus one marker each way. The strongest comes first. These are leads, and only the peak gets a verdict. |
| `progress` | The counts so far, after each turn that didn't decide the trait. |
| `verdict` | The last line: `linked`, `hopeless`, or `undecided` if the budget ran out. |
| `error CODE WHY` | The last line otherwise. The code is `bad_request`, `untestable`, `timed_out`, `full` or `shutting_down`. |

Of a verdict's `shuffles`, `beat` had some marker above the real peak, and `tied` equaled it exactly. Both count against a link. `p_low` to `p_high` is a 99.9% range for the p-value, which stays valid though the scan stops early (Robbins's confidence sequence). The scan stops at the first shuffle that puts `alpha` outside it. So there's at most one chance in 1,000 of a `linked` or `hopeless` that endless shuffling would overturn.

To cancel a call, close its connection. Closing only the sending side is fine.

## What's proved

- **Missing measurements.** `NA` is never read as a number. The plots that get shuffled hold every measured plant once, in its own plot, and no plant that wasn't measured.
- **Plots.** A shuffle gives each plot back exactly its own measurements, in some order.
- **Counts.** A scan's counts are the outcomes of its seed's first shuffles, each counted once, and none after the one that settled the verdict.
- **Seeds.** Two finished scans with the same data, seed and settings have the same counts, however their work was split into turns.
- **Verdicts.** A trait is linked only if the share of shuffles that beat or tied its peak is under `alpha`, hopeless only if it's over, and undecided only once the budget is spent.

## What's only tested

- The scores, the peak, and whether each shuffle beat it, tied it or fell short. That includes handing the shuffled values back to their plants. These are compared with a plain model in exact fractions.
- When the counts are clear enough to stop, the one chance in 1,000, and the range of p-values.
- Regions, the rest of reading a call, and writing the reply.
- Taking turns, getting the same reply from a busy server, shutting down, and the largest sizes.

Overflow and indexes are checked at run time, and a failed check ends only its own call.
