# Notes

## Open questions about the spec
None.

## Rules that must always hold
1. A measurement is never shuffled out of its growing plot, lost or doubled.
2. A plant that I didn't measure is left out, and never counted as zero. Every plant that I did measure is used, even if it measured zero.
3. My verdict says exactly how many shuffles ran, and how many of them beat or tied the real peak.
4. The same call with the same seed gives me the same counts, however busy the server is.
5. Shuffling stops as soon as my trait is decided, along with every region if I asked to have them judged, and its turns go to the calls that are still uncertain. The one exception is a link that I asked to `confirm`, which is shuffled on.
6. I'm never told "linked" or "hopeless" unless the counts support it. If the budget runs out first, I'm told "undecided".
7. Every separate peak that reaches `min_lod` gets exactly one region, which contains it. Two regions share at most an end.
8. `dip` and `judge` never change my `verdict` line, and a seed that I've published gives the counts that it gave before. The one exception is the ties of means, in rule 13.
9. A region is never linked while a stronger one isn't, nor hopeless while a weaker one isn't.
10. With `judge=regions`, every region gets exactly one `judged` line, with exact counts that don't depend on which other regions there are, or on how busy the server is.
11. With `confirm=N`, no line says `linked` with fewer than N shuffles.
12. Without `confirm`, or with `confirm=1`, my reply is exactly what it was before there was such a setting, apart from rules 13 and 14.
13. Means of up to ten whole-number scores from 0 to 100, sent with 15 or more significant digits, get the verdict and counts of the exact fractions, for my trait and each judged region.
14. A plot that's marked as missing, in any of the ways that README.md lists, is refused, and never scanned. So is a name with one of the invisible characters that it lists.

## Other rules
- A shuffle that exactly equals the real peak is counted as `tied`, apart from those that `beat` it. Both count against a link.
- A close case inherits a hopeless one's time on the processor, and never its budget.
- A verdict counts the shuffles up to the deciding one. Any that were worked out past it and never read aren't counted.
- With `confirm=N`, a trait or region that would be linked in fewer than N shuffles goes on in the same series, and is linked at N if the counts of all N support that. Until then it's open, in `progress` too. One that would be hopeless or undecided, or that needs N or more, stops where it would without `confirm`.
- A link that loses its support while it's being confirmed stays open. It's linked at the first shuffle from N on whose counts support that, hopeless as soon as they show that, even before N, and undecided if the budget runs out first.
- `confirm` is a whole number from 1 to the call's `budget`, whichever of the two is written first.
- A plant's parent at a marker is `A` or `B`, and never unknown or both.
- With `judge=peak`, the default, only a trait's highest peak gets a verdict, and the other regions are leads.
- With `judge=regions`, each region is judged on the trait's own shuffles, by the same stopping rule, and counts them up to its own deciding one. A shuffle beats a region if its highest score anywhere is above that of the region's marker, and ties if they're exactly equal.
- Judging compares exact scores, so two regions whose LODs are the same float can get different counts. In rule 9, the stronger is the one with the higher exact score.
- A `judged` line is sent at the end of the turn that decided it. They go by their `shuffles`, and then in the regions' order. The `verdict` line waits for the last region, so a call that an error ends has no summary or verdict, even if its trait was decided.
- In `progress` and `summary`, `shuffles` is the most that the trait or any region has counted. `open` counts only regions, so it's 0 while the trait alone is open.
- `effect` and `explained` are worked out exactly from the measurements as they're rounded below, or from the exact means, and then rounded once, with halves away from zero.
- A trait's measurements are rounded at the 15th digit of its largest one, and to at most 22 places, so one that's under about 1e-15 of the largest becomes zero without a word. If they're all means in full, as README.md defines them, they're then taken as the exact fractions. The peak and the shuffles are compared exactly from there. A trait is refused if all its measurements are under 1e-15 in size and one has more than 22 places.
- A LOD is n/2 × log10(variation within plots ÷ what the marker leaves of it), where n is the measured plants, less one for each of their plots after the first. A marker that leaves nothing has a LOD of `Infinity`.
- If markers tie for the `peak` line, it names the one that was sent first.
- A position's score is that of its best scored marker, the first sent if they tie. A position with only skipped markers is passed over. One position outranks another on its chromosome if its score is higher, or is equal and it's the lower position.
- A position is a peak if its score reaches `min_lod` and, on the way from it to each position that outranks it, some position scores more than `dip` below it. Any finite score is that far below `Infinity`. `dip` is finite, at least 1.5, and 4 by default.
- Between two neighbouring peaks, the chromosome is cut at the position with the lowest score, the lowest such position if several tie. A region spans the positions within 1.5 LOD of its peak on its own side of the cuts, out to the next scored position each way.
- The strongest region comes first. Equally strong ones go in the order in which their chromosomes' first scored markers were sent, and on one chromosome by position.
- Regions are worked out from LODs as 64-bit floats, and not from the three places that the reply shows. So a fall of exactly `dip` may go either way.
- A trait is `untestable`, and gets no verdict, if no plot has two different measurements or every marker is skipped.
- Shuffle number i, from 0, uses `random.stream(seed, i)`, and takes the plots in the order of their first measured plants. Changing that would change the counts of seeds that people have published.
- A name is printable and at most 64 bytes, and markers' names are unique. A line is at most 512 KiB.
- The first bad line ends a call, and lines after `scan` are ignored. A call has 10 minutes to arrive, with no silence over a minute.
- `examples/scan.sh` looks for a `scan` line in a file before it connects, and in a pipe as it sends it. So if the server cuts a long pipe off before its `scan` line, the script prints that error and exits with 1.
- A caller who leaves a reply unread gets no more turns once the network's buffers fill, and is dropped without a verdict a minute later.
- The server takes as many calls as fit in half of its memory at 64 MiB each, or fewer if it's short of file descriptors. The next is told `error full`, unless it can take the place of a caller who hasn't begun after 5 s, or is sending under 16 KB a minute.
- A shutdown ends each open call after its current turn, with an error in place of a verdict that its seed wouldn't repeat. It waits up to 10 s for a call that's still arriving.
