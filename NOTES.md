# Notes

## Open questions about the spec
None.

## Rules that must always hold
1. A measurement is never shuffled out of its growing plot, lost or doubled.
2. A plant that I didn't measure is left out, and never counted as zero. Every plant that I did measure is used, even if it measured zero.
3. My verdict says exactly how many shuffles ran, and how many of them beat or tied the real peak.
4. The same call with the same seed gives me the same counts, however busy the server is, and a seed that I've published gives the counts that it gave before, apart from rules 9 and 10. `dip` and `judge` never change my `verdict` line, and `confirm=1` changes nothing.
5. Shuffling stops as soon as my trait is decided, along with every region if I asked to have them judged, and its turns go to the calls that are still uncertain. The one exception is a link with `confirm=N`, which is shuffled on, so that no line says `linked` with fewer than N shuffles.
6. I'm never told "linked" or "hopeless" unless the counts support it. If the budget runs out first, I'm told "undecided".
7. Every separate peak that reaches `min_lod` gets exactly one region, which contains it. Two regions share at most an end.
8. With `judge=regions`, every region gets exactly one `judged` line, with exact counts that don't depend on which other regions there are, or on how busy the server is. A region is never linked while a stronger one isn't, nor hopeless while a weaker one isn't.
9. Means of up to ten whole-number scores from 0 to 100, sent with 15 or more significant digits, get the verdict and counts of the exact fractions, for my trait and each judged region.
10. A plot that's marked as missing, in any of the ways that README.md lists, is refused, and never scanned. So is a name with one of the invisible characters that it lists.

## Other rules
- A close case inherits a hopeless one's time on the processor, and never its budget.
- Judging compares exact scores, so two regions whose LODs are the same float can get different counts. In rule 8, the stronger is the one with the higher exact score.
- With `judge=regions`, the `verdict` line waits for the last region, even if the trait was decided first. In `progress`, `shuffles` is the most that the trait or any region has counted, and `open` is 0 while the trait alone is open.
- A trait's measurements are rounded at the 15th digit of its largest one, in any plot, so one that's under about 1e-15 of the largest becomes zero without a word. A trait is refused if all its measurements are under 1e-15 in size and one has more than 22 places.
- The peak, the shuffles, `effect` and `explained` are worked out exactly from those rounded measurements, or from the exact means. The last two are then rounded once.
- A LOD is n/2 × log10(variation within plots ÷ what the marker leaves of it), where n is the measured plants, less one for each of their plots after the first. A marker that leaves nothing has a LOD of `Infinity`.
- If markers tie for the `peak` line, or for the best at one position, it's the one that was sent first.
- Equally strong regions go in the order in which their chromosomes' first scored markers were sent, and on one chromosome by position.
- A trait is `untestable`, and gets no verdict, if no plot has two different measurements or every marker is skipped.
- Shuffle number i, from 0, uses `random.stream(seed, i)`, and takes the plots in the order of their first measured plants. Changing that would change the counts of seeds that people have published.
- A name is printable and at most 64 bytes, and markers' names are unique. A line is at most 512 KiB.
- `confirm` is checked against the call's `budget` once the whole `scan` line has been read, so either can be written first.
- The first bad line ends a call, and lines after `scan` are ignored. A call has 10 minutes to arrive, with no silence over a minute.
- `examples/scan.sh` looks for a `scan` line in a file before it connects, and in a pipe as it sends it. So if the server cuts a long pipe off before its `scan` line, the script prints that error and exits with 1.
- A caller who leaves a reply unread gets no more turns once the network's buffers fill, and is dropped without a verdict a minute later.
- The server has room for fewer calls than its memory allows if it's short of file descriptors. When it's full, a new call can still take the place of a caller who hasn't begun after 5 s, or is sending under 16 KB a minute.
- A shutdown ends each open call after its current turn, with an error in place of a verdict that its seed wouldn't repeat. It waits up to 10 s for a call that's still arriving.
