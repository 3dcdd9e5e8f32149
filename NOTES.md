# Notes

## Open questions about the spec
- Does a shuffle that exactly equals the real peak "beat" it? Ties are common with wilting scores. A verdict counts `beat` and `tied` separately, and both count against a link, which is the cautious choice.
- Can a marker be unknown for a plant, or come from both parents? The spec says that she knows which parent, so only `A` and `B` are accepted.
- Should a close case also inherit the unused *budget* of a hopeless one? Its counts would then depend on the other calls. So it inherits only their time on the processor, and its budget is its own.
- Does each region need a verdict of its own? The spec speaks of one real peak, so only a trait's highest peak is judged, and the other regions are leads.
- Should a chromosome have more than one region? It gets one, so a second peak that's over 1.5 LOD below its best isn't reported, however far it is above `min_lod`. Reporting it would need a rule for when two peaks are separate.
- Does "how many shuffles ran" include those that were never looked at? Shuffles are worked out 16 at a time, and up to 15 past the deciding one are thrown away unread. They aren't in the counts. Counting them would change the counts of published seeds.
- Does any trait need more than 15 digits, or 22 places? A measurement under about 1e-15 of its trait's largest is rounded to zero without a word, and a trait that's too small as a whole is refused (see below). The alternative is to keep every digit, with slower shuffles.

## Rules that must always hold
1. A measurement is never shuffled out of its growing plot, lost or doubled.
2. A plant that I didn't measure is left out, and never counted as zero. Every plant that I did measure is used, even if it measured zero.
3. My verdict says exactly how many shuffles ran, and how many of them beat or tied the real peak.
4. The same call with the same seed gives me the same counts, however busy the server is.
5. Shuffling stops as soon as my trait is decided, and its turns go to the calls that are still uncertain.
6. I'm never told "linked" or "hopeless" unless the counts support it. If the budget runs out first, I'm told "undecided".

## Other rules
- A trait's measurements are rounded at the 15th digit of its largest one, and to at most 22 places. Scores are compared exactly from there. A trait is refused if all its measurements are under 1e-15 in size and one has more than 22 places.
- A LOD is n/2 × log10(variation within plots ÷ what the marker leaves of it), where n is the measured plants, less one for each of their plots after the first. A marker that leaves nothing has a LOD of `Infinity`.
- If markers tie for the peak, it's the one that was sent first. A region names the one with the lowest position, and of those the first sent.
- A trait is `untestable`, and gets no verdict, if no plot has two different measurements or every marker is skipped.
- Shuffle number i, from 0, uses `random.stream(seed, i)`, and takes the plots in the order of their first measured plants. Changing that would change the counts of seeds that people have published.
- A name is printable and at most 64 bytes, markers' names are unique, and a plot can't be `NA`. A line is at most 512 KiB.
- The first bad line ends a call, and lines after `scan` are ignored. A call has 10 minutes to arrive, with no silence over a minute.
- A caller who leaves a reply unread gets no more turns once the network's buffers fill, and is dropped without a verdict a minute later.
- The server takes as many calls as fit in half of its memory at 64 MiB each, or fewer if it's short of file descriptors. The next is told `error full`, unless it can take the place of a caller who hasn't begun after 5 s, or is sending under 16 KB a minute.
- A shutdown ends each open call after its current turn, with an error in place of a verdict that its seed wouldn't repeat. It waits up to 10 s for a call that's still arriving.
