# Drought Marker Scans

This program helps you find which parts of a plant's chromosomes affect a trait, such as root depth or wilting. You tell it which plot each plant grew in, which of two parents it inherited each genetic marker from, and what it measured. It tells you which regions look linked to the trait, and whether luck alone could explain the strongest of them.

It gives every marker a score called a LOD, short for "logarithm of the odds". A LOD is 0 if plants with either parent's marker measure the same on average within their plots, and it rises the more clearly they differ. The highest LOD is the trait's peak.

With many markers, some score well by luck. So the program shuffles the measurements among the plants of each plot, again and again, and counts how often any marker then reaches the real peak. The share of all possible shuffles that do so is the trait's p-value. The verdict is `linked` if that's clearly small, and `hopeless` if it clearly isn't.

The program is a TCP server, and you make one call to it for each trait. Open calls take turns, and each leaves as soon as it's decided, so the time goes to the close cases.

## Run it

Build the server and start it, from the project's top folder:

    stet build
    tmp/main --listen 127.0.0.1:7400

`--workers N` sets how many calls are worked on at once, by default one for each core. The server saves nothing, and has no sign-in or encryption.

In another terminal, scan a made-up field trial. The first file has its plots and markers, and the second has one trait's measurements.

    $ examples/scan.sh 127.0.0.1:7400 examples/study.txt examples/root_depth.txt seed=42
    started trait=root_depth measured=195 missing=5 markers=44 skipped=0 seed=42 alpha=0.05 budget=100000
    peak marker=c2m4 chromosome=2 position=40 lod=7.200
    region marker=c2m4 chromosome=2 position=40 lod=7.200 from=30 to=50
    verdict linked shuffles=242 beat=0 tied=0 p_low=0 p_high=0.049952262

So root depth is linked to a region from 30 to 50 on chromosome 2, whose best marker is `c2m4`. None of 242 shuffles beat or tied its LOD of 7.2, which was enough to put the p-value under 0.05.

With that seed, `examples/wilting.txt` is hopeless after 6 shuffles, and `examples/leaf_rolling.txt` is so close that it gets all 100,000.

The script writes the `scan` line from your settings. If either file has one of its own, it prints no reply, names that file on standard error, and exits with 2.

## A call

One connection carries one trait, as lines of UTF-8. Every line lists the plants in the same order.

    plots north north north south south south
    marker m1 chr1 0 AABABB
    marker m2 chr1 12.5 ABBABB
    trait root_depth 31.2 NA 38.0 24.9 30.1 29.4
    scan seed=42

- `plots` comes first, and gives each plant's plot. Leave out a plant whose plot you don't know. A plot is refused if it's `NA`, `N/A`, `#N/A`, `<NA>`, `NaN`, `None`, `null`, `.`, `-` or `?`, in any letter case, bare or inside one pair of single or double quotes, or if it's empty quotes.
- `marker NAME CHROMOSOME POSITION PARENTS` has an `A` or a `B` for each plant. Any order works, and map order is fastest.
- `trait NAME ...` has a number for each plant, or `NA` if it wasn't measured. If the numbers are means, send all their digits (see [Means](#means)).
- `scan` comes last, with any of the settings below. Blank lines, and lines that start with `#`, are skipped. So is one byte order mark at the start of any line.

A name of a plot, marker, chromosome or trait can have accented and other non-English letters. It's refused if it holds any Unicode space, U+00AD, U+200B to U+200F, U+202A to U+202E, U+2060 to U+2069 or U+FEFF, and the error gives that character's code.

| Setting | Default | Meaning |
|-|-|-|
| `seed` | a fresh one, which is reported | The same call and seed give the same reply. |
| `alpha` | 0.05 | A trait is linked if its p-value is under this. That allows for all its markers, but not for your other traits. |
| `budget` | 100000 | The most shuffles to run, up to 10000000. |
| `confirm` | 1 | The fewest shuffles that a link is reported with (see [Confirming a link](#confirming-a-link)). It's a whole number from 1 to the call's `budget`. |
| `min_lod` | 2 | The score that a peak needs to get a region. |
| `dip` | 4 | The score has to fall by more than this between two peaks for them to be separate, so a weaker gene needs a LOD over this (see [Separate peaks](#separate-peaks)). It's a finite number, at least 1.5, and never changes the `verdict` line. |
| `judge` | `peak` | With `regions`, every region is judged too (see [Judging every region](#judging-every-region)). It never changes the `verdict` line. |

A call can have 5,000 plants and 100,000 markers, up to 50 million plants × markers. On one core, with markers in map order, a shuffle took about 5 µs for 300 plants × 5,000 markers, and 60 µs for 500 × 100,000.

## The reply

The reply comes a line at a time, and each line starts with one of these words.

| Line | Meaning |
|-|-|
| `started` | What's being used. A marker is `skipped` if no plot has measured plants from both parents. |
| `peak` | The marker with the highest LOD, from a regression that gives each plot its own mean. |
| `region` | One for each [separate peak](#separate-peaks), with its marker and its span. The strongest comes first. Unless you set `judge=regions`, these are leads, and only the highest peak gets a verdict. |
| `judged` | With `judge=regions`, one for each region, with its own verdict and its effect. |
| `progress` | The counts so far, after each turn of shuffling that didn't decide the trait. With `judge=regions` it's `progress shuffles=N open=K`, after each that left the trait or a region open, and K counts the regions not yet judged. |
| `summary` | With `judge=regions`, how many regions got each verdict, and the most shuffles that any of them or the trait counted. It's sent even if there are no regions. |
| `verdict` | The last line: `linked`, `hopeless`, or `undecided` if the budget ran out. |
| `error CODE WHY` | The last line otherwise. The code is `bad_request`, `untestable`, `timed_out`, `full` or `shutting_down`. |

Of a verdict's `shuffles`, `beat` had some marker above the real peak, and `tied` equaled it exactly. Both count against a link. A verdict counts the shuffles up to the deciding one. They're worked out 16 at a time, and any past that one are never read, and aren't counted.

`p_low` to `p_high` is a 99.9% range for the p-value, which stays valid though the scan stops early (Robbins's confidence sequence). The scan stops at the first shuffle that puts `alpha` outside it, unless that's a link with fewer shuffles than `confirm`. So there's at most one chance in 1,000 of a `linked` or `hopeless` that endless shuffling would overturn.

To cancel a call, close its connection. Closing only the sending side is fine.

## Judging every region

By default, only the highest peak gets a verdict. Set `judge=regions` to get one for every region, along with the size of its effect:

    $ examples/scan.sh 127.0.0.1:7400 examples/study.txt examples/root_depth.txt seed=42 min_lod=1 judge=regions
    started trait=root_depth measured=195 missing=5 markers=44 skipped=0 seed=42 alpha=0.05 budget=100000
    peak marker=c2m4 chromosome=2 position=40 lod=7.200
    region marker=c2m4 chromosome=2 position=40 lod=7.200 from=30 to=50
    region marker=c1m9 chromosome=1 position=90 lod=1.607 from=0 to=100
    judged hopeless marker=c1m9 chromosome=1 position=90 lod=1.607 effect=1.6748 explained=3.8 shuffles=111 beat=18 tied=0 p_low=0.050570024 p_high=0.34543685
    judged linked marker=c2m4 chromosome=2 position=40 lod=7.200 effect=3.45155 explained=15.9 shuffles=242 beat=0 tied=0 p_low=0 p_high=0.049952262
    summary shuffles=242 linked=1 hopeless=1 undecided=0
    verdict linked shuffles=242 beat=0 tied=0 p_low=0 p_high=0.049952262

So the region on chromosome 2 is linked, and there a plant with parent B's marker has roots about 3.45 deeper. The one on chromosome 1 could easily be luck.

Every region is judged on the same shuffles as the trait. A shuffle beats a region if its highest score, at any marker on any chromosome, is above that of the region's marker, and ties if the two are exactly equal. Each region has the trait's stopping rule, `alpha`, `budget` and `confirm`, and counts the shuffles up to its own deciding one. Shuffling ends once the trait and every region are decided.

A `judged` line is sent at the end of the turn that decided it. The lines go by their `shuffles`, fewest first, and then in the regions' order. If an error ends the call, those that were sent stand, and there's no summary or verdict.

- `effect` is how much more a B plant measures than an A plant, in the trait's own unit, to six significant digits. It's each plot's mean of measured B plants less its mean of measured A plants, averaged with the weight a × b ÷ (a + b), where a and b count those plants.
- `explained` is the percentage of the variation within plots that the marker explains, to one decimal place. In both, halves round away from zero.

Before you publish a region, know the limits:

- The one chance in 1,000 is for each line, and not for the whole reply.
- Each region is judged against luck alone, and not after allowing for the others. So one on the flank of a strong gene can be linked through that gene.
- The effects of regions that only just pass tend to be overstated.

However many regions there are, a shuffle usually takes 10 to 40% longer than with `judge=peak`, or up to twice as long in a tiny study or on a processor without AVX-512. It took about four times as long where 100,000 different markers all tied in one shuffle of ten. Getting ready takes one more turn, which is about a second for the largest call.

## Separate peaks

A chromosome can have several regions, one for each peak that a deep enough dip in the scores sets apart from the higher ones.

A position's score is that of its best scored marker, and a position with only skipped markers is passed over. One position outranks another on its chromosome if its score is higher, or is equal and it's the lower position.

A position is a peak if its score reaches `min_lod` and, on the way from it to each position that outranks it, some position scores more than `dip` below it. Any finite score is that far below `Infinity`. So a chromosome's best position needs only `min_lod`. LODs are compared as floats, and not at the three places that the reply shows, so a fall of exactly `dip` may go either way.

Between two neighbouring peaks, the chromosome is cut at the position with the lowest score, or the first of them if several tie. A region spans the positions within 1.5 LOD of its peak on its own side of the cuts, out to the next scored position each way. Two regions share at most an end.

Scores alone can't settle whether two peaks are two genes. Genes that are close together may share a region. And a badly typed or misplaced marker can split one gene's region, in which case you can raise `dip`.

**At the default `dip`, a chromosome's weaker gene gets no region of its own if its LOD is 4 or less, however far it is from the stronger one.** No score is under 0, so there's no room to fall by more than 4, and the reply doesn't warn you. A somewhat higher LOD is missed too, if the scores between the two stay within 4 of it.

Lower `dip`, to 2 or 3, if you're looking for a second, weaker gene on a chromosome that already has a region. The risk is that noise or a badly typed marker splits one gene into several regions. Each of them can then be judged `linked` through that one gene, so check that they're far apart before you call them two genes.

## Confirming a link

A strong link stops at 242 shuffles, which can look like a bare pass. If a journal asks for 1,000:

    $ examples/scan.sh 127.0.0.1:7400 examples/study.txt examples/root_depth.txt seed=42 confirm=1000
    started trait=root_depth measured=195 missing=5 markers=44 skipped=0 seed=42 alpha=0.05 budget=100000
    peak marker=c2m4 chromosome=2 position=40 lod=7.200
    region marker=c2m4 chromosome=2 position=40 lod=7.200 from=30 to=50
    verdict linked shuffles=1000 beat=0 tied=0 p_low=0 p_high=0.013721501

With `confirm=N`, a trait that would be linked in fewer than N shuffles is shuffled on to N, in the same series, and gets the counts and range of p of all N. One that would be hopeless, or that needs N or more, stops where it would anyway. With `judge=regions` the same goes for each region, which counts as open until it's done. The reply doesn't repeat the setting, so publish it with your seed.

The extra shuffles can take a link's support away, by putting `p_high` back over `alpha`. That's likeliest if it would have stopped only a little before N. It's then still open, and ends as any close case does: linked at the first shuffle from N on whose counts support that, hopeless as soon as they show that, even before N, or undecided if the budget runs out. So leave room in `budget` above N.

## Means

**Send totals, or means with all their digits.** A mean that you've cut shorter, such as `0.33` or `0.3333333333`, is taken as written. Since 0.33 + 0.33 isn't 0.67, shuffles that should tie the peak can then fall just under it, and give you a false link. Totals will do if every plant has the same number of scores.

Means of up to ten whole-number scores from 0 to 100, written to 15 or more significant digits, get the verdict and counts of the exact fractions, for the trait and for each judged region. Plants can have different numbers of scores.

That works because every count from 1 to 10 divides 2,520, so any such mean is a whole number of 2,520ths. The server takes the place of the largest measurement's third digit, and splits it into 2,520 parts. If every measurement is less than one in its 15th digit away from a whole number of those parts, those fractions are used.

For example, say that your largest mean is `1.33333333333333`. Its third digit is in the hundredths, so a part is a 2,520th of 0.01. That mean is taken as 336,000 parts, which is exactly 4/3, and `0.333333333333333` as 84,000, which is exactly 1/3.

You can move the decimal point, so long as the largest is at least 1e-8. The limits are:

- It's all or nothing. One measurement that doesn't fit, such as a mean of 11 scores or one with only 14 digits, leaves the whole trait as written.
- A trait is never changed if it's all whole numbers, or spans at most 12 digits when lined up at the decimal point.
- Other long decimals, such as logarithms, are rounded at the 15th digit of the largest. That can break a tie, and so can moving their decimal point.

## Sharing a server

The server is meant for people who trust one another, and it has two limits that matter when it's busy.

- **One caller's long calls can fill it.** It has room for a fixed number of calls, and no quota for each caller. While they're all taken, everyone else gets `error full`. That can last over an hour if the calls are large and ask for millions of shuffles. The room is freed when that caller hangs up.
- **The largest call can need more memory than the server allows for.** It takes as many calls as fit in half of its memory at 64 MiB each, but the largest call with `judge=regions` peaks at about 160 MiB. So many such calls at once could run it out of memory.

## What's proved

Something that's proved has been checked by the compiler for every possible call, and not just for examples. In short, it's proved that a shuffle keeps each measurement in its own plot, and that a plant marked `NA` is left out and never counted as zero. It's also proved that a trait's verdict counts each of its shuffles once, that it's never `linked` or `hopeless` on counts that could easily be luck, and that your seed gives the same counts however busy the server is.

The proofs are about the numbers that the server works out. Writing them into the reply is only tested, and so are the scores themselves. This list says exactly how far each proof goes.

- **Measurements.** Each plant gets the number in its own place on the `trait` line, and only `NA` is missing. A trait's numbers are all rounded at one decimal place, which keeps about 15 digits of the largest, or at most 22 places. None becomes zero unless it's under 1e-22 in size, or under 1e-14 of another.
- **Means.** Taking a trait as means moves each rounded number by less than one in that last place, and makes none of them zero. It never happens to whole numbers, or if the last three of the 15 digits are unused. When it does happen, a number that's that close to a mean of up to ten scores becomes exactly that mean. That it happens to every trait of means in full, and to none that's cut shorter, is only tested. Everything below is about the numbers that come out of these two steps.
- **Missing measurements.** The plots that get shuffled hold every measured plant once, in its own plot, and no plant that wasn't measured.
- **Plots.** In every shuffle, the plants of a plot hold exactly that plot's measurements, in some order.
- **Beating the peak.** For each marker that isn't skipped, a shuffle adds up exactly the measured B plants. It beats or ties the peak according to how those sums compare with the sums that each marker would need. Working out the needed sums is only tested.
- **Counts.** A trait's verdict counts each of the call's shuffles once, from the first to the one that settled it.
- **Seeds.** Those shuffles depend only on your own call and a seed, which is yours if you gave one. They give the trait only one possible verdict and set of counts, however the work was split into turns. This doesn't promise that a call gets its turns.
- **Verdicts.** A trait is linked only if the share of shuffles that beat or tied its peak is under `alpha`, hopeless only if it's over, and undecided only once the budget is spent. No verdict counts more shuffles than the budget.
- **Stopping.** A trait is never linked or hopeless while that share is within 2.5 standard errors of `alpha`. It always is once the count is further from what `alpha` predicts than 7 standard errors plus 16 shuffles, except that a link waits for `confirm`. The exact stopping point between those bounds is only tested. At the default `alpha` and `budget`, they mean that:
  - A link takes over 100 shuffles.
  - A peak that no shuffle reaches is linked by 1,600, or by `confirm` if that's more.
  - A peak that every shuffle reaches is hopeless by 30.
- **Confirm.** A call's `confirm` is the number on its `scan` line, or 1 if there's none. No trait is linked with fewer shuffles than that, and the counts that it's linked with pass the same test as without it. A trait that wouldn't be linked in fewer ends with the verdict and counts that it gets without `confirm`.
- **Peaks.** Given the scores along a chromosome, every separate peak that reaches `min_lod` gets exactly one region, and nothing else gets one. Each region contains its peak, and two share at most an end. Finding those scores, where exactly a region ends, and gathering the regions into one list with their markers and positions are only tested.
- **Dip and judge.** Once two calls have been read, if they differ only in `dip`, `min_lod` or `judge`, one seed gives their trait the same verdict, with the same counts.
- **Judged regions.** Only the part that counts shuffles and decides each region is proved. What it's given is only tested: your settings, the order of the regions' scores, and how each shuffle in turn compares with them. So is that the call goes on until every region has its verdict and its one `judged` line.
  - A region is never linked while a stronger one isn't, nor hopeless while a weaker one isn't.
  - It counts each of the first shuffles once, against its own score.
  - It's linked or hopeless only if the stopping rule says so of those counts, and undecided only once the budget is spent. It's never linked with fewer shuffles than `confirm`. That `confirm` leaves the other regions as they were is only tested.
  - It's judged at the very shuffle that would decide it if it were alone. That assumes that, for the same number of shuffles, having fewer that beat or tie never undoes a link, and having more never undoes a hopeless verdict, which is only tested.
  - Once it has a verdict, that never changes.
- **Workers.** No call reads from or writes to the network while it holds a worker.

## What's only tested

Something that's only tested has been right on every example that was tried, but a mistake on some other call hasn't been ruled out. That goes for most of the numbers that you'd publish: each LOD, a region's ends, its effect, and the range of p-values. The scores, regions and effects are compared, on many made-up trials, with a plain model, which is a second, slow version written straight from the definitions. These are the things that are only tested:

- The scores, which markers are skipped, the peak, and each marker's limits, which are the sums at which it would tie or beat the peak. Scores and outcomes are compared with a plain model in exact fractions, in small fields and in ones of 200 to 400 plants and 200 to 300 markers on several chromosomes.
- That a shuffle makes every arrangement equally likely, and that moving the decimal point of a trait of short decimals changes no count.
- That means in full get the counts of the exact fractions. The trait and its regions are compared with the plain model, on means of one to ten scores that are written in five ways, with and without their decimal point moved.
- The exact stopping point, which takes logarithms. It's compared with exact arithmetic for up to 2,000 shuffles, and with 50-digit answers at a few sizes up to the largest budget. The one chance in 1,000 and the range of p-values are tested too.
- Each position's best marker, the cuts, each region's ends, and the order of regions. They're compared with a plain model of the rules, on generated maps and on every curve of six positions with five levels of score.
- Which region is the stronger, whether a shuffle beats or ties it, the order of `judged` lines, and the numbers in `progress` and `summary`. They're compared with a plain model that judges each region alone in exact fractions, including on scores that floats can't tell apart.
- `effect` and `explained`, which are compared with the plain model in exact fractions, and how they're rounded.
- That a published seed gives the counts that it gave before, with no `confirm` or with `confirm=1`. The examples' counts are pinned.
- The rest of reading a call (including each plant's plot and parents, the settings other than `seed` and `confirm`, and which calls are refused), and writing the reply (including the seed that it reports).
- Which plots count as missing, and which characters as invisible. Each listed one is tried, and so is every other printable character. The types of a call's names can't hold them.
- That `examples/scan.sh` stops at just the lines that the server reads as `scan`.
- Taking turns, that a caller who hangs up frees the workers, that one who doesn't read holds up nobody, a full server, time limits, shutting down, and the largest sizes, including 50,000 peaks on one chromosome and 100,000 judged or confirmed regions.

Overflow and indexes are checked at run time, and so is that every scaled measurement fits in 15 digits. A failed check ends only its own call, and so does running out of memory. The connection is then reset, with no `error` line. The proofs are about calls that pass those checks.
