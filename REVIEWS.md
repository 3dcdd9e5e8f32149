# Reviews

## 2027-01-08, at 38f197f

### Bugs

**1. A trait whose p-value is 0.11 is called `linked`.** Each plant here has the mean of three whole-number wilting scores, as Python prints it:

    plots p p p p p p p p p p
    marker m 1 0 AAAAABBBBB
    trait t 0 0.3333333333333333 0.3333333333333333 0.3333333333333333 1 0.6666666666666666 0.6666666666666666 0.6666666666666666 1 1.3333333333333333
    scan seed=1

- The right answer is `hopeless`. Of the 252 ways to pick the B plants, 28 beat or tie the peak, so p is 0.111. That's so whether the numbers are taken exactly as written, as 64-bit floats, or as true thirds. Given the totals, `0 1 1 1 3 2 2 2 3 4`, the server itself says `hopeless shuffles=587 beat=12 tied=45`.
- It said `verdict linked shuffles=4872 beat=96 tied=77 p_low=0.024045468 p_high=0.049994827`, with no warning. With every seed from 1 to 100, the means were linked and the totals hopeless. `confirm=100000` confirms the false link, with `p_high=0.042447442`.
- It's worst in small studies: 6 of 4,000 with 8 to 12 plants went from hopeless as totals to linked as means. With 200 plants and 44 markers, the counts differed in 107 of 1,000 calls, and 2 went from undecided to linked. Every changed verdict that I saw moved toward a link.
- NOTES.md does say that measurements are rounded at the 15th digit. I count this as a bug all the same, since ordinary data gets a false link, with a 99.9% range far from its p-value. Rule 8 (published seeds keep their counts) bears on any mend.

**2. Moving a trait's decimal point can change its counts.** This one is minor.

    plots p p p p p p
    marker m 1 0 AAABBB
    trait t 0.2857142857142857 0.2857142857142857 0.2857142857142857 0 0.5714285714285714 0.5714285714285714
    scan seed=1

- With `e1` after every measurement, the counts should be the same, as README.md says under "What's only tested".
- It said `shuffles=3 beat=3 tied=0` without `e1`, and `shuffles=3 beat=2 tied=1` with it. The `verdict` line changed in 245 of 15,000 small calls with such long decimals, though never between linked and hopeless.

### For the owner to decide

I saw each of these. They may be deliberate, but they could hurt a user.

- **Means that were rounded before they were sent lose their ties.** With `AAAAAABBBBBB` and `seed=1`, the totals `3 4 4 4 4 6 5 5 5 5 6 6` are hopeless (p is 0.067). Their thirds, to 2 places or to 15 digits, are linked after 300 shuffles. Unlike bug 1, that's right for the numbers as written. Should README.md tell her to send totals?
- **One huge measurement rounds the others without a word**, even from another plot. With `plots a a a a b` and `AABBA`, `0.1 0.2 0.6 0.9 1` has `lod=1.828`. With `1e14` as the last, it has `lod=Infinity`.
- **An invisible character makes a new plot.** A no-break or zero-width space in a plot's name is accepted, and no line says how many plots there are. With one plot, `AAAABBBB` and `9 2 3 4 5 6 7 8`, one after the first plant's plot takes the LOD from 0.367 to 2.107 and adds a region. The `started` line is the same.
- **`confirm` can cost a link**, as NOTES.md's open question says. One call that's linked 242/0/0 with `budget=300` was undecided 300/2/0 with `confirm=300` too, where the ticket says linked. With the default budget it was linked at 349.
- **A call can need more than the 64 MiB that the server allows for it.** The largest judged call peaked at 163 MiB. 24 at once took 2 GiB, and all finished. I didn't run the server out of memory.

### Tried, with no fault found

- 15,000 random calls of 2 to 130 plants, against a separate model in exact fractions. They had ties, `NA`, repeated markers, measurements of up to 15 digits, and every setting. All lines matched, including the ranges of p. The model leaves out `progress`.
- The edges of `confirm` and `alpha`, other spellings of a missing value, odd names and positions, CRLF, a byte order mark, a call cut short or sent twice, 30 MB after `scan`, HTTP and random bytes.
- Nine shapes of the largest call, with and without `judge=regions confirm=1000`. None took over 4 s.
- 60 calls at once, on four workers and then on one after a restart, which each got the reply that they get alone. Also callers who hang up, a full server, a shutdown while busy, and a call that ran for 14 minutes.

### What's called proved

README.md said too much about judged regions. In a scratch copy, all 133 claims still proved with these three slips: the regions were given `confirm=1`, the call ended as soon as its trait was decided, and no region was picked for a `judged` line. The committed code does all three rightly, and README.md now says that they're only tested. It also says that the proofs are about the rounded measurements.

## 2027-01-08, second review, at 61a8bd4

### Bugs

I found no new bug. Both bugs above are still open, and give the same replies.

### For the owner to decide

I saw each of these, worst first. They follow the written rules, but they could hurt a user.

- **A second gene with a LOD of 4 or less is never a separate peak, however far it is from the first.** No score can fall by the default `dip` from there. README.md warns only of genes that are close together. This call gives one region, `s` from 0 to 50, and no word of `k`. With `dip=3`, or on another chromosome, `k` is `judged linked` 242/0/0, at LOD 3.666.

      plots p p p p p p p p p p p p p p p p p p p p
      marker s 1 0 AAAAAAAAAABBBBBBBBBB
      marker z 1 50 ABABABABABABABABABAB
      marker k 1 100 AAAAAABBBBBBBBBBBBBB
      trait t 1 2 3 4 5 6 7 8 9 10 21 22 23 24 25 26 27 28 29 30
      scan seed=1 judge=regions

  I simulated 1,000 studies of 200 plants, with genes of 1 and 0.5 standard deviations 130 cM apart. In 569, the weaker gene's marker was linked when given a chromosome of its own. In 436 of those, no region came within 40 cM of it on the true map. `dip=2` gave a linked region near it in 358 of the 436.
- **A missing plot written as `nan`, `N/A` or `"NA"` is taken for a real plot, which can make a false link.** Only a bare `NA` is refused, and `nan` is how Python prints a missing number. This call is `linked` 756/8/5. With `n n n n s s s s` in place of the `nan`s, it has `lod=0.000` and is hopeless.

      plots n n n n s s s s nan nan nan nan nan nan nan nan
      marker m 1 0 AABBAABBAAAABBBB
      trait t 1 4 2 3 11 14 12 13 1 2 3 4 11 12 13 14
      scan seed=1

- **`examples/scan.sh` silently loses her settings if a file has its own `scan` line.** Add `scan seed=42` to the end of root_depth.txt, and run the script with `seed=7 confirm=1000`. It prints `seed=42` and `verdict linked shuffles=242`, and exits with 0. Given a saved root_depth call as the study and wilting.txt as the trait, it scans root_depth.
- **One caller can keep everyone else out.** I sent 200 calls of 39 KB from one address, each a strong link in 5,000 plants with `confirm=10000000 budget=10000000`. They took all 188 places, and other calls got `error full`. At their pace over 90 s, they'd have held them for over an hour. The server was free 1.4 s after I hung up.
- **Regions go by floats, which shows at exact edges.** Both cases are rare.
  - A fall of exactly `dip` can split a region, though README.md says that it takes more. With one plot, `3 4 7 8 9 9 9 9`, and `AABBBBBB`, `ABAABAAA` and `AABBBBBB` along a chromosome, the fall is 4 × log10(40 ÷ 4) = 4, and there are two regions.
  - With long decimals, the `peak` marker can lose its region to a slightly weaker one. Take one plot, `a` at 0 with 20 A's and then 20 B's, `b` at 10 with `AAAAAAAAAABAAAAAABAAABBBBBBBBBBBBBBBBBAB`, and `seed=1 judge=regions min_lod=0`. The trait is the thirds, as Python prints them, of `11 10 15 7 8 22 6 12 9 9 11 7 24 15 11 18 7 20 3 13 25 26 7 11 8 26 20 15 16 22 20 27 7 14 20 18 13 10 6 15`. The peak is `b` and undecided, while the only region is `a` and hopeless.

### Tried, with no fault found

- 8,486 judged calls of 255 to 5,000 plants, against a separate model in exact fractions, for up to 40 shuffles each. They had from one plot to over 1,000 of uneven sizes, up to 95% `NA`, rare markers, measurements at ±999,999,999,999,999, and seeds up to 2^64 − 1. The peak, the regions' order, `lod`, `effect`, `explained`, `beat` and `tied` all matched.
- Whether the shuffles are fair. In 493 small studies, I got the exact p-value by listing every arrangement, and used it as `alpha`. The counts showed no bias, and one 99.9% range missed, which is within chance. Each call had no seed, and repeated exactly with the one that it reported.
- 10,000 traits with no gene, whose plots differed in mean, spread, missing plants and share of parents. 4.4% were linked and 0.8% undecided. No fresh seed came twice, and the server's memory didn't grow.
- An 11 MB reply read at 5 to 100 KB/s for up to 200 s, or after a pause of 50 s. Also a call sent at 20 KB/s, and a stray line sent while the reply lay unread. Every reply was whole.
- Eleven shapes of large call, such as 100,000 markers that nearly all tie, on one worker. A small call beside them never waited over 0.6 s.
- 100,000 regions kept open for 2 million shuffles (4 minutes, 83 MiB), and a judged call confirmed to the largest budget.
- 600 callers at once, 256 workers, and only 64 file descriptors. Each caller got the reply that it gets alone, or `error full`.
- Odd spellings of settings and positions, bad options, a port in use, and `scan.sh` with swapped, empty or missing files.
