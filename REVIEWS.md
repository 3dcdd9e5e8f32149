# Reviews

## 2027-01-08, at 38f197f

### Bugs

**1. A trait whose p-value is 0.11 is called `linked`.** Each plant here has the mean of three whole-number wilting scores, as Python prints it:

    plots p p p p p p p p p p
    marker m 1 0 AAAAABBBBB
    trait t 0 0.3333333333333333 0.3333333333333333 0.3333333333333333 1 0.6666666666666666 0.6666666666666666 0.6666666666666666 1 1.3333333333333333
    scan seed=1

- The right answer is `hopeless`. Of the 252 ways to pick the B plants, 28 beat or tie the peak, so p is 0.111. That's so whether the numbers are taken exactly as written, as 64-bit floats, or as true thirds. Given the totals, `0 1 1 1 3 2 2 2 3 4`, the server itself says `hopeless shuffles=587 beat=12 tied=45`.
- It said `verdict linked shuffles=4872 beat=96 tied=77 p_low=0.024045468 p_high=0.049994827`, with no warning. With every seed from 1 to 100, the means were linked and the totals hopeless. `confirm=100000` confirms the false link, with `p_high=0.042447442`.
- It's worst in small studies: 6 of 4,000 with 8 to 12 plants went from hopeless as totals to linked as means. With 200 plants and 44 markers, the counts differed in 107 of 1,000 calls, and 2 went from undecided to linked. Every changed verdict that I saw moved toward a link.
- NOTES.md does say that measurements are rounded at the 15th digit. I count this as a bug all the same, since ordinary data gets a false link, with a 99.9% range far from its p-value. Rule 8 (published seeds keep their counts) bears on any mend.

**2. Moving a trait's decimal point can change its counts.** This one is minor.

    plots p p p p p p
    marker m 1 0 AAABBB
    trait t 0.2857142857142857 0.2857142857142857 0.2857142857142857 0 0.5714285714285714 0.5714285714285714
    scan seed=1

- With `e1` after every measurement, the counts should be the same, as README.md says under "What's only tested".
- It said `shuffles=3 beat=3 tied=0` without `e1`, and `shuffles=3 beat=2 tied=1` with it. The `verdict` line changed in 245 of 15,000 small calls with such long decimals, though never between linked and hopeless.

### For the owner to decide

I saw each of these. They may be deliberate, but they could hurt a user.

- **Means that were rounded before they were sent lose their ties.** With `AAAAAABBBBBB` and `seed=1`, the totals `3 4 4 4 4 6 5 5 5 5 6 6` are hopeless (p is 0.067). Their thirds, to 2 places or to 15 digits, are linked after 300 shuffles. Unlike bug 1, that's right for the numbers as written. Should README.md tell her to send totals?
- **One huge measurement rounds the others without a word**, even from another plot. With `plots a a a a b` and `AABBA`, `0.1 0.2 0.6 0.9 1` has `lod=1.828`. With `1e14` as the last, it has `lod=Infinity`.
- **An invisible character makes a new plot.** A no-break or zero-width space in a plot's name is accepted, and no line says how many plots there are. With one plot, `AAAABBBB` and `9 2 3 4 5 6 7 8`, one after the first plant's plot takes the LOD from 0.367 to 2.107 and adds a region. The `started` line is the same.
- **`confirm` can cost a link**, as NOTES.md's open question says. One call that's linked 242/0/0 with `budget=300` was undecided 300/2/0 with `confirm=300` too, where the ticket says linked. With the default budget it was linked at 349.
- **A call can need more than the 64 MiB that the server allows for it.** The largest judged call peaked at 163 MiB. 24 at once took 2 GiB, and all finished. I didn't run the server out of memory.

### Tried, with no fault found

- 15,000 random calls of 2 to 130 plants, against a separate model in exact fractions. They had ties, `NA`, repeated markers, measurements of up to 15 digits, and every setting. All lines matched, including the ranges of p. The model leaves out `progress`.
- The edges of `confirm` and `alpha`, other spellings of a missing value, odd names and positions, CRLF, a byte order mark, a call cut short or sent twice, 30 MB after `scan`, HTTP and random bytes.
- Nine shapes of the largest call, with and without `judge=regions confirm=1000`. None took over 4 s.
- 60 calls at once, on four workers and then on one after a restart, which each got the reply that they get alone. Also callers who hang up, a full server, a shutdown while busy, and a call that ran for 14 minutes.

### What's called proved

README.md said too much about judged regions. In a scratch copy, all 133 claims still proved with these three slips: the regions were given `confirm=1`, the call ended as soon as its trait was decided, and no region was picked for a `judged` line. The committed code does all three rightly, and README.md now says that they're only tested. It also says that the proofs are about the rounded measurements.
