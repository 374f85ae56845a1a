# Reviews

## 2027-01-08, of 5457117
One bug was found. Everything here is in meters, with a limit of 0.0015, a largest gap of 10 and errors of 0.003, unless it says otherwise.

### Bug: a sag of twice the limit, over 100 mm deep, is called acceptable
README.md says that without pieces, "a sag of twice the limit or more that lowers a mark by 100 mm, with errors of 3 mm, is never acceptable, however narrow it is, on up to 1,001 marks". The sags below are 108 mm deep at a mark, with a curvature there of 0.108 / 36 = 0.003. So each should be flagged or unknown at its bottom.

```sh
survey() {  # seed, spacing, marks, the sag's depth, its center, a misreading at 240
  awk -v s=$1 -v step=$2 -v n=$3 -v d=$4 -v c=$5 -v m=$6 'BEGIN {
    for (x = 0; x < n * step; x += step) {
      s = s * 16807 % 2147483647
      h = (s % 11 - 5) / 1000 + (x == 240) * m
      if ((x - c) ^ 2 < 1e4) h -= d * exp(-(x - c) ^ 2 / 72)
      printf "%d %.17g 0.003\n", x, h
    } }'
}
survey 1 4 1001 0 0 0 >a; survey 2 4 1001 0.108 1140 0 >b; out/bends a b 0.0015 10
survey 1 3 101 0 0 0 >a; survey 2 3 101 0.108 81 0.15 >b; out/bends a b 0.0015 10
```

1. On 1,001 marks, it prints `4.00 to 3996.00  acceptable  largest change +1.39e-03 at 1140.00`. Nothing is flagged, and no point is unexplained.
2. On just 101 marks, with one rod misread by 150 mm far from the sag, it prints `3.00 to 231.00  acceptable  largest change +1.43e-03 at 81.00`. Only the points around the misreading are listed. Without the misreading, the sag is flagged.

It isn't rare. With normal errors, and a sag of twice the limit, this many were acceptable at the bottom:

| Marks | Depth | Acceptable |
|-|-|-|
| 1,001, 3 m apart | 108 mm | 19 of 200 |
| 1,001, 4 m apart | 100, 108 and 120 mm | 32, 27 and 10 of 100 |
| 1,001, 5 m apart | 150 mm | 1 of 100 |
| 701, 3 m apart | 108 mm | 3 of 200 |
| 101, 3 m apart, with that misreading | 108 mm | 17 of 60 |

None that was 192 mm deep or more was acceptable in those trials. Pieces of 100 m flag both of the cases above.

### For the owner to decide
README.md or NOTES.md allows each of these, but each could hurt. Single cases use the ticket's noise, on marks 3 m apart unless they say otherwise.
- **Points that say nothing still close a gap.** A sag of 0.3 × exp(−(x − 150)² / 72) is over five times the limit. If the later points from 123 to 177 have a stated error of 1, all of 3 to 297 is acceptable, and nothing is listed. If they're left out, 117 to 183 is unknown. An error of 0.1 there hid it in 98 of 100 trials, or 96 with pieces. An archive may well mark lost readings that way. Should such pipe be unknown?
- **A short section between gaps can be acceptable at the bottom of a deep sag,** with or without pieces. On a line of 1,000 m with marks 1 m apart, leave out 487 to 497 and 503 to 513. A sag of 0.3 × exp(−(x − 500)² / 50) is eight times the limit, yet 499 to 501 is acceptable, and nothing is flagged or listed.
- **Pieces can hide a narrow sag.** On 3,000 m, 0.027 × exp(−(x − 120)² / 18) is twice the limit. It's unknown without pieces, and acceptable with pieces of 100 m.
- **A wild earlier height is ignored once the later marks are over a tenth of a spacing away.** A height 1 m out was unknown in all of 100 trials with the later marks 0.29 m farther along, and acceptable in all with them 0.31 m along.
- **A sound point past the earlier survey's end can be listed for leveling again.** On an unmoved pipe of height 3 × sin(x / 40), with earlier marks 1 m apart up to 189 and later ones 6 m apart up to 300, the point at 198 is unexplained, with a miss of 0.106.
- **Heights that are rounded to the millimeter can get a tilt flagged.** On 300 m with marks 0.5 m apart and no other noise, a tilt of 0.0001 gives 30 flags. At 0.25 m apart, noise of 0.2 mm was enough to stop it.
- **Flags aren't joined across a gap,** though the ticket makes no such exception. That's NOTES.md's open question, and the choice agrees with SPEC.md.

### What else was tried
All of it ran the released library from C, and showed nothing wrong.
- 2,500 drawn pairs of surveys, with gaps, missed and slipped marks, and misreadings. The joins matched a separate model, at a joining distance equal to the space between two flags and just below it, and altered no change, piece or miss. Heights three pieces away altered no change, and a tilt of a rough old pipe made nothing flagged or unknown.
- 300 curves against exact fractions, with errors from 1e-9 to 1e9, and points as close as 1e-9. The worst was out by under a millionth of the limit or of its own size.
- 14,000 deep sags on uneven marks with gaps. The 22 that were acceptable were all within five marks of a gap or an end.
- Marks in close pairs, dense and sparse lengths, old sags that deepen, and old hills across the boundaries between pieces.
- Times on 200,000 points, with ties, exact data, extreme errors, many gaps and long joins. They were from 0.5 to 14 s.
- The small caller, with an empty file, one that's cut short, doubled or has CR LF, a folder, one survey for both years, and odd limits.
