# Reviews

Each review describes the commit that it names. The four bugs below have since been fixed, and vague points no longer close a gap.

## 2027-01-08, of 5457117
One bug was found. Everything here is in meters, with a limit of 0.0015, a largest gap of 10 and errors of 0.003, unless it says otherwise.

### Bug: a sag of twice the limit, over 100 mm deep, is called acceptable
README.md says that without pieces, "a sag of twice the limit or more that lowers a mark by 100 mm, with errors of 3 mm, is never acceptable, however narrow it is, on up to 1,001 marks". The sags below are 108 mm deep at a mark, with a curvature there of 0.108 / 36 = 0.003. So each should be flagged or unknown at its bottom.

```sh
survey() {  # seed, spacing, marks, the sag's depth, its center, a misreading at 240
  awk -v s=$1 -v step=$2 -v n=$3 -v d=$4 -v c=$5 -v m=$6 'BEGIN {
    for (x = 0; x < n * step; x += step) {
      s = s * 16807 % 2147483647
      h = (s % 11 - 5) / 1000 + (x == 240) * m
      if ((x - c) ^ 2 < 1e4) h -= d * exp(-(x - c) ^ 2 / 72)
      printf "%d %.17g 0.003\n", x, h
    } }'
}
survey 1 4 1001 0 0 0 >a; survey 2 4 1001 0.108 1140 0 >b; out/bends a b 0.0015 10
survey 1 3 101 0 0 0 >a; survey 2 3 101 0.108 81 0.15 >b; out/bends a b 0.0015 10
```

1. On 1,001 marks, it prints `4.00 to 3996.00  acceptable  largest change +1.39e-03 at 1140.00`. Nothing is flagged, and no point is unexplained.
2. On just 101 marks, with one rod misread by 150 mm far from the sag, it prints `3.00 to 231.00  acceptable  largest change +1.43e-03 at 81.00`. Only the points around the misreading are listed. Without the misreading, the sag is flagged.

It isn't rare. With normal errors, and a sag of twice the limit, this many were acceptable at the bottom:

| Marks | Depth | Acceptable |
|-|-|-|
| 1,001, 3 m apart | 108 mm | 19 of 200 |
| 1,001, 4 m apart | 100, 108 and 120 mm | 32, 27 and 10 of 100 |
| 1,001, 5 m apart | 150 mm | 1 of 100 |
| 701, 3 m apart | 108 mm | 3 of 200 |
| 101, 3 m apart, with that misreading | 108 mm | 17 of 60 |

None that was 192 mm deep or more was acceptable in those trials. Pieces of 100 m flag both of the cases above.

### For the owner to decide
README.md or NOTES.md allows each of these, but each could hurt. Single cases use the ticket's noise, on marks 3 m apart unless they say otherwise.
- **Points that say nothing still close a gap.** A sag of 0.3 × exp(−(x − 150)² / 72) is over five times the limit. If the later points from 123 to 177 have a stated error of 1, all of 3 to 297 is acceptable, and nothing is listed. If they're left out, 117 to 183 is unknown. An error of 0.1 there hid it in 98 of 100 trials, or 96 with pieces. An archive may well mark lost readings that way. Should such pipe be unknown?
- **A short section between gaps can be acceptable at the bottom of a deep sag,** with or without pieces. On a line of 1,000 m with marks 1 m apart, leave out 487 to 497 and 503 to 513. A sag of 0.3 × exp(−(x − 500)² / 50) is eight times the limit, yet 499 to 501 is acceptable, and nothing is flagged or listed.
- **Pieces can hide a narrow sag.** On 3,000 m, 0.027 × exp(−(x − 120)² / 18) is twice the limit. It's unknown without pieces, and acceptable with pieces of 100 m.
- **A wild earlier height is ignored once the later marks are over a tenth of a spacing away.** A height 1 m out was unknown in all of 100 trials with the later marks 0.29 m farther along, and acceptable in all with them 0.31 m along.
- **A sound point past the earlier survey's end can be listed for leveling again.** On an unmoved pipe of height 3 × sin(x / 40), with earlier marks 1 m apart up to 189 and later ones 6 m apart up to 300, the point at 198 is unexplained, with a miss of 0.106.
- **Heights that are rounded to the millimeter can get a tilt flagged.** On 300 m with marks 0.5 m apart and no other noise, a tilt of 0.0001 gives 30 flags. At 0.25 m apart, noise of 0.2 mm was enough to stop it.
- **Flags aren't joined across a gap,** though the ticket makes no such exception. That's NOTES.md's open question, and the choice agrees with SPEC.md.

### What else was tried
All of it ran the released library from C, and showed nothing wrong.
- 2,500 drawn pairs of surveys, with gaps, missed and slipped marks, and misreadings. The joins matched a separate model, at a joining distance equal to the space between two flags and just below it, and altered no change, piece or miss. Heights three pieces away altered no change, and a tilt of a rough old pipe made nothing flagged or unknown.
- 300 curves against exact fractions, with errors from 1e-9 to 1e9, and points as close as 1e-9. The worst was out by under a millionth of the limit or of its own size.
- 14,000 deep sags on uneven marks with gaps. The 22 that were acceptable were all within five marks of a gap or an end.
- Marks in close pairs, dense and sparse lengths, old sags that deepen, and old hills across the boundaries between pieces.
- Times on 200,000 points, with ties, exact data, extreme errors, many gaps and long joins. They were from 0.5 to 14 s.
- The small caller, with an empty file, one that's cut short, doubled or has CR LF, a folder, one survey for both years, and odd limits.

## 2027-01-08, of 0f161bc
This second review found three more bugs. The units, limits and errors are as above, and pieces are of 100 m unless it says otherwise. The first two bugs use these surveys, of a hill about 400 m above the datum.

```sh
hill() {  # seed, spacing, slip, the sag's depth, center and width, a bad mark, "zero" or "low"
  awk -v s=$1 -v step=$2 -v slip=$3 -v d=$4 -v c=$5 -v w=$6 -v at=$7 -v how=$8 'BEGIN {
    for (mark = 0; mark <= 300; mark += step) {
      s = s * 16807 % 2147483647
      x = mark + slip
      h = 400 + 10 * sin(x / 100) + (s % 11 - 5) / 1000
      if (d && (x - c) ^ 2 < 1e4) h -= d * exp(-(x - c) ^ 2 / (2 * w * w))
      if (how && mark == at) h = how == "zero" ? 0 : h - 100
      printf "%.2f %.4f 0.003\n", x, h
    } }'
}
both() { out/bends a b 0.0015 10; out/bends a b 0.0015 10 100; }
```

### Bug: one wild earlier height hides a sag far from it, if the years' distances differ
A sag at 90 is 108 mm deep, and twice the limit. The earlier height at 156, which is 22 marks away, was entered as 0.

```sh
hill 1 3 0 0 0 0 156 zero >a
hill 2 3 0.02 0.108 90 6 >b; both
hill 2 3 1.5 0.108 90 6 >b; both
```

The sag should be flagged or unknown. README.md says that such a sag is never acceptable without pieces, and that pieces flag it. It only lets added marks miss one within two or three spans of an old bend. All four calls flag it if that height is right.

1. With the later distances 2 cm farther along, `3.02 to 153.00` is acceptable, **both with and without pieces.** Only the point at 156.02 is listed.
2. With them 1.5 m along and no pieces, `4.50 to 297.00` is acceptable, and **nothing is flagged or listed.**

This isn't the first review's bug, since pieces don't cure it, and it doesn't happen on equal distances. With normal errors, and the sag and the bad mark at drawn places over 50 m apart, this many of 200 were acceptable at the bottom:

| The earlier height | Later distances | Without pieces | With | Both ways |
|-|-|-|-|-|
| Entered as 0 | Equal | 0 | 0 | 0 |
| Entered as 0 | 2 cm along | 124 | 72 | 65 |
| Entered as 0 | 1.5 m along | 84 | 6 | 6 |
| 100 m too low | 2 cm along | 15 | 0 | 0 |
| 100 m too low | 1.5 m along | 37 | 2 | 2 |
| 10 m too low | 2 cm along | 5 | 0 | 0 |
| Right | Any of those | 0 | 0 | 0 |

### Bug: one wild later height can make the bottom of a half-meter sag acceptable
The marks are the same in both years, and 1 m apart. A sag at 160 is 500 mm deep, with a curvature of 0.005, which is over three times the limit. The later height at 210 was entered 100 m too low.

```sh
hill 1 1 0 >a; hill 2 1 0 0.5 160 10 210 low >b; both
```

The bottom should be flagged or unknown, by the same rule of README.md, which puts its known bug at sags of up to 150 mm. It prints `157.00 to 162.00  acceptable  largest change +2.47e-05`, and with pieces `157.00 to 161.00  acceptable`. If that height is right, 152 to 168 is flagged.

It was rare, at 3 or 4 of 100 drawn places for a sag of 300 mm. Most of the line is unknown too, so a user would see that something is wrong.

### Bug: rounding in the distances gets a pipe that only shifted flagged
The marks are 10 ft apart, and the pipe has risen by 50 mm all along, with no noise. It has an old bend of six degrees at 131.064, after which the earlier survey missed five marks. The earlier distances were converted from feet, and the later are written to the millimeter, so they differ by under 1e-13.

```sh
marks() {  # the distances' format, the rise, how many marks are missed
  awk -v f=$1 -v up=$2 -v gap=$3 'BEGIN {
    for (i = 0; i <= 100; i++) if (i <= 43 || i > 43 + gap)
      printf f " %.4f 0.003\n", i * 10 * 0.3048, up + (i > 43) * (i - 43) * 0.3048 }'
}
marks %.17g 0 5 >a; marks %.3f 0.05 0 >b; both
```

Nothing should be flagged or listed, by SPEC.md, and README.md says that a shift shows no change however the marks' distances were rounded. It does warn that an old bend inside a gap can be taken as new. But here rounding alone decides it: with either format for both years, every change is under 1e-16, and no point is listed.

It prints `124.97 to 131.06  FLAGGED  largest change +7.21e-03`, which is almost five times the limit, and lists two sound points as unexplained. Pieces give the same flag. If the earlier survey ends at the bend (`marks %.17g 0 99`), six sound points are listed, and the unknown end starts at 112.78 and not 128.02.

With the bend and the gap at each of 50 marks in turn, 14 were flagged, and none on equal distances. With normal errors and no pieces, 14 had points listed but no flag. The false flag came back in 14 once the line also had a real sag at 60.

### For the owner to decide
- **README.md's advice of about 30 marks to a piece doesn't suit close marks.** On 30 km that hadn't moved, with a largest gap of three spacings, it gave 445 stray flags with marks 0.25 m apart, 7 with them 1 m apart, and none at 3 m. Pieces of 100 m gave none at any of those.
- **A sudden step of 40 to 60 mm can be acceptable,** with or without pieces, as where one side of a thaw boundary drops. Across a span of 3 m, the heights' own second difference is three to over four times the limit. On 300 m, everything within 15 m of a step of 40 mm was acceptable in 85 of 100 trials, or 77 with pieces. For 60 mm, those were 30 and 13. README.md only warns of narrow sags.
- **With errors of 20 mm, a line of 3 km is long enough to hide a deep sag.** On 1,001 marks 3 m apart, one 300 mm deep and of twice the limit was acceptable in 85 of 100 trials. With pieces it was in none.
- **A pipe that droops between its supports is always flagged if the later survey is much denser.** An unmoved pipe of height 0.03 × cos(2πx / 18), with earlier marks 6 to 10 m apart and later ones about 1 m apart, was flagged in all of 100 trials, with or without pieces. README.md calls such flags occasional, unless there's a sharp old bend.

### What else was tried
All of it ran the released library through C, and showed nothing wrong.
- Eight threads at once, on stacks of 128 KB, and a host that rounds upward, flushes to zero or traps on invalid operations. The changes were the same, bit for bit, and valgrind found no error or leak.
- Failing each of a call's 590 allocations in turn, inside `pipebend_TRY`. Nothing leaked, and the next call was right. One of those failures comes after the arrays are filled.
- Output arrays that are null, one short, and exactly large enough and adjacent. README.md's example, as C and as C++.
- 1,000 drawn pairs of surveys, mirrored, moved across distance zero, and moved 1,300 km along, without pieces. The verdicts came in the same order, and no change moved by over 2e-10. In feet, millimeters or kilometers, about 2% got other verdicts somewhere. The smoothnesses that are tried depend on the unit, which typically moved a change by 1% of the limit, and at worst by two thirds of it.
- 14,400 lone wild heights of 0.1 to 1 m, in either year, on uneven and slipped marks. None was acceptable at its own mark.
- Years that share no mark, with one up to eight times as dense, on level pipe and hills. Old steps and ramps of 3 m far from a sag, and new kinks and heaves. None of those new bends went unreported.
