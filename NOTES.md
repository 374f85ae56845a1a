# Notes

## Rules that must always hold
These hold with or without pieces, wherever the boundaries fall, and at any joining distance.
1. **A shift, a tilt or an old shape isn't new bending.** A pipe that only shifts or tilts shows none beyond rounding, whatever the errors and whichever marks the later survey missed, and rounding in its distances gets nothing flagged or listed. On the same marks, a shape that the pipe had in both years has no effect on the answer, and none of the three makes anything flagged or unknown, apart from what noise adds or vague points leave unknown.
   - One exception is accepted. If the later survey misses a mark at the edge of an earlier gap, or adds one, its curve can rest on a guessed earlier height, and show an old bend as new even on equal distances. With exact heights all smoothnesses tie, so rounding can decide whether it does. That happened in about 1 of 1,000 drawn pairs with no noise and many missed marks.
2. **Pipe that wasn't measured is never acceptable.** Where either survey's points are too far apart, it's unknown, and no flags are joined across it. Where only its points that aren't vague are too far apart, a flag stands, and flags can be joined across it.
3. **Flagged stretches are in order and separate,** and cover every station above the limit.
4. **Each curve is a weighted smoothing spline,** at the smoothness that best predicts omitted points.
5. **Bad input is refused** with a reason, and leaves the caller's arrays as they were.
6. **Each unexplained point is listed,** and the pipe from the later point before it to the one after it is never acceptable.
7. **Pieces are local, and have no seams.** Points more than two pieces from a station's own have no effect on its change, and a boundary by itself makes nothing unknown.
   - The one exception is a mark that rounding splits at a cut end, as below. Its earlier distance may be three pieces from a station, and leaving its partner out could tip whether the next piece finds a point unexplained.
8. **Joining only extends flags.** Whatever was flagged still is, nothing becomes acceptable, and a joined stretch starts and ends where flags did. It alters no station, change, smoothness, piece or unexplained point.
9. **One wild height doesn't hide a deep sag elsewhere.** With errors of 3 mm, it never makes the bottom of a sag acceptable that's at least 300 mm deep and twice the limit, whatever its size, and in either year.
   - One exception is accepted. Losing the readings beside a wild height can tip cross-validation to a curve that follows noise, and noise can put a sag's bottom under the limit between its flags. That happened in 11 of 240,000 drawn trials, all with distances that differed between the years. In 15 more, the bottom was acceptable without the wild height too.

## Other rules
- Curvature is the second derivative of height, which no tilt changes. On a slope of 10%, that's 1.5% more than the pipe's true curvature.
- A change that equals the limit is acceptable, and a spacing that equals `max_gap` isn't a gap. Both are compared as doubles, so leave `max_gap` a little above a regular spacing.
- A flagged stretch runs out to the next station on each side, to cover where the change crosses the limit. That may take in part of the span next to a gap, but never the gap.
- Each section between gaps is fitted by itself. One of fewer than four points is unknown.
- The limit is compared with the best estimate, with no allowance for noise.
- A mark whose two distances differ is two stations. Its distances are believed, so on a slope, a wrong one looks like a rise or a drop.
- A mark that the later survey missed is still a station, but has no movement of its own to fit.
- Later points past an end or inside a gap of the earlier survey have no say in the smoothness, unless that would leave their section with fewer than four. A point isn't past an earlier one that's the same mark, whichever way their distances differ.
- If a span is a gap in just the earlier year, the mark across it still keeps its own earlier height.
- Only a point that a curve is fitted to can be unexplained, and one beside a gap of the earlier survey may have two curves. Its neighbors are those of the whole later survey, so its surroundings can reach across that gap.
- A piece length of zero means no pieces. Any other has to be finite and at least three times `max_gap`, as doubles, and is checked after the other limits.
- A point or station is in piece k if its distance over the piece length, as a double, rounds down to k. Each station takes its change from its own piece's comparison, which is of just the points of that piece and the one on each side. Its cut ends count as ends, and have margins. If either year has fewer than four points there, the piece's changes are unknown, and it has no smoothness.
- With pieces, a point is unexplained if the comparison of any piece with a station in its surroundings finds it so. The surroundings are those of the whole later survey, so they reach across boundaries.
- Whether a change is borderline goes by its size and that of the looser curve's, whatever their signs.
- A point's kink is its distance from the straight line between its neighbors, and an end takes that of the point next to it. It's wild if that's more than ten times the largest error of those three points, plus five times the largest kink among its four nearest neighbors in the section once it's left out. A wild point is given its kink for an error, and is put on that line unless it's an end. Two in a row bear each other out, and aren't wild.
- Vague points are still stations, and are still fitted at their stated errors. The earlier survey is vague at a later point if its stated error would be, taken as a straight line from one of its points to the next.
- A joining distance has to be finite and not negative, and is checked after the piece length and before the arrays' room. Zero, of either sign, joins nothing.
- Two flags are joined if the later one's start minus the earlier one's end, as a double, is at most the joining distance, and neither survey has a gap between them. Joins chain, and take in whatever is between, whether it was acceptable or unknown.
- An unexplained point is listed once. If several curves make it so, its miss is the one that's largest in size, or on a tie that of the curve that's earlier along the line.
- Swapping the years reverses each change exactly only when both have the same distances.
- A miss is measured in its point's error. So that a few benchmarks can't choose the smoothness, that error counts as at least a third of each neighbor's, a ninth of the next one's, and so on. No neighbor counts as worse than the error that a quarter of the points do better than. The curve itself uses the errors as they're stated.
- Smoothnesses are tied if their prediction errors differ by less than 0.2% of an average point's, and the stiffest wins.
- A distance that's listed twice is refused, since its copy would predict it. Average such points first.
- Distances and heights have to be within ±1e20, errors from 1e-20 to 1e20, and points at least 1e-20 apart, so that nothing overflows.

### Limits that the owner has accepted
The first three are about pieces. The other figures are without pieces, and README.md has those with them.
- **Pieces don't list the points that only the whole line's curve leaves unexplained,** since rule 7 forbids it. So **pieces call the narrowest sags acceptable more often** than a call without them does. Of 360 sags 12 m long and of twice the limit, 280 were acceptable with pieces of 100 m, and 21 without pieces. README.md has the table, and advises making both calls.
- **A very long run of lost readings can be acceptable with pieces,** though it's unknown without them. Rule 7 has each comparison decide which of its own points are vague, and a run that fills three quarters of one isn't.
- **A cut end can split a mark.** Its later distance can fall just inside a piece's comparison, and its earlier one just outside. It would then pass for an added mark, and the pipe's old shape there for movement, which breaks rule 1. So if the two differ only by rounding (a billionth of `max_gap`), that later point is left out of that comparison.
  - A larger slip is compared as the boundary falls, and can make a little more unknown. On a tilted line of 600 m, with marks 3 m apart, errors of 3 mm, an old bend of six degrees at a boundary, and distances 2 cm off, pieces of 30 m made something unknown in 104 of 400 trials when the boundaries split marks, and in 90 when they didn't. The flags hardly changed, and with pieces of 100 m nothing did.
- **A wild earlier height doesn't count if the later survey didn't level that mark again.** It gives no rise, and can't be told from an old shape, so the pipe there **can be acceptable**, and added marks beside it just count for less. That was so in all of 100 trials with a height 1 m out, marks 3 m apart, and the later ones 0.6 m farther along. On a mark of both years, or any later mark, it was acceptable in none.
- **A stray flag in a margin counts like any other,** since the heights can't tell it from a bend. On a tilted line of 50 m with a gap, marks 0.25 m apart and errors of 3 mm, noise raised a flag in 45 of 2,000 trials, and made more unknown in 73.
- **One smoothness serves a whole comparison,** which without pieces is the whole line. That does two kinds of harm.

  A long quiet line outvotes a short sag, which is smoothed away. It's unknown if it's borderline or leaves a point unexplained, and otherwise **can be reported as acceptable**. On 1,001 marks 3 m apart, with errors of 3 mm, a sag 48 mm deep and of twice the limit was unknown in 176 of 200 trials, and acceptable in 24. These are the shares of a lone sag's true curvature that the curve showed, as the median and range of nine trials, with the same marks in both years, a meter apart, and errors of 1 to 3 mm. The terrain makes no difference to them.

  | Sag | 300 points | 3,000 | 30,000 | 300,000 |
  |-|-|-|-|-|
  | 300 mm deep and about 40 m long | 96% (89-110) | 93% (89-99) | 82% (80-85) | 60% (58-63) |
  | 27 mm deep and about 12 m long | 54% (40-82) | 15% (1-21) | 0% | 0% |

  And a sharp new bend makes the curve follow noise elsewhere. On 300 m, with marks 3 m apart, errors of 3 mm and a limit of 0.0015, a new sag of twice the limit brought stray flags in 8 of 200 trials, and one of eight times the limit in all 200. The first made noise borderline somewhere else in 58.
- **Added marks can raise false flags.** README.md gives their rule. On the same line, unmoved, with an old bend of six degrees, 200 trials each gave false flags in none when the earlier survey missed two marks on the bend, in 3 when the years shared no distance, and in about half when the later survey added a mark between every two. With two added between every two, it was 188. On gentle hills with no sharp bend, those last two counts were 18 and 9, and on a level pipe none. Added marks can make an unmoved pipe unknown in places too: with that bend, in 100 of 200 trials with one between every two, and in 195 with two.
- **Noise alone occasionally raises a flag,** which errs on the safe side. Now and then it looks like a shape, and cross-validation follows it. On the same line, unmoved, 20,000 trials flagged a level pipe 3 to 8 times. With an old bend of six degrees, they flagged it 4 to 9 times when a few marks were missed, and 20 times when the bend was in a gap of the earlier survey, or 75 for one four times as sharp.

  Short surveys do much worse: a level pipe was flagged in 7% of trials with 4 or 13 marks, 2% with 30, and 0.8% with 50. So do errors that aren't independent. With a correlation of 0.8 between neighbors, 101 marks were flagged in 9 of 200 trials when 3 m apart, and in 193 when 1 m apart.
- **Mixing instruments whose errors differ thirtyfold can hide a sag, or raise a false flag.** The rule for benchmarks only suits a few of them. If 40 of 101 marks in a row were 100 times as precise as the rest, a sag of twice the limit among the rest went unflagged in 136 of 400 trials, and at 30 times in 8. It's then unknown, since the rest are vague. With one mark of 3 mm to every four of 100 mm, and the precise ones 3 m apart, none is vague, and it was **acceptable** in 10 of 1,000. README.md has that mixture's false flags.
- **Not every smoothness is tried,** since that would take about ten times as long. The search skips those that look worse, so rule 4 can fail at a very narrow dip in the prediction error. But none was over 0.1% worse than the best, of 200,000 short surveys with errors of 1 to 20 mm, and 200,000 with errors of 0.1 mm to 1 m.
- **A tie between very different smoothnesses may fall either way.** Whatever picks the best has to jump from one to the other somewhere. Within a rounding error of that place, rounding decides, and so rule 1 can fail. No drawn survey has landed there.
- **Bending that raises no flag in a margin can be acceptable there.** With marks 0.25 m apart and errors of 3 mm, an even bend of twice the limit was acceptable at an end in 1 of 200 trials on a line of 50 m, in 6 on one of 6 m, and in 94 on one of 3 m. On 50 m, a bend of 0.002 was in 9. One of twice the limit was acceptable 0.9 m from the end in 42 if it took up only the last 4 m, and in 196 if only the last 2 m.
- **Errors are taken to be independent and honestly stated.** Understating them makes more of the line unknown. On 101 unmoved marks, that was 3% of the stations when the true errors were twice those stated, 23% at three times, and 65% at five. Honest normal errors leave about one point in two million unexplained.
