# Notes

## Rules that must always hold
These hold with or without pieces, wherever the boundaries fall, and at any joining distance.
1. **A shift, a tilt or an old shape isn't new bending.** A pipe that only shifts or tilts shows none beyond rounding, whatever the errors and whichever marks the later survey missed, and rounding in its distances gets nothing flagged or listed. On the same marks, a shape that the pipe had in both years has no effect on the answer, and none of the three makes anything flagged or unknown, apart from what noise adds or vague points leave unknown.
   - One exception is accepted. If the later survey misses a mark at the edge of an earlier gap, or adds one, its curve can rest on a guessed earlier height, and show an old bend as new even on equal distances. With exact heights all smoothnesses tie, so rounding can decide whether it does. That happened in about 1 of 1,000 drawn pairs with no noise and many missed marks.
2. **A gap is never acceptable.** Where either survey's points are too far apart, the pipe is unknown, and no flags are joined across it. Where only its points that aren't vague are too far apart, the pipe isn't acceptable either, but a flag there stands, and flags can be joined across it.
3. **Flagged stretches are in order and separate,** and cover every station above the limit.
4. **Each curve is a weighted smoothing spline,** at the smoothness that best predicts omitted points.
5. **Bad input is refused** with a reason, and leaves the caller's arrays as they were.
6. **Each unexplained point is listed,** and the pipe from the later point before it to the one after it is never acceptable.
7. **Pieces are local, and have no seams.** Points more than two pieces from a station's own have no effect on its change, and a boundary by itself makes nothing unknown.
   - The one exception is a mark that rounding splits at a cut end, as below. Its earlier distance may be three pieces from a station, and leaving its partner out could tip whether the next piece finds a point unexplained.
8. **Joining only extends flags.** Whatever was flagged still is, nothing becomes acceptable, and a joined stretch starts and ends where flags did. It alters no station, change, smoothness, piece or unexplained point.
9. **One wild height doesn't hide a deep sag elsewhere.** With errors of 3 mm, it never makes the bottom of a sag acceptable that's at least 300 mm deep and twice the limit, whatever its size, and in either year.
   - One exception is accepted. Losing the readings beside a wild height can tip cross-validation to a curve that follows noise, and noise can put a sag's bottom under the limit between its flags. That happened in 11 of 240,000 drawn trials, all with distances that differed between the years. In 15 more, the bottom was acceptable without the wild height too.

## Other rules

### Input
- Distances and heights have to be within ±1e20, errors from 1e-20 to 1e20, and points at least 1e-20 apart, so that nothing overflows. A distance that's listed twice is refused, since its copy would predict it. Average such points first.
- `max_change` and `max_gap` have to be above zero, and may be infinite. A piece length has to be zero, or finite and at least three times `max_gap`. A joining distance has to be finite and not negative. Zero may have either sign.
- Only the first fault is reported. The order is the earlier survey, the later, `max_change`, `max_gap`, the piece length, the joining distance and the arrays' room. Within a survey it's the sizes, and then each point's distance, height, error and order.

### Curves
- Curvature is the second derivative of height, which no tilt changes. On a slope of 10%, that's 1.5% more than the pipe's true curvature.
- The rises are taken at the later survey's distances, and weighted by both years' errors. So a mark that the later survey missed is a station with no rise of its own, and swapping the years reverses each change exactly only when both have the same distances.
- Each section between gaps is fitted by itself. A survey shows a station that's in the middle span of four points with no gap, so a section of fewer is unknown.
- Two years' points are one mark if they're within a tenth of its spacing in both years. Its earlier height is carried along the earlier curve to the later distance, even across a span that's a gap in just the earlier year. If its distances differ, it's two stations. They're believed, so on a slope, a wrong one looks like a rise or a drop.
- Where the later survey adds a mark, the earlier height is read from the earlier survey's own spline, with its wild heights tamed. It counts for less the worse that spline predicts the earlier points on each side.
- Later points past an end or inside a gap of the earlier survey have no say in the smoothness, unless that would leave their section with fewer than four. A point isn't past an earlier one that's the same mark.
- When a smoothness is chosen, each miss is measured in its point's error. So that a few benchmarks can't decide it, that error counts as at least a third of each neighbor's, a ninth of the next one's, and so on. No neighbor counts as worse than the error that a quarter of the points do better than. The curve itself uses the errors as they're stated.
- Smoothnesses are tied if their prediction errors differ by less than 0.2% of an average point's, and the stiffest wins.

### Verdicts
- The limit is compared with the best estimate, with no allowance for noise. A change that equals it is acceptable, and a spacing that equals `max_gap` isn't a gap. Both are compared as doubles, so leave `max_gap` a little above a regular spacing.
- A flagged stretch runs out to the next station on each side, to cover where the change crosses the limit. That may take in part of the span next to a gap, but never the gap.
- A point is vague if more than a quarter of its survey's points, and more than five, are over 25 times as precise. It's still a station, and is fitted at its stated error, but it closes no gap. Nor does a later point where the earlier survey's error would be vague, taken as a straight line from one point to the next.
- An unexplained point's miss is its rise minus the curve's. It has to be over five times its error from both years, and over a billionth of the distance to the nearest later point. Its neighbors are those of the whole later survey, so its surroundings can reach across an earlier gap or a boundary.
- Only a point that a curve is fitted to can be unexplained. One that several curves miss gets the miss that's largest in size, or on a tie that of the curve that's earlier along the line.
- A margin reaches in to the first point where the curve would show all of an even bend, or over the whole section if there's none.
- A change is borderline if its size is above two thirds of the limit, and the curve at a tenth of the smoothness is above the limit there, whatever their signs.
- A point's kink is its distance from the straight line between its neighbors, and an end takes that of the point next to it. It's wild if that's more than ten times the largest error of those three points, plus five times the largest kink among its four nearest neighbors in the section once it's left out. Two in a row bear each other out, and aren't wild. Taming gives it its kink for an error, and puts it on that line unless it's an end.
- If a rise is wild, the rises are tamed and fitted again. A change that isn't above the limit is unknown wherever that second curve is over a third above it, or has an unexplained point or a flagged margin. The flags, the list and the smoothness come from the first curve.

### Pieces and joining
- A point or station is in piece k if its distance over the piece length, as a double, rounds down to k. A comparison's cut ends count as ends, and have margins. If either year has fewer than four points in it, the piece's changes are unknown, and it has no smoothness.
- A mark's later distance can fall just inside a cut end, and its earlier one just outside. If they're within a billionth of `max_gap`, that later point is left out of that comparison, since it would pass for an added mark. A larger slip is compared as the boundary falls.
- The distance between two flags is the later one's start minus the earlier one's end, as a double. Joins chain, and run through boundaries.
