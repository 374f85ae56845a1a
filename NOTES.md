# Notes

## Open questions
- **Should the smoothness vary along the line?** SPEC.md has cross-validation choose it, so each survey gets one. But then a long quiet line outvotes a short sag, which is smoothed away and **can be reported as acceptable**. These are the shares of a lone sag's true curvature that were found, in single trials on a level line, with a point each meter and errors of 1 to 3 mm:

  | Sag | 300 points | 3,000 | 30,000 | 300,000 |
  |-|-|-|-|-|
  | 300 mm deep and about 40 m long | 97% | 100% | 89% | 70% |
  | 27 mm deep and about 12 m long | 89% | 37% | 0% | 0% |

  For now, README.md tells callers to pass shorter lengths if such sags matter.
- **Should the limit allow for noise?** It's compared with the best estimate, with no margin. Noise moves that estimate. So does an old sharp bend, if the two years measure it at different points or smooth it differently.
- **What is a station?** SPEC.md has the caller pass only surveys, so a station is any distance that either survey measured. The change in curvature is a straight line between such stations, so no peak and no gap can hide between two of them.
- **How far apart is too far?** SPEC.md gives no number, so the caller passes one, beside the limit.
- **Should the pipe beside a gap, or at a survey's end, be unknown too?** The nearest span is. A spline is straight at its last point whatever the pipe does, so calling that acceptable would be a guess. Curvature is still understated for a few points beyond it.

## Rules that must always hold
1. A pipe that only shifts or tilts shows no new bending beyond rounding.
2. A stretch whose survey points are too far apart is reported as unknown, and never as acceptable.
3. Flagged stretches are in order and separate, and cover every station above the limit.
4. Each curve is the weighted smoothing spline of its survey, at the smoothness that best predicts omitted points.
5. Bad input is refused with a reason, and leaves the caller's arrays as they were.

## Other rules
- Curvature is the second derivative of height, which no tilt changes. On a slope of 10%, that's 1.5% more than the pipe's true curvature.
- A change that equals the limit is acceptable, and a spacing that equals `max_gap` isn't a gap. Both are compared as doubles, so leave `max_gap` a little above a regular spacing.
- A flagged stretch runs out to the next station on each side, to cover where the change crosses the limit. That may take in part of the span next to a gap, but never the gap.
- Each section between gaps is fitted by itself. One of fewer than four points is unknown.
- The smoothnesses that are tried are 9% apart. If one year's best is as good for the other, to a part in a million, both use it.
- A distance that's listed twice is refused, since its copy would predict it. Average such points first.
- Distances and heights have to be within ±1e20, errors from 1e-20 to 1e20, and points at least 1e-20 apart, so that nothing overflows.
