# Notes

## Open questions
- **What is a station?** SPEC.md has the caller pass only surveys, so a station is any distance that either survey measured. The change in curvature is a straight line between such stations, so no peak and no gap can hide between two of them.
- **How far apart is too far?** SPEC.md gives no number, so the caller passes one, beside the limit.
- **Should the pipe beside a gap, or at a survey's end, be unknown too?** It is. A spline is straight at its last point whatever the pipe does, so calling that acceptable would be a guess.

## Rules that must always hold
1. A pipe that only shifts or tilts shows no new bending beyond rounding.
2. A stretch whose survey points are too far apart is reported as unknown, and never as acceptable.
3. Flagged stretches are in order and separate, and cover every station above the limit.
4. Each curve is the weighted smoothing spline of its survey, at the smoothness that best predicts omitted points.
5. Bad input is refused with a reason, and leaves the caller's arrays as they were.
