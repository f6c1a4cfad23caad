# Notes

## Open questions
- Should the combined curve keep the slow trends? It doesn't, since each instrument's own drift would leave a step wherever one starts or stops.
- When the recordings fall into groups that don't overlap, which is the shared timeline? The group with the most recordings is, and the rest are reported and left out.

## Rules that must always hold
1. A missing sample never counts as evidence, and never adds to the combined curve.
2. An overlap below the minimum never wins.
3. The final offsets add up to zero around every loop of recordings.
4. A recording with two nearly equal placements is reported as ambiguous, and left out of the combined curve.
5. A pairing that disagrees with the rest is rejected, and moves nothing.
6. A recording is put where it belongs or not at all, whatever its baseline, drift or gain.
