# Notes

## Open questions about the spec
- **Is a reading with the same time as the last one "older"?** It's treated so, and refused. No time
  has passed to take a rate over, and a message that's delivered twice would be counted twice.
- **What is a region?** Here it's all the conditions that are nearest to one grid point, so that a
  bad score names the point to retune. It could have meant a cell between points.
- **Does "changing gains" include moving across the grid?** It's taken to, so blended gains don't
  jolt the output either.

## Rules that must always hold
1. The output never leaves its limits.
2. Changing gains never makes the output jump by itself.
3. Leaving manual mode never makes the output jump.
4. Accumulated error stops growing while it pushes against an output limit.
5. Every accepted reading is counted in exactly one region.
6. A reading with an older time changes nothing, and nor does any other call that's refused.
7. Blending never gives a gain outside those that I supplied.
