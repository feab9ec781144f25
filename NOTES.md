# Notes

## Open questions about the spec
- **Is a reading with the same time as the last one "older"?** It's treated so, and refused. No time
  has passed to take a rate over, and a message that's delivered twice would be counted twice.
- **What is a region?** Here it's all the conditions that are nearest to one grid point, so that a
  bad score names the point to retune. It could have meant a cell between points.
- **Does "changing gains" include moving across the grid?** It's taken to, so blended gains don't
  jolt the output either.

## Rules that must always hold
1. The output never leaves its limits.
2. Changing gains never makes the output jump by itself.
3. Leaving manual mode never makes the output jump.
4. Accumulated error stops growing while it pushes against an output limit.
5. Every accepted reading is counted in exactly one region.
6. A reading with an older time changes nothing, and nor does any other call that's refused.
7. Blending never gives a gain outside those that I supplied.

## Other rules
- The first reading has no derivative part, and accumulates no error.
- A reading's error counts for the whole time since the last one, however long. It adds at most the
  distance between the limits to the integral part.
- With no error the output starts at zero, or at the limit nearest to zero.
- A manual output outside the limits is refused. Manual mode clears the accumulated error.
- An offset that would by itself hold the output beyond a limit is cut back to that limit.
- A reading halfway between two points belongs to the higher one, and one beyond the grid to the edge.
- A reading in manual mode is counted in its region, but isn't scored.
- Scores weigh each reading equally, whatever the time between them. Retuning doesn't reset them.
