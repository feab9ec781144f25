# Notes

## Open questions about the spec
- **Does "until the new gains alone would" count a new kd in full?** It's taken to mean the gains in
  effect, and a new kd doesn't act until the rate changes. Say that a rise of 2 a second holds the
  output at 80%, with kp 1 and kd 10. After a retune to kp 8 and kd 0, an error of 11 at that rate
  gives 68%. Counting the new kd in full would hold 80%, but would change today's answers.

## Rules that must always hold
1. The output never leaves its limits.
2. Changing gains never makes the output jump by itself, either at once or when the reading steadies.
   Moving across the grid counts as changing gains.
3. Leaving manual mode never makes the output jump by itself, either at once or when the reading
   steadies.
4. Accumulated error stops growing while it pushes against an output limit.
5. Every accepted reading is counted in exactly one region.
6. A reading that's no newer than the last time, corrected or not, changes nothing, and nor does any
   other call that's refused.
7. Blending never gives a gain outside those that I supplied.
8. The reading's rate at a handover or a change of gains leaves no lasting offset, except as the first
   two settled rules below allow.
9. With a longest step set, no reading accumulates more error than that step's worth, whatever its
   time.
10. Correcting the time changes the last time and nothing else.

## Other rules
The owner has settled these three:
- Raising kp stores no offset where a steady reading would have the output at a limit, and stores it
  in full just inside one. "A steady reading" means the same error and the integral as it stands,
  with no rate.
- An offset isn't cut back while the derivative part holds the output off a limit.
- After a retune to a ki of 0, the integral part stays.

The rest:
- The first reading has no derivative part, and accumulates no error.
- A reading's error counts for the whole time since the last one, up to any longest step. It adds at
  most the distance between the limits to the integral part.
- With no error the output starts at zero, or at the limit nearest to zero.
- A manual output outside the limits is refused. Manual mode clears the accumulated error.
- If the integral part and the offset would by themselves hold the output beyond a limit, they're
  cut back to that limit once the output is there, the integral part first. They keep whatever a
  steady reading would need.
- A retune or a new table leaves a lasting offset for no more than it changed kp at the last
  reading's conditions. The rest counts as a move across the grid, unless the new table has a
  different number of conditions.
- If kp is raised while only the derivative part holds the output off a limit, a falling error
  doesn't take the output further off until the new gains alone would.
- `offset_fade` only acts on the lasting offset, and not on what goes as the error or the rate shrinks.
  Nor does it act on the integral part.
- A region is all the conditions that are nearest to one grid point. A reading halfway between two
  points belongs to the higher one, and one beyond the grid to the edge.
- A reading in manual mode is counted in its region, but isn't scored.
- Scores weigh each reading equally, whatever the time between them. Retuning doesn't reset them.
