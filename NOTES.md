# Notes

## Open questions about the spec
None.

## Rules that must always hold
The *aim* is the demand held within the limits. The output is the point nearest to it that the speeds
let it reach, so with no speeds they're the same.

1. The output never leaves its limits. From one command to the next, in any mode, it never rises or
   falls by more than its speed allows, to within rounding.
2. Changing gains never makes the aim jump by itself, either at once or when the reading steadies.
   Moving across the grid counts as changing gains.
3. Leaving manual mode never makes the aim jump by itself, either at once or when the reading
   steadies.
4. Accumulated error stops growing while it pushes against a speed or an output limit.
5. Every accepted reading is counted in exactly one region, whether or not it's scored.
6. A reading that's no newer than the last time, corrected or not, changes nothing, and nor does any
   other call that's refused.
7. Blending never gives a gain outside those that I supplied.
8. The reading's rate at a handover or a change of gains leaves no lasting offset, except as the first
   two settled rules below allow.
9. With a longest step set, no reading accumulates more error than that step's worth, whatever its
   time.
10. Correcting the time changes the last time and nothing else.
11. A speed only delays the output: it never leaves an offset behind in automatic mode. With a ki of 0
    and no manual mode, the demands are just what they'd be without speeds.
12. A settling time changes no command.
13. In automatic mode, a reading is scored just when any settling time has passed since settling last
    began. It begins afresh at the controller's first reading, at the first after leaving manual mode,
    and at one whose target differs from the last reading's. Nothing else begins it, and only time
    ends it.
14. In automatic mode, apart from accumulating error and any fade, the aim only moves in a direction
    that the change in the error or the change in the rate calls for, at the old gains or the new.
    That's so after any retunes, new tables, moves and handovers, but not of a handover's own command.
15. Nor does it move by more than twice what those changes are worth, at the largest gains that have
    been in effect.
16. With an offset fade, a steady reading and a ki of 0 throughout, the aim ends up where it would with
    no earlier gains or handover.

## Other rules
The owner has settled these:
- Raising kp stores no offset where a steady reading would have the aim at a limit, and stores it
  in full just inside one. "A steady reading" means the same error and the integral as it stands,
  with no rate.
- An offset isn't cut back while the derivative part holds the aim off a limit.
- After a retune or a move to a ki of 0, the integral part stays.
- If kp is raised while only the derivative part holds the aim off a limit, a falling error doesn't
  take the aim further off until the new gains alone would. "The new gains" are those in effect, so a
  new kd doesn't count until the rate changes.
- One wrong reading can be stored in an offset, or get one cut back.
- Noise can leave a steady error near a limit, and slows a loop that has speeds, even equal ones.
- One wild reading can decide the ranking.
- A region's score also depends on the neighbors' gains that are blended into it.

The rest:
- The first reading has no derivative part, and accumulates no error.
- A reading's error counts for the whole time since the last one, up to any longest step. It adds at
  most the distance between the limits to the integral part.
- A reading's error may carry the demand up to the edge of its reach, or back from beyond it, but
  never further out. Nothing that's already stored is cut back because of a speed.
- Each manual command, and the first one after manual mode, is the point within reach that's nearest
  to the manual output. That's also its demand, and control carries on from it.
- A command is at full speed if it rose or fell by all that its speed allowed, ties included. The
  comparison is exact, so an aim that rounding leaves just short of the edge doesn't count.
- While a passing offset gives way to accumulating error, so that the demand stands still, the reach
  still bounds how much accumulates, as a limit does.
- With no error the output starts at zero, or at the limit nearest to zero.
- A manual output outside the limits is refused. Manual mode clears the accumulated error.
- If the integral part and the offset would by themselves hold the demand beyond a limit, they're
  cut back to that limit once the aim is there, the integral part first. They keep whatever a
  steady reading would need.
- A gain that's easing in acts in full on a growing error or rate, and is all in once that has reached
  zero or changed sign. As it shrinks, what's held back goes by the square of its proportion, or more
  slowly where rules 14 and 15 need that. So after a move to a much higher kp, a falling error leaves
  the aim where it is for a while.
- If kp is raised while only the derivative part holds the aim off a limit, the aim goes on following
  the rate as it did before. What hides the new kp goes once the rate changes with the aim back at that
  limit, or the derivative part stops pulling it away.
- If kp is lowered while a steady reading would be beyond a limit, as much of kd is held back as it
  takes to keep the aim still. That eases in again, as after a handover.
- A retune or a new table leaves a lasting offset for no more than it changed kp at the last
  reading's conditions. The rest counts as a move across the grid, unless the new table has a
  different number of conditions.
- `offset_fade` acts alike on the lasting offset and on what a move holds back of the proportional
  part. It leaves alone the integral part, and what makes up for the derivative part.
- A region is all the conditions that are nearest to one grid point. A reading halfway between two
  points belongs to the higher one, and one beyond the grid to the edge.
- A reading that's in manual mode or settling is counted in its region, but isn't scored.
- Leaving manual mode begins settling even if no reading was taken in it.
- A refused reading's target doesn't begin settling, and nor does a change from 0 to -0.
- The time since settling began is the sum of the readings' steps, each up to any longest step.
  Correcting the time doesn't take back what a wrong one added to it.
- Scores weigh each reading equally, whatever the time between them. Retuning doesn't reset them.
