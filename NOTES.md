# Notes

## Open questions about the spec
None.

## Rules that must always hold
README.md explains the words that these use.

1. The output never leaves its limits. From one command to the next, in any mode, it never rises or
   falls by more than its speed allows, to within rounding.
2. A retune, a new table, a move across the grid or leaving manual mode never makes the aim jump by
   itself, either at once or when the reading steadies. After any number of them, and apart from
   accumulating error and any fade, the aim in automatic mode only moves:
   - in a direction that the change in the error or in the rate calls for, at the old gains or the new;
   - by no more than twice what those changes are worth, at the largest gains that have been in effect.

   A handover's own command is the exception, since it still heads for the manual output.
3. Accumulated error stops growing while it pushes against a speed or an output limit. With a longest
   step set, no reading accumulates more than that step's worth, whatever its time.
4. The reading's rate at a handover or a change of gains leaves no lasting offset, except as the first
   two rules under "Near a limit" allow.
5. With an offset fade, a steady reading and a ki of 0 throughout, the aim ends up where it would with
   no earlier gains or handover.
6. A speed only delays the output: it never leaves an offset behind in automatic mode. With a ki of 0
   and no manual mode, the demands are just what they'd be without speeds.
7. Blending never gives a gain outside those that the user supplied.
8. Every accepted reading is counted in exactly one region, whether or not it's scored.
9. A settling time changes no command. In automatic mode, a reading is scored just when any settling
   time has passed since settling last began. It begins afresh at the controller's first reading, at
   the first after leaving manual mode, and at one whose target differs from the last reading's.
   Nothing else begins it, and only time ends it.
10. A reading that's no newer than the last time, corrected or not, changes nothing, and nor does any
    other call that's refused. Correcting the time changes the last time and nothing else.

## Other rules
The owner has settled the first three of these, and the cases under README.md's "What to watch for".

**Near a limit**
- Raising kp stores no offset where a steady reading would have the aim at a limit, and stores it in
  full just inside one. That goes by the same error and the integral part as it stands, with no rate.
- An offset isn't cut back while the derivative part holds the aim off a limit.
- If kp is raised while only the derivative part holds the aim off a limit, a falling error doesn't
  take the aim further off until the gains in effect alone would. A new kd isn't in effect until the
  rate changes.
- After such a retune, the aim goes on following the rate as it did before. The passing offset goes
  once the rate changes with the aim back at that limit, or the derivative part stops pulling it away.
  While it gives way to accumulating error, so that the demand stands still, the reach still bounds how
  much accumulates, as a limit does.
- If kp is lowered while a steady reading would be beyond a limit, as much of kd is held back as it
  takes to keep the aim still. That eases in again, as after a handover.
- If the integral part and the offset would by themselves hold the demand beyond a limit, they're cut
  back to that limit once the aim is there, the integral part first. They keep whatever a steady
  reading would need.

**Changes of gains**
- As an error or a rate shrinks, what's held back of a gain that's easing in goes by the square of its
  proportion, or more slowly where rule 2 needs that.
- A retune or a new table leaves a lasting offset for no more than it changed kp at the last reading's
  conditions. The rest counts as a move across the grid, unless the new table has a different number
  of conditions.

**Commands**
- The first reading has no derivative part, and accumulates no error. With no error the output starts
  at zero, or at the limit nearest to zero.
- One reading adds at most the distance between the limits to the integral part. Its error may carry
  the demand back from beyond its reach, but never further out.
- An aim that's exactly at the edge of its reach counts as at full speed, and one that rounding leaves
  just short of the edge doesn't.
- A manual output outside the limits is refused.

**Scores**
- A reading halfway between two points belongs to the higher one's region, and one beyond the grid to
  the edge's.
- Scores weigh each reading equally, whatever the time between them. Retuning doesn't reset them.
- Leaving manual mode begins settling even if no reading was taken in it. A refused reading's target
  doesn't begin it, and nor does a change from 0 to -0.
- Correcting the time doesn't take back what a wrong one added to the time since settling began.
