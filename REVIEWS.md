# Reviews

## 2027-01-08, at e62cf82

**No bug found.** The cases under "For the owner to decide" all follow the written rules, but could
hurt a user.

### What I tried
All of it was from a separate program that added the package.
- Both examples in README.md, which print what it says, and the demo.
- 20,000 generated sessions of 300 readings, with retunes, handovers, moves across the grid, every
  option and four pairs of limits. Each gave the same outputs as its twins: a cooler, a negated output,
  a scaled output, a shifted clock, no settling time, refused calls in between, and the same gains or
  table sent again before each reading. Counts, mean and RMS errors matched my own, and ranked in order.
- 5,000 runs of ramps and retunes, with readings far beyond the proofs' range of ±10,000. They matched
  the same runs in smaller units, where ending a ramp never moved the output by more than kd times the
  rate (to within 0.0002).
- Eight-hour runs of a noisy oven, wild readings, the extremes of times and numbers, zeros of either
  sign in a grid, and a new table with more conditions.
- A shuffled table of a million points, which takes 0.4 s to make, 1 µs to retune and update, and 0.2 s
  to rank with every score tied. Long after a reading has gone exactly still, an update with a filter
  and a fade takes 0.6 µs rather than 0.2.

### For the owner to decide
Worst first. The limits are 0 and 100, and there are no options unless a case gives them.

1. **After a handover far from the target, one wrong reading can leave a heater at full
   power.** With kp 4, kd 20 and a target of 150, set manual to 20 and hand back. Read 120, 120, 160,
   120, 120 and 120, a second apart. The outputs are 20, 20, 0, 100, 100 and 100, and without the 160
   they're all 20. A wrong reading of 135 leaves 60, and one of 124 leaves 20. A ki of 0.02 makes
   almost no difference. This is NOTES.md's rule that an offset is cut back at a limit. README.md said
   that a later blip leaves no lasting offset, but its generated tests move the target with the blip, so
   the error never changes. Should one reading be enough to cut an offset back for good?
2. **Noise near a limit leaves a steady error, even with a ki.** Take kp 4, ki 0.02 and kd 20, ten
   readings a second and even noise of ±0.25. The oven tends to 20 + 4 × the output, with a lag of
   300 s. After eight hours, it's still 7.0 too hot for a target of 40, and 7.0 too cold for 400. At 200
   it's within 0.02. The integral part is cut back to the limit, as NOTES.md says. A plain PID that only
   stops accumulating there is 0.24 too hot at 40. A `derivative_filter` of 2 s cures it. With no kd and
   noise of ±2, the error at 40 is 0.4. README.md only warns of a steady error from noise where the
   speeds are unequal.
3. **A wrong reading at a handover, or just before a retune, is stored.** With kp 4, ki 0.02 and a
   target of 150, set manual to 40, hand back, and read 180, 150, 150 and 150. The outputs are 40, 100,
   100 and 100, with no error. The ticket about blips chose to let the proportional part last, but its
   blips were of half a degree.
4. **With a ki of 0, a move across the grid may never bring in the new kp, even with `offset_fade`.**
   Give kp 1 at load 0 and kp 8 at load 10, a fade of 10 s, and that oven with no noise and a target of
   200. Settle at load 0, and move to load 10. The error is still 36 after 10,000 s, and is scored against
   load 10, whose own gains give 5.5.
5. **Moving into a region with a ki of 0 keeps the integral part for good.** Give kp 2 at both loads,
   ki 0.02 at load 0 only, and a fade of 10 s. Settle that oven at 350 at load 0, and then ask for 100 at
   load 10. It stays at 128. The owner has settled this for a retune, but a move can do it every day.
6. **One wild reading can decide the ranking.** A region with 990 scored readings, all perfect but for
   one that's out by 700, has an RMS error of 22. It ranks worse than one that hunts by 18, with 12.7.

These act as README.md or NOTES.md warns, and the owner has already chosen them:
- Raising kp from 1 to 4 at an output of 99.9 turns a heater off while it's still 60 below its target.
  At 100, it doesn't.
- With no `longest_step`, a gap of 60 s lets a valve with a rise of 2 be sent from 0 to 100. With a fade
  of 10 s, that gap turns a retune from kp 1 to 8 into a jump from 10 to 70. A stamp that's a year ahead
  leaves full power and ends settling, even once it's corrected.
- Unequal speeds leave a steady error of 1.2 in noise, and a ramp is never scored.

### What's called proved
I made four slips in a scratch copy, and all 225 claims were still proved. README.md now calls these
only tested:
- That the rate at a retune leaves no lasting offset. `Step.depends_on_rate` has no claim, and the
  claims share it with the code, so its 1e-12 can be 1e12.
- That a new record has no scores. `take_regions` can start one with scored readings in it.
- That the old record is handed back whole. `replace_schedule` can drop a score from it.
- That a table with a different number of conditions puts its kp into effect in full.
  `Controller.kp_in_place` can return 0 there.
