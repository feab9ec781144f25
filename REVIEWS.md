# Reviews

Each review describes the code at the commit that it names. The second one's bug has since been fixed,
as have its cases 1 and 3 and the first one's case 4. NOTES.md lists the other cases as settled.

## 2027-01-08, at e62cf82

**No bug found.** The cases under "For the owner to decide" all follow the written rules, but could
hurt a user.

### What I tried
All of it was from a separate program that added the package.
- Both examples in README.md, which print what it says, and the demo.
- 20,000 generated sessions of 300 readings, with retunes, handovers, moves across the grid, every
  option and four pairs of limits. Each gave the same outputs as its twins: a cooler, a negated output,
  a scaled output, a shifted clock, no settling time, refused calls in between, and the same gains or
  table sent again before each reading. Counts, mean and RMS errors matched my own, and ranked in order.
- 5,000 runs of ramps and retunes, with readings far beyond the proofs' range of ±10,000. They matched
  the same runs in smaller units, where ending a ramp never moved the output by more than kd times the
  rate (to within 0.0002).
- Eight-hour runs of a noisy oven, wild readings, the extremes of times and numbers, zeros of either
  sign in a grid, and a new table with more conditions.
- A shuffled table of a million points, which takes 0.4 s to make, 1 µs to retune and update, and 0.2 s
  to rank with every score tied. Long after a reading has gone exactly still, an update with a filter
  and a fade takes 0.6 µs rather than 0.2.

### For the owner to decide
Worst first. The limits are 0 and 100, and there are no options unless a case gives them.

1. **After a handover far from the target, one wrong reading can leave a heater at full
   power.** With kp 4, kd 20 and a target of 150, set manual to 20 and hand back. Read 120, 120, 160,
   120, 120 and 120, a second apart. The outputs are 20, 20, 0, 100, 100 and 100, and without the 160
   they're all 20. A wrong reading of 135 leaves 60, and one of 124 leaves 20. A ki of 0.02 makes
   almost no difference. This is NOTES.md's rule that an offset is cut back at a limit. README.md said
   that a later blip leaves no lasting offset, but its generated tests move the target with the blip, so
   the error never changes. Should one reading be enough to cut an offset back for good?
2. **Noise near a limit leaves a steady error, even with a ki.** Take kp 4, ki 0.02 and kd 20, ten
   readings a second and even noise of ±0.25. The oven tends to 20 + 4 × the output, with a lag of
   300 s. After eight hours, it's still 7.0 too hot for a target of 40, and 7.0 too cold for 400. At 200
   it's within 0.02. The integral part is cut back to the limit, as NOTES.md says. A plain PID that only
   stops accumulating there is 0.24 too hot at 40. A `derivative_filter` of 2 s cures it. With no kd and
   noise of ±2, the error at 40 is 0.4. README.md only warns of a steady error from noise where the
   speeds are unequal.
3. **A wrong reading at a handover, or just before a retune, is stored.** With kp 4, ki 0.02 and a
   target of 150, set manual to 40, hand back, and read 180, 150, 150 and 150. The outputs are 40, 100,
   100 and 100, with no error. The ticket about blips chose to let the proportional part last, but its
   blips were of half a degree.
4. **With a ki of 0, a move across the grid may never bring in the new kp, even with `offset_fade`.**
   Give kp 1 at load 0 and kp 8 at load 10, a fade of 10 s, and that oven with no noise and a target of
   200. Settle at load 0, and move to load 10. The error is still 36 after 10,000 s, and is scored against
   load 10, whose own gains give 5.5.
5. **Moving into a region with a ki of 0 keeps the integral part for good.** Give kp 2 at both loads,
   ki 0.02 at load 0 only, and a fade of 10 s. Settle that oven at 350 at load 0, and then ask for 100 at
   load 10. It stays at 128. The owner has settled this for a retune, but a move can do it every day.
6. **One wild reading can decide the ranking.** A region with 990 scored readings, all perfect but for
   one that's out by 700, has an RMS error of 22. It ranks worse than one that hunts by 18, with 12.7.

These act as README.md or NOTES.md warns, and the owner has already chosen them:
- Raising kp from 1 to 4 at an output of 99.9 turns a heater off while it's still 60 below its target.
  At 100, it doesn't.
- With no `longest_step`, a gap of 60 s lets a valve with a rise of 2 be sent from 0 to 100. With a fade
  of 10 s, that gap turns a retune from kp 1 to 8 into a jump from 10 to 70. A stamp that's a year ahead
  leaves full power and ends settling, even once it's corrected.
- Unequal speeds leave a steady error of 1.2 in noise, and a ramp is never scored.

### What's called proved
I made four slips in a scratch copy, and all 225 claims were still proved. README.md now calls these
only tested:
- That the rate at a retune leaves no lasting offset. `Step.depends_on_rate` has no claim, and the
  claims share it with the code, so its 1e-12 can be 1e12.
- That a new record has no scores. `take_regions` can start one with scored readings in it.
- That the old record is handed back whole. `replace_schedule` can drop a score from it.
- That a table with a different number of conditions puts its kp into effect in full.
  `Controller.kp_in_place` can return 0 there.

## 2027-01-08, a second review, at 02bce08

**One bug found.** The limits are 0 and 100, readings are a second apart, and there are no options
unless a case gives them.

### The bug: raising kp during a warm-up can throw the output to full power
- **Input.** One grid point, with kp 2, ki 0 and kd 40, and a target of 200. Read 148 and 149, which
  give 100 and 62. Retune kp to 8, with the same kd. Read 149.9.
- **The right answer** is near 62, and no more than 66. SPEC.md and NOTES.md's rule 2 say that changing
  gains never makes the output jump by itself. The error has fallen, which can only lower the output,
  and the slower rate is worth 4. With no retune, it's 64.2. With the retune and a high limit of 1,000,
  it's 58.8.
- **The program gives 100.** A retune to kp 4 gives 81.8, and `replace_schedule` acts as `retune` does.
  The jump can also come later: reading 150, 151 and 151.9 after the retune gives 62, 62 and 100.

A little noise is enough. I warmed the demo's oven from cold to 200 with a load of 5, its gains for
that point, its filter of 2 s and even noise of ±0.1. Raising kp from 2.2 to 8.8 after the reading at
126 s takes the output from 70.8 to 100, and raising it to 4.4 gives 84.5. With no retune it's 72.6, and
no step in that whole run is over 4.5.

README.md's tested bound for the end of a ramp, kd times the rate, does hold here, and it says that the
passing offset goes as the rate shrinks. But this ramp hasn't ended: it slowed by a tenth, and the output
moved by over nine times what that's worth. The settled rules say that such a retune stores no lasting
offset, and that the aim goes no further off the limit. Neither lets it leap back.

### What I tried
All of it was from a separate program that added the package.
- 2.9 million states from generated sessions of ramps, retunes, handovers and moves, each copied and
  asked several questions. A retune that's undone, or is of a far point, changed nothing. A higher target
  only lowered the aim in sessions with moves (case 1 below). With a fade and no ki, every history ended
  at kp times the error.
- Whether the aim leaves a limit when the error turns. With a ki, no fade and no moves, it always did
  within three readings.
- A retune at each second of the demo oven's warm-up, with clean, noisy and stepped readings.
- 300 flights of a drone, with uneven times, changing payloads, retunes and takeovers. All ended within
  4 mm of their targets.
- A year of ten readings a second, stamped from 1970. It stayed on target, and the offset stayed under
  1e-10.
- `stet release` of a copy, which passes.

### For the owner to decide
These follow the written rules. Worst first.

1. **After a move to a higher kp, the output can go the wrong way.** Give kp 1 at load 0 and kp 8 at
   load 10. With a target of 150, read 120 at load 0 and then at load 10, which both give 30. Lower the
   target to 140, and the heater goes *up* to 66.7. Or leave the target, and read 123 and 126, which give
   45.9 and 57.6. README.md bounds the size of such a move, but doesn't warn of its direction.
2. **A well-tuned region can take the blame for its neighbor's gains.** Give kp 0.7, ki 0.007 and kd 15 at
   load 0, and kp 8, ki 0.6 and kd 15 at load 10. Run the demo's empty oven at 150 for two hours, with a
   condition of 4 and a settling time of 20 minutes. Load 0 has an RMS error of 12.2, and load 10 isn't
   ranked. With load 0's gains at both, the error is 0. Retuning the worst point, as the demo does, would
   change the good gains.
3. **With a filter, the output dips when a ramp ends after a handover.** With kp 4 and kd 100, keep the
   target equal to a reading that rises by 1 a second. Hand back at 40 after 99 s, and stop the ramp two
   readings later. With no filter, the output stays at 40. With one of 1 s, it goes to 15, 21.3 and 29.1,
   and so back to 40. That's within README.md's bound, but NOTES.md's rule 3 could be read to forbid it.
4. **Noise slows a loop that has speeds, even equal ones.** Take kp 1, ki 0.2, both speeds 2, a hundred
   readings a second and a flow that follows the valve with a lag of 2 s. Step the target from 20 to 70.
   With even noise of ±2, the flow is still 4.5 short after a minute, and 1.2 after two. With no noise or
   no speeds, it's within 0.2 after one. README.md only warns of noise with unequal speeds.
