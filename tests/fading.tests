// What an offset fade works off, in a controller with no ki.

import gainloop { Controller, Gains, Options }
import random
import ./helpers { by_load, feed, hand_over, kp_1_and_8, new_controller }

const fade = Options { offset_fade: 10s }

test "the fade brings in the new kp after a move, just as after a retune" {
  (from, to, outputs) =
    each((0.0, 10.0, [10.0, 45.0, 62.5, 71.25]), (10.0, 0.0, [80.0, 45.0, 27.5, 18.75]))
  (apart, options) = each((10s, fade), (1h, Options { ..fade, longest_step: 10s }))
  var moved = new_controller(kp_1_and_8(), options), retuned = new_controller(kp_1_and_8(), options)
  for at, output in outputs {
    if at == 1 { retuned.retune([from], retuned.schedule.gains_at([to])) }
    expect feed(edit retuned, at * apart, 150.0, 140.0, from).output == output
    expect feed(edit moved, at * apart, 150.0, 140.0, if at == 0 { from } else { to }).output
      == output
  }
}

test "an oven that's moved to another load ends as near to its target as that load's gains get it" {
  var oven = new_controller(kp_1_and_8(), fade), temperature = 20.0
  for second in 0..20_000 {
    command =
      feed(edit oven, second * 1s, 200.0, temperature, if second < 10_000 { 0.0 } else { 10.0 })
    temperature += (20.0 + 4.0 * command.output - temperature) / 300.0
  }

  expect (200.0 - temperature).is_near(5.5, 0.05)
}

test "the fade leaves alone what a move holds back of the derivative part" {
  schedule = by_load(Gains { kp: 1.0, kd: 2.0 }, Gains { kp: 1.0, kd: 20.0 })
  var oven = new_controller(schedule, fade)
  _ = feed(edit oven, 0s, 50.0, 0.0)
  for second in 1..100 {
    (measured, load) = (F64(second), if second == 1 { 0.0 } else { 10.0 })
    expect feed(edit oven, second * 1s, measured + 50.0, measured, load).output == 48.0
  }
}

fn draw_gains(edit rng: random.Rng) -> Gains {
  Gains { kp: rng.float() * 10.0 - 2.0, kd: rng.float() * 50.0 - 10.0 }
}

test "on a steady reading, the aim ends where it would with no earlier gains or handover" (
  seed: u64,
) {
  (low, high) = each((0.0, 100.0), (-100.0, 100.0), (4.0, 20.0))
  options = Options {
    offset_fade: 3s,
    derivative_filter: each(0s, 2s),
    fastest_rise: each(none, 5.0),
  }

  var rng = random.new(seed), target = 0.0, measured = 0.0, load = 0.0
  var oven = Controller(by_load(draw_gains(edit rng), draw_gains(edit rng)), low, high, options)
  changes = rng.below(40)
  for second in 0..changes + 150 {
    if second < changes {
      match rng.below(8) {
        0 => { hand_over(edit oven, low + rng.float() * (high - low)) }
        1 => oven.retune([F64(rng.below(2)) * 10.0], draw_gains(edit rng))
        2 => _ = oven.replace_schedule(by_load(draw_gains(edit rng), draw_gains(edit rng)))
        3..=4 => load = rng.float() * 10.0
        5 => target = measured + rng.float() * 60.0 - 20.0
        else => {}
      }

      measured += rng.float() * 2.0 - 0.5
    }

    _ = feed(edit oven, second * 1s, target, measured, load)
  }

  var fresh = Controller(oven.schedule, low, high)
  expected = feed(edit fresh, 0s, target, measured, load).aim
  expect feed(edit oven, (changes + 150) * 1s, target, measured, load).aim.is_near(expected, 1e-9)
}
