// What an offset fade works off, in a controller with no ki.

import gainloop { Controller, Gains, GridPoint, Options, Schedule }
import ./helpers { feed }

const fade = Options { offset_fade: 10s }

fn by_load(light: Gains, heavy: Gains) -> Schedule {
  Schedule([
    GridPoint { conditions: [0.0], gains: light },
    GridPoint { conditions: [10.0], gains: heavy },
  ])
}

fn new_oven(options: Options = fade) -> Controller {
  Controller(by_load(Gains { kp: 1.0 }, Gains { kp: 8.0 }), 0.0, 100.0, options)
}

test "the fade brings in the new kp after a move, just as after a retune" {
  (from, to, outputs) =
    each((0.0, 10.0, [10.0, 45.0, 62.5, 71.25]), (10.0, 0.0, [80.0, 45.0, 27.5, 18.75]))
  (apart, options) = each((10s, fade), (1h, Options { ..fade, longest_step: 10s }))
  var moved = new_oven(options), retuned = new_oven(options)
  for at, output in outputs {
    if at == 1 { retuned.retune([from], retuned.schedule.gains_at([to])) }
    expect feed(edit retuned, at * apart, 150.0, 140.0, from).output == output
    expect feed(edit moved, at * apart, 150.0, 140.0, if at == 0 { from } else { to }).output
      == output
  }
}

test "an oven that's moved to another load ends as near to its target as that load's gains get it" {
  var oven = new_oven(), temperature = 20.0
  for second in 0..20_000 {
    command =
      feed(edit oven, second * 1s, 200.0, temperature, if second < 10_000 { 0.0 } else { 10.0 })
    temperature += (20.0 + 4.0 * command.output - temperature) / 300.0
  }

  expect (200.0 - temperature).is_near(5.5, 0.05)
}

test "the fade leaves alone what a move holds back of the derivative part" {
  schedule = by_load(Gains { kp: 1.0, kd: 2.0 }, Gains { kp: 1.0, kd: 20.0 })
  var oven = Controller(schedule, 0.0, 100.0, fade)
  _ = feed(edit oven, 0s, 50.0, 0.0)
  for second in 1..100 {
    (measured, load) = (F64(second), if second == 1 { 0.0 } else { 10.0 })
    expect feed(edit oven, second * 1s, measured + 50.0, measured, load).output == 48.0
  }
}
