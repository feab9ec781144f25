// What the tests share: tables, controllers, and the ways to drive one.

import gainloop { Command, Controller, Gains, GridPoint, Options, Reading, Schedule }

pub const rounding = 1e-9

pub const oven_gains = Gains { kp: 4.0, kd: 20.0 }

pub type Small = Int where -10 <= it <= 10

// One point, at a load of 0, so the gains are the same at every load.
pub fn fixed(gains: Gains) -> Schedule { Schedule([GridPoint { conditions: [0.0], gains }]) }

// These gains at loads of 0 and 10.
pub fn by_load(light: Gains, heavy: Gains) -> Schedule {
  Schedule([
    GridPoint { conditions: [0.0], gains: light },
    GridPoint { conditions: [10.0], gains: heavy },
  ])
}

// Gentle gains at a load of 0, and three times those at a load of 10.
pub fn two_loads() -> Schedule {
  by_load(Gains { kp: 1.0, ki: 0.25, kd: 2.0 }, Gains { kp: 3.0, ki: 0.75, kd: 6.0 })
}

pub fn kp_1_and_8() -> Schedule { by_load(Gains { kp: 1.0 }, Gains { kp: 8.0 }) }

// A controller whose limits are 0 and 100.
pub fn new_controller(take schedule: Schedule, options: Options = Options {}) -> Controller {
  Controller(schedule, 0.0, 100.0, options)
}

pub fn heater(options: Options = Options {}) -> Controller { new_controller(two_loads(), options) }

// Makes the next reading a handover at this output.
pub fn hand_over(edit controller: Controller, output: F64) {
  controller.set_manual(output)
  controller.set_automatic()
}

pub fn feed(
  edit controller: Controller,
  time: Duration,
  target: F64,
  measured: F64,
  load: F64 = 0.0,
) -> Command {
  controller.update(Reading { time, target, measured, conditions: [load] })
}

// Feeds in a reading that follows the last one, or is at 0s if it's the first.
pub fn feed_next(
  edit controller: Controller,
  target: F64,
  measured: F64,
  load: F64 = 0.0,
  apart: Duration = 1s,
) -> Command {
  feed(edit controller, (controller.last_time() else -apart) + apart, target, measured, load)
}

// Feeds in each measurement in turn, with a target of 150, and returns the outputs.
pub fn outputs_for(
  edit controller: Controller,
  readings: [F64],
  apart: Duration = 1s,
) -> List<F64> {
  readings.map(measured => feed_next(edit controller, 150.0, measured, apart: apart).output)
}

// An oven that was held at 40% by hand, and has just been handed back.
pub fn handed_back(
  gains: Gains,
  measured: F64 = 150.0,
  options: Options = Options {},
) -> Controller {
  var oven = new_controller(fixed(gains), options)
  oven.set_manual(40.0)
  _ = outputs_for(edit oven, [measured])
  oven.set_automatic()
  oven
}

pub fn is_from(output: F64, low: F64, high: F64) -> Bool {
  low - rounding <= output <= high + rounding
}
