import gainloop { Command, Controller, Gains, GridPoint, Options, Reading, Schedule }

// Gentle gains at a load of 0, and three times those at a load of 10.
pub fn two_loads() -> Schedule {
  Schedule([
    GridPoint { conditions: [0.0], gains: Gains { kp: 1.0, ki: 0.25, kd: 2.0 } },
    GridPoint { conditions: [10.0], gains: Gains { kp: 3.0, ki: 0.75, kd: 6.0 } },
  ])
}

pub fn heater(options: Options = Options {}) -> Controller {
  Controller(two_loads(), 0.0, 100.0, options)
}

pub fn feed(
  edit controller: Controller,
  time: Duration,
  target: F64,
  measured: F64,
  load: F64 = 0.0,
) -> Command {
  controller.update(Reading { time, target, measured, conditions: [load] })
}
