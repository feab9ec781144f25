// Runs a simulated oven through a day's baking, finds the region that controls worst, retunes it
// while the oven is running, and bakes the same day again.

import gainloop { Command, Controller, Gains, GridPoint, Options, Reading, Schedule }

// The element's heat arrives with a lag. An empty oven responds fastest, and a hot one loses most.
type Oven { time: Duration = 0s, element: F64 = 0.0, air: F64 = 20.0, sensor: F64 = 20.0 }

fn Oven.run_one_second(edit self, power_percent: F64, load_kg: F64) {
  @time += 1s
  @element += (power_percent - @element) / 30.0
  @air += (@element - (@air - 20.0) * (0.1 + @air / 2000.0)) / (20.0 + 8.0 * load_kg)
  @sensor += (@air - @sensor) / 10.0
}

// The conditions are the target in °C and the load in kg.
fn first_guess() -> Schedule {
  Schedule([
    GridPoint { conditions: [150.0, 0.0], gains: Gains { kp: 3.0, ki: 0.25, kd: 2.0 } },
    GridPoint { conditions: [150.0, 5.0], gains: Gains { kp: 2.0, ki: 0.012, kd: 40.0 } },
    GridPoint { conditions: [200.0, 0.0], gains: Gains { kp: 0.8, ki: 0.009, kd: 15.0 } },
    GridPoint { conditions: [200.0, 5.0], gains: Gains { kp: 2.2, ki: 0.014, kd: 40.0 } },
  ])
}

// A well-tuned bake is at its target in ten minutes, even from cold, so scoring starts then.
const options = Options { derivative_filter: 2s, settling_time: 10m }

// Each bake's target and load.
const bakes = [(200.0, 4.5), (195.0, 0.5), (160.0, 5.0), (150.0, 0.0)]

// This is the control loop: read the sensor, update the controller, and apply its output.
fn tick(edit controller: Controller, edit oven: Oven, target: F64, load_kg: F64) -> Command {
  reading = Reading {
    time: oven.time,
    target,
    measured: oven.sensor,
    conditions: [target, load_kg],
  }

  command = controller.update(reading)
  oven.run_one_second(command.output, load_kg)
  command
}

fn bake_all_day(edit controller: Controller, edit oven: Oven) {
  for (target, load_kg) in bakes {
    for _ in 0..2 * 3600 { _ = tick(edit controller, edit oven, target, load_kg) }
  }
}

fn print_scores(title: Str, controller: Controller) {
  Console.print(title)
  for region in controller.worst_regions() {
    score = region.score else continue
    Console.print("  {region.point.conditions}: RMS error {score.rms_error.to_fixed(1)} °C")
  }
}

fn main() {
  var controller = Controller(first_guess(), 0.0, 100.0, options)
  var oven = Oven {}

  controller.set_manual(35.0)
  for _ in 0..1800 { _ = tick(edit controller, edit oven, 200.0, 4.5) }
  controller.set_automatic()
  Console.print("Preheated by hand at 35%. The controller carries on from there:")
  for _ in 0..3 {
    Console.print("  {tick(edit controller, edit oven, 200.0, 4.5).output.to_fixed(2)}%")
  }

  bake_all_day(edit controller, edit oven)
  print_scores("First day, by [°C, kg]:", controller)

  worst = controller.worst_regions()[0].point
  controller.retune(worst.conditions, Gains { kp: 0.7, ki: 0.007, kd: 15.0 })
  _ = controller.take_regions()
  bake_all_day(edit controller, edit oven)
  print_scores("Second day, with gentler gains at {worst.conditions}:", controller)
}
