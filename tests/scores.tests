// The regions' record, and their ranking.

import gainloop { Gains, GridPoint, Reading, Region, Schedule, Score }
import ./helpers { feed, heater, new_controller }

test "a reading is scored at the nearest point, and on a border at the higher one" {
  var controller = heater()
  _ = feed(edit controller, 0s, 21.0, 20.0, -50.0)
  _ = feed(edit controller, 1s, 13.0, 20.0, 4.9)
  _ = feed(edit controller, 2s, 30.0, 20.0, 5.0)

  regions = controller.regions()
  expect regions.map(region => region.readings) == [2, 1]
  expect regions[0].score == Score {
    readings: 2,
    rms_error: 5.0,
    mean_error: -3.0,
    peak_error: 7.0,
    readings_at_limit: 1,
    readings_at_full_speed: 0,
  }
}

test "a manual reading is counted, but not held against the gains" {
  var controller = heater()
  controller.set_manual(0.0)
  _ = feed(edit controller, 0s, 500.0, 20.0)
  expect controller.regions()[0].readings == 1 and controller.regions()[0].score is none
  expect controller.worst_regions(0).is_empty()
}

test "the worst region comes first, unless it has too few readings to judge" {
  var controller = heater()
  _ = feed(edit controller, 0s, 21.0, 20.0)
  _ = feed(edit controller, 1s, 21.0, 20.0)
  _ = feed(edit controller, 2s, 10.0, 20.0, 10.0)
  expect controller.worst_regions().map(region => region.point.conditions[0]) == [10.0, 0.0]
  expect controller.worst_regions(2).map(region => region.point.conditions[0]) == [0.0]
}

test "taking the record starts a new one, and leaves control alone" {
  var controller = heater()
  _ = feed(edit controller, 0s, 30.0, 20.0)
  var untouched = copy controller
  expect controller.take_regions() == untouched.regions()
  expect controller.regions().all(region => region.readings == 0 and region.score is none)
  expect feed(edit controller, 1s, 30.0, 21.0) == feed(edit untouched, 1s, 30.0, 21.0)
}

test "a new table hands back the old record with its scores, and starts an empty one" {
  points = [0.0, 10.0].map(load => GridPoint { conditions: [load], gains: Gains { kp: 2.0 } })
  var controller = new_controller(Schedule(points))
  for second, (measured, load) in [(147.0, 0.0), (154.0, 0.0), (149.0, 10.0)] {
    _ = feed(edit controller, second * 1s, 150.0, measured, load)
  }

  light = Score {
    readings: 2,
    rms_error: F64(12.5).sqrt(),
    mean_error: -0.5,
    peak_error: 4.0,
    readings_at_limit: 1,
    readings_at_full_speed: 0,
  }

  heavy = Score {
    readings: 1,
    rms_error: 1.0,
    mean_error: 1.0,
    peak_error: 1.0,
    readings_at_limit: 0,
    readings_at_full_speed: 0,
  }

  expect controller.replace_schedule(Schedule([points[0]])) == [
    Region { point: points[0], readings: 2, score: light },
    Region { point: points[1], readings: 1, score: heavy },
  ]

  expect controller.regions() == [Region { point: points[0], readings: 0, score: none }]
}

test "ties rank in the order of the grid, and a manual reading doesn't help a region to be ranked" {
  points = [20.0, 0.0, 10.0].map(load => GridPoint { conditions: [load], gains: Gains { kp: 2.0 } })
  var controller = new_controller(Schedule(points))
  for second, (measured, load) in [(147.0, 20.0), (153.0, 0.0), (145.0, 10.0)] {
    _ = feed(edit controller, second * 1s, 150.0, measured, load)
  }

  expect controller.worst_regions().map(region => region.point.conditions[0]) == [10.0, 0.0, 20.0]

  controller.set_manual(30.0)
  _ = feed(edit controller, 3s, 150.0, 100.0, 20.0)
  expect controller.regions().map(region => region.readings) == [1, 1, 2]
  expect controller.worst_regions(2).is_empty()
}

test "with two conditions, a reading blends four points' gains and is counted at just one" {
  corners = [(0.0, 0.0, 1.0), (0.0, 4.0, 2.0), (10.0, 0.0, 3.0), (10.0, 4.0, 8.0)]
  points = corners.map(((x, y, kp)) => GridPoint { conditions: [x, y], gains: Gains { kp } })
  var controller = new_controller(Schedule(points))
  command =
    controller.update(Reading { time: 0s, target: 150.0, measured: 140.0, conditions: [5.0, 1.0] })
  expect command.gains.kp == 2.75 and command.output == 27.5
  expect controller.regions().map(region => region.readings) == [0, 0, 1, 0]
  expect controller.regions()[2].point.conditions == [10.0, 0.0]
}
