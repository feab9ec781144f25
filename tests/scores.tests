import gainloop { Score }
import ./helpers { feed, heater }

test "a reading is scored at the nearest point, and on a border at the higher one" {
  var controller = heater()
  _ = feed(edit controller, 0s, 21.0, 20.0, -50.0)
  _ = feed(edit controller, 1s, 13.0, 20.0, 4.9)
  _ = feed(edit controller, 2s, 30.0, 20.0, 5.0)

  regions = controller.regions()
  expect regions.map(region => region.readings) == [2, 1]
  expect regions[0].score == Score {
    readings: 2,
    rms_error: 5.0,
    mean_error: -3.0,
    peak_error: 7.0,
    readings_at_limit: 1,
    readings_at_full_speed: 0,
  }
}

test "a manual reading is counted, but not held against the gains" {
  var controller = heater()
  controller.set_manual(0.0)
  _ = feed(edit controller, 0s, 500.0, 20.0)
  expect controller.regions()[0].readings == 1 and controller.regions()[0].score is none
  expect controller.worst_regions(0).is_empty()
}

test "the worst region comes first, unless it has too few readings to judge" {
  var controller = heater()
  _ = feed(edit controller, 0s, 21.0, 20.0)
  _ = feed(edit controller, 1s, 21.0, 20.0)
  _ = feed(edit controller, 2s, 10.0, 20.0, 10.0)
  expect controller.worst_regions().map(region => region.point.conditions[0]) == [10.0, 0.0]
  expect controller.worst_regions(2).map(region => region.point.conditions[0]) == [0.0]
}

test "taking the record starts a new one, and leaves control alone" {
  var controller = heater()
  _ = feed(edit controller, 0s, 30.0, 20.0)
  var untouched = copy controller
  expect controller.take_regions() == untouched.regions()
  expect controller.regions().all(region => region.readings == 0 and region.score is none)
  expect feed(edit controller, 1s, 30.0, 21.0) == feed(edit untouched, 1s, 30.0, 21.0)
}
