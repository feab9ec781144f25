import system { FakeLog, FakeStdout }

test "the record finds the badly tuned region, and retuning cures it" {
  var stdout = FakeStdout.new()
  code = with Console = edit stdout, Log = FakeLog.new() { main() }
  expect code == 0
  printed = stdout.out.utf8_lossy()
  expect printed.contains("from there:\n  35.00%\n")
  expect printed.contains("First day, by [°C, kg]:\n  [150, 0]: RMS error 21.5 °C\n")
  expect printed.contains("[150, 0]: RMS error 0.0 °C\n")
}

// In how many of the 24 orders of the bakes a cold oven ranks the region that hunts as its worst.
fn orders_that_find_it(bake_time: Duration, settling_time: Duration?) -> Int {
  var found = 0
  for order in 0..24 {
    var controller = Controller(first_guess(), 0.0, 100.0, Options { ..options, settling_time })
    var oven = Oven {}, left = copy bakes[..]
    for pick in [order / 6, order / 2 % 3, order % 2, 0] {
      (target, load_kg) = left.remove(pick)
      for _ in 0..bake_time.seconds() { _ = tick(edit controller, edit oven, target, load_kg) }
    }

    if controller.worst_regions()[0].point.conditions == [150.0, 0.0] { found += 1 }
  }

  found
}

// Without one, it takes long bakes to outweigh the cold start.
test "with a settling time, the region that hunts ranks worst in every order of the bakes" {
  (bake_time, found_without) = each((30m, 6), (2h, 24))
  expect orders_that_find_it(bake_time, none) == found_without
  expect orders_that_find_it(bake_time, options.settling_time) == 24
}
