// A settling time, which keeps a warm-up out of the scores.

import gainloop { Controller, Gains, Options, Score }
import ./helpers { by_load, feed, fixed, hand_over, new_controller }

const gains = Gains { kp: 2.0 }
const ten_seconds = Options { settling_time: 10s }

// Feeds in each time and measurement, and returns the outputs.
fn feed_timed(edit oven: Controller, readings: [(Duration, F64)], target: F64 = 50.0) -> List<F64> {
  readings.map(((time, measured)) => feed(edit oven, time, target, measured).output)
}

fn score_of(oven: Controller) -> Score { oven.regions()[0].score else panic("nothing was scored") }

// How many readings the score covers, and their mean and peak error.
fn summary(oven: Controller) -> (Int, F64, F64) {
  score = score_of(oven)
  (score.readings, score.mean_error, score.peak_error)
}

test "a warm-up is counted in its region, but isn't scored until exactly the settling time" {
  var oven = new_controller(fixed(gains), ten_seconds)
  expect feed_timed(edit oven, [(0s, 20.0), (9s, 40.0)]) == [60.0, 20.0]
  expect oven.regions()[0].readings == 2 and oven.regions()[0].score is none
  expect oven.worst_regions(each(0, 1)).is_empty()

  expect feed_timed(edit oven, [(10s, 47.0), (11s, 54.0)]) == [6.0, 0.0]
  expect oven.regions()[0].readings == 4
  expect score_of(oven) == Score {
    readings: 2,
    rms_error: F64(12.5).sqrt(),
    mean_error: -0.5,
    peak_error: 4.0,
    readings_at_limit: 1,
    readings_at_full_speed: 0,
  }
}

test "a new target begins settling, and afresh if it was under way" {
  var oven = new_controller(fixed(gains), ten_seconds)
  _ = feed_timed(edit oven, [(0s, 49.0), (10s, 49.0)])
  _ = feed_timed(edit oven, [(11s, 49.0)], 60.0)
  _ = feed_timed(edit oven, [(15s, 55.0), (21s, 65.0), (24s, 65.0), (25s, 68.0)], 70.0)
  expect summary(oven) == (2, 1.5, 2.0)
}

test "leaving manual mode begins settling, and staying automatic doesn't" {
  var oven = new_controller(fixed(gains), ten_seconds)
  _ = feed_timed(edit oven, [(0s, 49.0), (10s, 49.0)])
  oven.set_manual(30.0)
  _ = feed_timed(edit oven, [(11s, 40.0), (30s, 40.0)])
  oven.set_automatic()
  _ = feed_timed(edit oven, [(31s, 40.0), (40s, 45.0), (41s, 47.0)])
  oven.set_automatic()
  _ = feed_timed(edit oven, [(42s, 48.0)])
  expect summary(oven) == (3, 2.0, 3.0)
}

// Each ranked region's load and RMS error, after a warm-up that moves across the grid.
fn ranking_after_moves(options: Options) -> List<(F64, F64?)> {
  var oven = new_controller(by_load(gains, gains), options)
  readings = [(0s, 20.0, 0.0), (5s, 30.0, 10.0), (10s, 48.0, 10.0), (11s, 49.0, 0.0)]
  for (time, measured, load) in readings { _ = feed(edit oven, time, 50.0, measured, load) }
  oven.worst_regions().map(region => (region.point.conditions[0], region.score?.rms_error))
}

test "a move across the grid neither begins settling nor ends it" {
  expect ranking_after_moves(ten_seconds) == [(10.0, 2.0), (0.0, 1.0)]
  expect ranking_after_moves(Options {})[0].0 == 0.0
}

test "a retune, a new table and taking the record neither begin settling nor end it" {
  var oven = new_controller(fixed(gains), ten_seconds)
  _ = feed_timed(edit oven, [(0s, 40.0)])
  oven.retune([0.0], Gains { kp: 4.0 })
  _ = feed_timed(edit oven, [(4s, 40.0)])
  expect oven.replace_schedule(fixed(gains))[0].score is none
  _ = feed_timed(edit oven, [(8s, 40.0)])
  expect oven.take_regions()[0].score is none
  _ = feed_timed(edit oven, [(9s, 40.0), (10s, 47.0)])
  oven.retune([0.0], Gains { kp: 3.0 })
  _ = feed_timed(edit oven, [(11s, 49.0)])
  expect summary(oven) == (2, 2.0, 3.0)
}

test "a gap counts toward settling for no more than any longest step" {
  (longest_step, readings, peak) = each<(Duration?, Int, F64)>((4s, 1, 3.0), (none, 3, 10.0))
  var oven = new_controller(fixed(gains), Options { ..ten_seconds, longest_step })
  _ = feed_timed(edit oven, [(0s, 40.0), (100s, 40.0), (200s, 40.0), (202s, 47.0)])
  expect score_of(oven).readings == readings and score_of(oven).peak_error == peak
}

test "a settling reading isn't counted at full speed or at a limit" {
  var oven = new_controller(fixed(gains), Options { ..ten_seconds, fastest_rise: 5.0 })
  expect feed_timed(edit oven, [(0s, 50.0), (1s, 20.0), (9s, 20.0), (10s, 20.0), (13s, 20.0)])
    == [0.0, 5.0, 45.0, 50.0, 60.0]
  score = score_of(oven)
  expect (score.readings, score.readings_at_full_speed, score.readings_at_limit) == (2, 1, 0)
}

test "a handover begins settling even with no reading in manual mode" {
  var oven = new_controller(fixed(gains), ten_seconds)
  _ = feed_timed(edit oven, [(0s, 49.0), (10s, 49.0)])
  hand_over(edit oven, 30.0)
  _ = feed_timed(edit oven, [(11s, 40.0), (21s - 1us, 40.0), (21s, 47.0)])
  expect summary(oven) == (2, 2.0, 3.0)
}

// Beside this reading, the changes are too small to show in the error.
test "a target that keeps changing is never scored, however little it changes" {
  var oven = new_controller(fixed(gains), ten_seconds)
  for second in 0..100 { _ = feed(edit oven, second * 1s, F64(second) * 5e-324, 20.0) }
  expect oven.regions()[0].readings == 100 and oven.regions()[0].score is none
}

test "neither a refused reading's target nor the sign of a zero begins settling" {
  var oven = new_controller(fixed(gains), ten_seconds)
  _ = feed_timed(edit oven, [(5s, -9.0)], 0.0)
  expect feed(edit oven, 5s, 60.0, 0.0) fails :not_newer
  expect feed(edit oven, 6s, 60.0, F64.nan()) fails :bad_number
  _ = feed_timed(edit oven, [(15s, -1.0)], -0.0)
  expect summary(oven) == (1, 1.0, 1.0)
}

test "settling carries on from where it was when the time is corrected, either way" {
  var oven = new_controller(fixed(gains), ten_seconds)
  _ = feed_timed(edit oven, [(0s, 20.0), (6s, 30.0)])
  time = each(-1h, 1h)
  oven.correct_time(time)
  _ = feed_timed(edit oven, [(time + 3s, 40.0), (time + 4s, 47.0)])
  expect summary(oven) == (1, 3.0, 3.0)
}

test "correcting a wrong time doesn't bring back the settling that it ended" {
  var oven = new_controller(fixed(gains), ten_seconds)
  _ = feed_timed(edit oven, [(0s, 20.0), (30_000_000s, 30.0)])
  oven.correct_time(1s)
  _ = feed_timed(edit oven, [(2s, 40.0)])
  expect summary(oven) == (2, 15.0, 20.0)
}

test "even the longest settling time passes, and stays passed" {
  longest = Duration.from_seconds(Int.max_value())
  var oven = new_controller(fixed(gains), Options { settling_time: longest })
  _ = feed_timed(edit oven, [(-longest, 20.0), (-1us, 20.0)])
  for _ in 0..100 {
    oven.correct_time(-longest)
    _ = feed_timed(edit oven, [(longest, 49.0)])
  }

  expect summary(oven) == (100, 1.0, 1.0)
}
