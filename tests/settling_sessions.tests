// Generated sessions with a settling time, checked against a twin that has none, and against scores
// that are worked out from a log of every reading.

import gainloop { Command, Controller, Gains, Options, Score }
import random
import ./helpers { feed, heater, two_loads }

// An accepted reading. Its `gap` is from the time of the one before, as that was last corrected.
data Entry { gap: Duration, target: F64, region: Int, is_manual: Bool, command: Command }

// Looks back from a reading to where settling last began.
fn is_scored(log: [Entry], at: Int, handovers: [Int], options: Options) -> Bool {
  if log[at].is_manual { return false }
  settling_time = options.settling_time else return true
  var start = at
  while start > 0 and not handovers.has(start) and log[start].target == log[start - 1].target {
    start -= 1
  }

  var passed = 0s
  for entry in log[start + 1..at + 1] {
    passed += min(entry.gap, options.longest_step else entry.gap)
  }

  passed >= settling_time
}

fn score_for(commands: [Command]) -> Score? {
  count = F64(commands.size)
  Score {
    readings: commands.size,
    peak_error: try commands.map(command => command.error.abs()).max(),
    rms_error: (commands.sum(command => command.error * command.error) / count).sqrt(),
    mean_error: commands.sum(command => command.error) / count,
    readings_at_limit: commands.count(command => command.output == 0.0 or command.output == 100.0),
    readings_at_full_speed: commands.count(command => command.is_at_full_speed),
  }
}

type Session {
  controller: Controller,
  twin: Controller,
  log: List<Entry> = [],
  // The position in the log of each first reading after manual mode.
  handovers: List<Int> = [],
  // The position in the log where the regions' record starts.
  record_start: Int = 0,
  time: Duration = 0s,
  is_manual: Bool = false,
}

fn Session.read(edit self, gap: Duration, target: F64, measured: F64, load: F64) {
  if gap <= 0s and not @log.is_empty() {
    expect feed(edit @controller, @time + gap, target + 1.0, measured, load) fails :not_newer
    return
  }

  @time += gap
  command = feed(edit @controller, @time, target, measured, load)
  expect command == feed(edit @twin, @time, target, measured, load)
  region = if load < 5.0 { 0 } else { 1 }
  @log.push(Entry { gap, target, region, is_manual: @is_manual, command })
}

fn Session.check_record(self) {
  for controller in [@controller, @twin] {
    for position, region in controller.regions() {
      var readings = 0, scored = List<Command>()
      for at in @record_start..@log.size {
        if @log[at].region != position { continue }
        readings += 1
        if is_scored(@log, at, @handovers, controller.options) { scored.push(@log[at].command) }
      }

      expect region.readings == readings
      expect region.score == score_for(scored)
    }
  }
}

test "a settling time changes no command, and keeps just its readings from the scores" (seed: u64) {
  busy = Options { derivative_filter: 1s, offset_fade: 3s, fastest_rise: 4.0, fastest_fall: 16.0 }
  options = Options { ..each(Options {}, busy), longest_step: each(none, 2s) }
  var session = Session {
    controller: heater(Options { ..options, settling_time: each(1us, 7s) }),
    twin: heater(options),
  }

  var rng = random.new(seed), target = 10.0
  for _ in 0..150 {
    (a, b, c) = (rng.below(6), F64(rng.below(21)), F64(rng.below(11)))
    match rng.below(50) {
      0..=3 => target = b
      4 => {
        session.controller.set_manual(c * 10.0)
        session.twin.set_manual(c * 10.0)
        session.is_manual = true
      }
      5..=9 => {
        session.controller.set_automatic()
        session.twin.set_automatic()
        if session.is_manual { session.handovers.push(session.log.size) }
        session.is_manual = false
      }
      10..=11 => {
        gains = Gains { kp: b, ki: F64(a) / 5.0, kd: c }
        session.controller.retune([0.0], gains)
        session.twin.retune([0.0], gains)
      }
      12..=13 => {
        session.time = (a - 3) * 1h
        session.controller.correct_time(session.time)
        session.twin.correct_time(session.time)
      }
      14..=15 => {
        session.check_record()
        session.record_start = session.log.size
        if a < 3 {
          _ = (session.controller.take_regions(), session.twin.take_regions())
        } else {
          _ = session.controller.replace_schedule(two_loads())
          _ = session.twin.replace_schedule(two_loads())
        }
      }
      else => session.read((a - 1) * 1s, target, b, c)
    }
  }

  session.check_record()
}
