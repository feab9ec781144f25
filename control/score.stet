// The record of how well each region tracks its target.

import ./command { Command, Limits }
import ./schedule { GridPoint }

// How well the controller did over a region's readings in automatic mode, other than those that
// were settling. Each counts equally.
pub data Score {
  readings: Int,
  // The root mean square of the error, by which regions are ranked.
  rms_error: F64,
  // Above zero if the readings tend to fall short of the target. If it's small beside rms_error,
  // they swing around the target.
  mean_error: F64,
  // The size of the largest error.
  peak_error: F64,
  // How many commands were at an output limit. If most were, higher gains won't help.
  readings_at_limit: Int,
  // How many were at full speed. If many were, suspect a slow actuator before the gains.
  readings_at_full_speed: Int,
}

// The record for all the conditions that are nearest to one grid point.
pub data Region {
  point: GridPoint,
  // All of its readings, including those that were settling or in manual mode.
  readings: Int,
  // This is none until the region has had a reading in automatic mode that wasn't settling.
  score: Score?,
}

// A region's running totals.
pub type Tally {
  pub readonly readings: Int = 0,
  pub readonly scored: Int = 0,
  at_limit: Int = 0,
  at_full_speed: Int = 0,
  error_sum: F64 = 0.0,
  square_sum: F64 = 0.0,
  peak_error: F64 = 0.0,
}

pub fn Tally.new() -> Tally { Tally {} }

// Whether it has no readings and no score, and nothing left over to go into a later one.
pub spec fn Tally.is_empty(self) -> Bool {
  @readings == 0
    and [@scored, @at_limit, @at_full_speed] == [0, 0, 0]
    and [@error_sum, @square_sum, @peak_error] == [0.0, 0.0, 0.0]
}

// Whether all that a score is made from is the same in both.
pub spec fn Tally.has_the_totals_of(self, other: Tally) -> Bool {
  identical(self, Tally { ..other, readings: @readings })
}

// Counts a reading whose error isn't the gains' doing, as under manual control or while settling.
pub fn Tally.add_unscored(edit self) { @readings += 1 }

pub fn Tally.add_scored(edit self, command: Command, limits: Limits) {
  @readings += 1
  @scored += 1
  if command.output == limits.low or command.output == limits.high { @at_limit += 1 }
  if command.is_at_full_speed { @at_full_speed += 1 }
  @error_sum += command.error
  @square_sum += command.error * command.error
  @peak_error = max(@peak_error, command.error.abs())
}

pub fn Tally.score(self) -> Score? {
  claim (result is none) == (@scored == 0)
  claim if result is some(score) { score.readings == @scored }

  if @scored == 0 { return none }

  Score {
    readings: @scored,
    rms_error: (@square_sum / F64(@scored)).sqrt(),
    mean_error: @error_sum / F64(@scored),
    peak_error: @peak_error,
    readings_at_limit: @at_limit,
    readings_at_full_speed: @at_full_speed,
  }
}

// Returns the regions whose score covers enough readings, with the largest RMS error first.
pub fn worst_first(regions: [Region], min_readings: Int) -> List<Region> {
  var ranked = List<(F64, Region)>()
  for region in regions {
    if region.score is some(score) and score.readings >= min_readings {
      ranked.push((score.rms_error, region))
    }
  }

  ranked.sort_by(((rms_error, _)) => -rms_error)
  ranked.map(((_, region)) => region)
}
