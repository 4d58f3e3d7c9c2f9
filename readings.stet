// Decides which of the sensor's readings count, for both locators.

import ./mat { Color, Mat }

// Readings that come with no move between them are mostly of one spot, so they aren't fresh
// evidence. If they all counted, a toy that's a little ahead of its cell would rule that cell out.
const most_readings = 3

// What became of a reading.
pub type Reading = used | fits_nowhere | skipped

// The readings that have been used since the robot last came to a new spot.
pub type ReadingCount { pub readonly used: Size } where used <= most_readings

pub fn ReadingCount.new() -> ReadingCount { ReadingCount { used: 0 } }

// Says what's to become of a reading, and counts it if it's to be used. A color that the mat
// doesn't have says nothing about where the robot is.
pub fn ReadingCount.admit(edit self, mat: Mat, color: Color) -> Reading {
  if not mat.has_color(color) { return :fits_nowhere }
  if @used == most_readings { return :skipped }

  @used += 1
  :used
}

// Lets three more readings count, since the robot has come to a new spot.
pub fn ReadingCount.restart(edit self) { @used = 0 }
