// Cleans up one slider's readings.

import ./units { Position }

// The median of the last three readings, so that a lone spike from the wiper is ignored.
pub type PositionFilter { older: Position? = none, newer: Position? = none }

pub fn PositionFilter.new() -> PositionFilter { PositionFilter {} }

pub spec fn PositionFilter.is_full(self) -> Bool { @older is not none and @newer is not none }

// Returns none until it has had three readings.
pub fn PositionFilter.add(edit self, reading: Position) -> Position? {
  (older, newer) = (@older, @newer)
  (@older, @newer) = (newer, reading)
  median(try older, try newer, reading)
}

fn median(a: Position, b: Position, c: Position) -> Position { max(min(a, b), min(max(a, b), c)) }
