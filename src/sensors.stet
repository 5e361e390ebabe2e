// Cleans up one slider's readings.

import ./units { Position }

// The median of the last three readings, so that a lone spike from the wiper is ignored.
pub type PositionFilter {
  older: Position? = none,
  newer: Position? = none,
  pub readonly readings: ProofOnly<List<Position>> = proof_only([]),
}
  claim @older == @readings.get(@readings.size - 2) and @newer == @readings.last()

pub fn PositionFilter.new() -> PositionFilter { PositionFilter {} }

// Returns none until it has had three readings.
pub fn PositionFilter.add(edit self, reading: Position) -> Position? {
  claim @readings == old @readings + [reading]
  claim is_filtered(@readings, result)

  @readings = proof_only(@readings + [reading])
  (older, newer) = (@older, @newer)
  (@older, @newer) = (newer, reading)
  median(try older, try newer, reading)
}

fn median(a: Position, b: Position, c: Position) -> Position { max(min(a, b), min(max(a, b), c)) }

// Whether the position is what's left of the last three readings, without the highest and lowest.
pub spec fn is_filtered(readings: [Position], position: Position?) -> Bool {
  if readings.size < 3 { return position is none }
  (a, b, c) =
    (readings[readings.size - 3], readings[readings.size - 2], readings[readings.size - 1])
  position is some(middle) and middle == a + b + c - max(a, max(b, c)) - min(a, min(b, c))
}
