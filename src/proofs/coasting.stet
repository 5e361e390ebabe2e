// How a real slider coasts, and why that makes no edit. None of this runs.

import ../channel { Channel }
import ../units { Position, max_position }

// Where a slider really is in each tick, in hundredths of a count from the end that it's leaving.
pub data Course { places: List<u32>, is_upward: Bool }

// Whether this position is within 4 counts of the truth.
pub fn Course.reads_as(self, at: Int, position: Position?) -> Bool {
  place = @places.get(at) else return false
  counts = position else return false
  along = if @is_upward { counts } else { max_position - counts }
  (100 * along - place).abs() <= 400
}

// Friction takes at least 0.04 counts a tick off its speed in each tick, until it stops. That's a
// fifth of what it takes from the loosest slider in `Mechanics.draw`.
pub spec fn is_coasting(places: [u32]) -> Bool {
  every at in 1..places.size {
    step(places, at) >= 0 and (at == 1 or step(places, at) <= max(step(places, at - 1) - 4, 0))
  }
}

spec fn step(places: [u32], at: Int) -> Int { places[at] - places[at - 1] }

// What the driver knows after this many ticks of the course.
pub spec fn is_watched(channel: Channel, course: Course, ticks: Size) -> Bool {
  if channel.recorder.is_recording() or (channel.servo.power != 0) != (ticks == 0) { return false }
  if ticks == 0 or ticks >= course.places.size { return true }

  coast = channel.hand.coast
  if coast.is_over {
    return step(course.places, ticks) == 0
      and course.reads_as(ticks, channel.hand.anchor.position)
      and course.reads_as(ticks, channel.hand.anchor.next)
  }

  marked_at = ticks - 32 + coast.ticks_to_skip
  course.reads_as(marked_at, coast.newer)
    and (coast.older is none or course.reads_as(marked_at - 32, coast.older))
}

// A slider that's still moving has gone further, and slowed by more, than noise can hide.
pub proof fn stops_or_slows(places: [u32], at: Int) {
  require is_coasting(places)

  spec is_moving = 64 <= at < places.size - 1 and step(places, at + 1) != 0
  claim if is_moving {
    1600 < places[at] - places[at - 32] < places[at - 32] - places[at - 64] - 3200
  }

  if is_moving { went_further(places, at, 32) }
}

proof fn went_further(places: [u32], at: Int, ticks: Int) {
  require is_coasting(places), 64 <= at < places.size, step(places, at) > 4, 0 <= ticks <= 32

  spec later = places[at] - places[at - ticks]
  claim later >= 2 * ticks * ticks
  claim places[at - 32] - places[at - 32 - ticks] >= later + 128 * ticks

  if ticks > 0 {
    went_further(places, at, ticks - 1)
    was_faster(places, at, ticks - 1)
    was_faster(places, at - ticks + 1, 32)
  }
}

proof fn was_faster(places: [u32], at: Int, ago: Int) {
  require is_coasting(places), 0 <= ago < at < places.size, step(places, at) > 0
  claim step(places, at - ago) >= step(places, at) + 4 * ago

  if ago > 0 { was_faster(places, at, ago - 1) }
}
