// How a real slider coasts, for the proof that coasting makes no edit. The driver doesn't use this.

import ./channel { Channel, Response }
import ./rules { gives_back, obeys_touch, plays_stored_mix, records_every_hand, watches_coast }
import ./settings { Settings }
import ./units { Position, Reading, max_position }

// Where a slider really is in each tick, in hundredths of a count from the end that it's leaving.
pub data Course { places: List<u32>, is_upward: Bool }

// Whether this position is within 4 counts of the truth.
pub fn Course.reads_as(self, at: Int, position: Position?) -> Bool {
  place = @places.get(at) else return false
  counts = position else return false
  along = if @is_upward { counts } else { max_position - counts }
  (100 * along - place).abs() <= 400
}

// Friction takes at least 0.04 counts a tick off its speed in each tick, until it stops. That's a
// fifth of what it takes from the loosest slider in `Mechanics.draw`.
pub spec fn is_coasting(places: [u32]) -> Bool {
  every at in 1..places.size {
    step(places, at) >= 0 and (at == 1 or step(places, at) <= max(step(places, at - 1) - 4, 0))
  }
}

spec fn step(places: [u32], at: Int) -> Int { places[at] - places[at - 1] }

// What the driver knows after this many ticks of the course.
pub spec fn is_watched(channel: Channel, course: Course, ticks: Size) -> Bool {
  if channel.recorder.is_recording() or (channel.servo.power != 0) != (ticks == 0) { return false }
  if ticks == 0 or ticks >= course.places.size { return true }

  coast = channel.hand.coast
  if coast.is_over {
    return step(course.places, ticks) == 0
      and course.reads_as(ticks, channel.hand.anchor.position)
      and course.reads_as(ticks, channel.hand.anchor.next)
  }

  marked_at = ticks - 32 + coast.ticks_to_skip
  course.reads_as(marked_at, coast.newer)
    and (coast.older is none or course.reads_as(marked_at - 32, coast.older))
}

// A slider that's still moving has gone further, and slowed by more, than noise can hide.
pub proof fn stops_or_slows(places: [u32], at: Int) {
  require is_coasting(places)

  spec is_moving = 64 <= at < places.size - 1 and step(places, at + 1) != 0
  claim if is_moving {
    1600 < places[at] - places[at - 32] < places[at - 32] - places[at - 64] - 3200
  }

  if is_moving { went_further(places, at, 32) }
}

proof fn went_further(places: [u32], at: Int, ticks: Int) {
  require is_coasting(places), 64 <= at < places.size, step(places, at) > 4, 0 <= ticks <= 32

  spec later = places[at] - places[at - ticks]
  claim later >= 2 * ticks * ticks
  claim places[at - 32] - places[at - 32 - ticks] >= later + 128 * ticks

  if ticks > 0 {
    went_further(places, at, ticks - 1)
    was_faster(places, at, ticks - 1)
    was_faster(places, at - ticks + 1, 32)
  }
}

proof fn was_faster(places: [u32], at: Int, ago: Int) {
  require is_coasting(places), 0 <= ago < at < places.size, step(places, at) > 0
  claim step(places, at - ago) >= step(places, at) + 4 * ago

  if ago > 0 { was_faster(places, at, ago - 1) }
}

// What the driver knows once a slider has stood at this place for this many ticks since its power.
pub spec fn is_seen_to_stop(channel: Channel, place: Position, ticks: Int) -> Bool {
  if channel.recorder.is_recording() or (channel.servo.power != 0) != (ticks == 0) { return false }
  if ticks == 0 { return true }

  coast = channel.hand.coast
  is_there(channel.position, place)
    and (not channel.hand.has_slider() or channel.servo.is_idle())
    and is_anchored_at(channel, place)
    and (coast.is_over
      or (is_there(coast.newer, place)
        and if coast.older is none {
          ticks == 32 - coast.ticks_to_skip
        } else {
          is_there(coast.older, place) and ticks == 64 - coast.ticks_to_skip
        }))
}

pub proof fn sees_stop(
  before: Channel,
  after: Channel,
  response: Response,
  may_show_hold_up: Bool,
  place: Position,
  ticks: Size,
) {
  require is_seen_to_stop(before, place, ticks)
  require obeys_touch(after, response, false), watches_coast(before, after, may_show_hold_up)
  require records_every_hand(before, after, response)
  claim if after.servo.power == 0 and is_there(after.position, place) {
    is_seen_to_stop(after, place, ticks + 1)
  }
}

// Whether the driver is watching for a hand to move a slider from this place, and will be for this
// many more ticks even with no touch.
pub spec fn is_left_at(channel: Channel, place: Position, ticks: Int) -> Bool {
  anchor = channel.hand.anchor
  not channel.recorder.is_recording()
    and channel.servo.power == 0
    and channel.position is not none
    and channel.hand.coast.is_over
    and is_there(anchor.position, place)
    and (is_there(anchor.next, place) or anchor.ticks_left >= ticks)
    and (not channel.hand.has_slider() or channel.servo.is_idle())
}

pub proof fn keeps_watching(
  before: Channel,
  after: Channel,
  reading: Reading,
  settings: Settings,
  response: Response,
  may_show_hold_up: Bool,
  place: Position,
  ticks: Int,
) {
  require is_left_at(before, place, ticks), 1 < ticks <= 900, after.position is not none
  require obeys_touch(after, response, false), watches_coast(before, after, may_show_hold_up)
  require records_every_hand(before, after, response), gives_back(before, after, reading, settings)

  spec is_let_go = before.hand.has_slider() and not after.hand.has_slider()
  spec left = if after.hand.is_touching { 900 } else { ticks - 1 }
  claim if response.hand_edit?.kind != :start and not is_let_go {
    after.position is some(position)
      and (position - place).abs() <= 12
      and (after.servo.power != 0 or is_left_at(after, place, left))
  }
}

// Whether nothing shows that a hand has moved a slider from this place, in this pass. Either it has
// no gesture and none is due, or it hasn't left where the pass found it.
pub spec fn is_unmoved(channel: Channel, place: Position) -> Bool {
  watch = channel.automation?.watch else return true
  is_quiet = not channel.recorder.is_recording()
    and (channel.position is none or is_anchored_at(channel, place))
  is_quiet or match watch {
    :starting | :running_on(_) => true
    :standing_at(start) => is_there(start, place)
    :disturbed => false
  }
}

pub proof fn stays_unmoved(
  before: Channel,
  after: Channel,
  reading: Reading,
  response: Response,
  is_advancing: Bool,
  from: Position,
  to: Position,
) {
  require is_unmoved(before, from), before.position is none or after.position is not none
  require to == from or before.servo.power != 0 or not before.hand.coast.is_over
  require after.position is none or is_there(after.position, to), not after.hand.is_touching
  require records_every_hand(before, after, response)
  require plays_stored_mix(before, after, is_advancing, reading)
  claim is_unmoved(after, to)
}

// Whether the anchor will be at this place, if the slider has been there for this many ticks.
pub spec fn is_renewed_in_time(channel: Channel, place: Position, ticks: Int) -> Bool {
  anchor = channel.hand.anchor
  is_anchored_at(channel, place)
    or ticks + anchor.ticks_left <= if is_there(anchor.next, place) { 1800 } else { 900 }
}

spec fn is_anchored_at(channel: Channel, place: Position) -> Bool {
  is_there(channel.hand.anchor.position, place) and is_there(channel.hand.anchor.next, place)
}

spec fn is_there(position: Position?, place: Position) -> Bool {
  position is some(counts) and (counts - place).abs() <= 4
}
