// The rules that each tick is proved to keep, for one slider. None of this runs.

import ./channel { Channel, Response }
import ./mix { is_on_mix }
import ./sensors { is_filtered }
import ./units { Reading }

// The position and the target that the other rules go by come from what the caller gave.
pub spec fn uses_inputs(before: Channel, after: Channel, reading: Reading, now: Int) -> Bool {
  after.filter.readings == before.filter.readings + [reading.position]
    and is_filtered(after.filter.readings, after.position)
    and after.track.targets == before.track.targets
    and is_on_mix(after.track.targets, now, after.target)
}

// A slider known to be touched, by its sensor or in any other way, gets no motor power.
pub spec fn obeys_touch(after: Channel, response: Response, is_sensed: Bool) -> Bool {
  if is_sensed or after.hand.has_slider() {
    after.hand.has_slider() and response.power == 0
  } else {
    true
  }
}

// There's only an edit once the motor has been off for 64 ticks, and a gesture only starts with a
// movement that noise can't explain.
pub spec fn records_only_hands(before: Channel, after: Channel, response: Response) -> Bool {
  is_counted = unpowered_ticks(after)
    <= if response.power == 0 { unpowered_ticks(before) + 1 } else { 0 }
  made = response.hand_edit else return is_counted
  has_moved = after.position is some(position) and (position - made.position).abs() > 8
  is_counted
    and unpowered_ticks(before) > 64
    and response.power == 0
    and (made.kind != :start or has_moved)
}

// The motor has been off for at least this long, which `is_counted` above makes sure of.
spec fn unpowered_ticks(channel: Channel) -> Int {
  coast = channel.hand.coast
  if channel.servo.power != 0 { return 0 }
  if coast.is_over { return 65 }
  if coast.newer is none { return 0 }
  (if coast.older is none { 32 } else { 64 }) - coast.ticks_to_skip
}

// A slider resting within tolerance stays unpowered, though it may read up to 4 counts outside it.
pub spec fn stays_at_rest(
  before: Channel,
  after: Channel,
  response: Response,
  tolerance: Int,
) -> Bool {
  is_outside = after.position is some(position)
    and after.target is some(target)
    and (position - target).abs() > tolerance + 4
  is_outside or not before.servo.is_resting() or (after.servo.is_resting() and response.power == 0)
}
