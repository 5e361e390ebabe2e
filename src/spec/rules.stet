// The rules that each tick is proved to keep, for one slider. None of this runs.

import ../automation { Grip }
import ../channel { Channel, Response }
import ../coast { Coast }
import ../recorder { Point, is_straight }
import ../sensors { is_filtered }
import ../servo { Servo }
import ../settings { Settings }
import ../units { Position, Reading, Tick }
import ./mix { is_on_mix }
import ./pass_rules { plays_mix, watches_pass, writes_by_mode }

pub spec fn keeps_rules(
  before: Channel,
  after: Channel,
  now: Tick,
  is_advancing: Bool,
  may_show_hold_up: Bool,
  reading: Reading,
  settings: Settings,
  response: Response,
) -> Bool {
  response.power == after.servo.power
    and uses_inputs(before, after, reading, now)
    and obeys_touch(after, response, reading.capacitance >= settings.touch_capacitance)
    and gives_back(before, after, reading, settings)
    and records_every_hand(before, after, response)
    and records_only_hands(before, after, response)
    and watches_coast(before, after, may_show_hold_up)
    and retraces_hand(before, after, response, now)
    and plays_stored_mix(before, after, is_advancing, reading)
    and writes_only_hands(before, after, response, is_advancing)
    and stays_at_rest(before, after, response, settings.tolerance)
    and sets_off(before, after, response, settings.tolerance)
    and winds_down(before, after, may_show_hold_up)
    and is_gentle(before.servo, after.servo)
}

// The position and the target that the other rules go by come from what the caller gave.
pub spec fn uses_inputs(before: Channel, after: Channel, reading: Reading, now: Tick) -> Bool {
  after.filter.readings == before.filter.readings + [reading.position]
    and is_filtered(after.filter.readings, after.position)
    and after.track.targets == before.track.targets
    and (after.automation is not none
      or (is_on_mix(after.track.targets, now, after.target)
        and is_on_mix(after.track.targets, now + 32, after.target_ahead)))
}

// A slider known to be touched, by its sensor or in any other way, gets no motor power.
pub spec fn obeys_touch(after: Channel, response: Response, is_sensed: Bool) -> Bool {
  if is_sensed or after.hand.has_slider() {
    after.hand.has_slider() and after.servo.is_idle() and response.power == 0
  } else {
    true
  }
}

// A hand keeps a slider for 50 ticks after a touch, and for 500 after moving it with no touch.
// Nothing else but a resisted move holds a slider.
pub spec fn gives_back(
  before: Channel,
  after: Channel,
  reading: Reading,
  settings: Settings,
) -> Bool {
  is_touching = reading.capacitance >= settings.touch_capacitance
    or (before.hand.is_touching and reading.capacitance > settings.release_capacitance)
  least = if is_moved_by_hand(before, after) { 500 } else { 0 }
  hold = if is_touching { 50 } else { max(before.hand.hold_left - 1, least) }
  after.hand.is_touching == is_touching
    and (after.hand.hold_left == hold or (hold == 0 and gives_way(before, after)))
}

// A resisted move, or its landing, ends, and the slider is left alone for longer with each one in a
// row.
pub spec fn gives_way(before: Channel, after: Channel) -> Bool {
  not before.servo.is_idle()
    and after.servo.is_idle()
    and after.hand.hold_left == [500, 1000, 2000, 4000][before.servo.setbacks]
    and after.servo.setbacks == min(before.servo.setbacks + 1, 3)
}

// Whether a slider is more than 8 counts from its anchor.
spec fn is_moved_by_hand(before: Channel, after: Channel) -> Bool {
  not is_being_left(before, after)
    and after.position is some(position)
    and (position - before.hand.anchor.position).abs() > 8
}

// Whether the motor may still be moving a slider, or a hand is letting go of it in this tick.
spec fn is_being_left(before: Channel, after: Channel) -> Bool {
  was_recorded = before.hand.is_touching and before.recorder.is_recording()
  is_let_go = not after.hand.is_touching and (was_recorded or before.hand.hold_left == 1)
  before.servo.power != 0 or not before.hand.coast.is_over or is_let_go
}

// A gesture starts from the anchor whenever a hand moves a slider, and lasts as long as it's held.
pub spec fn records_every_hand(before: Channel, after: Channel, response: Response) -> Bool {
  is_moved = is_moved_by_hand(before, after)
  (was_recording, is_recording) = (before.recorder.is_recording(), after.recorder.is_recording())
  position = after.position else return response.hand_edit is none
  is_start = response.hand_edit?.kind == :start

  renews_anchor(before, after, position)
    and is_recording == (is_moved or (was_recording and after.hand.has_slider()))
    and is_start == (is_recording and not was_recording)
    and (response.hand_edit?.kind == :end) == (was_recording and not is_recording)
    and (response.hand_edit is none or was_recording or is_recording)
    and (not is_start or response.hand_edit?.position == before.hand.anchor.position)
}

// The anchor is where the motor or a hand left the slider. After each 900 ticks with no touch, it
// moves to where the slider was 900 ticks before.
spec fn renews_anchor(before: Channel, after: Channel, position: Position) -> Bool {
  (from, to) = (before.hand.anchor, after.hand.anchor)
  if is_moved_by_hand(before, after) or is_being_left(before, after) {
    (to.position, to.next) == (position, position) and to.ticks_left >= 899
  } else if after.hand.is_touching {
    (to.position, to.next, to.ticks_left) == (from.position, from.position, 900)
  } else if from.ticks_left == 1 {
    (to.position, to.next, to.ticks_left) == (from.next, position, 900)
  } else {
    (to.position, to.next, to.ticks_left) == (from.position, from.next, from.ticks_left - 1)
  }
}

// There's only an edit once the motor has been off for 64 ticks, and a gesture only starts with a
// movement that noise can't explain.
pub spec fn records_only_hands(before: Channel, after: Channel, response: Response) -> Bool {
  is_counted = unpowered_ticks(after)
    <= if response.power == 0 { unpowered_ticks(before) + 1 } else { 0 }
  made = response.hand_edit else return is_counted
  has_moved = after.position is some(position) and (position - made.position).abs() > 8
  is_counted
    and unpowered_ticks(before) > 64
    and response.power == 0
    and (made.kind != :start or has_moved)
}

// The motor has been off for at least this long, which `is_counted` above makes sure of.
spec fn unpowered_ticks(channel: Channel) -> Int {
  coast = channel.hand.coast
  if channel.servo.power != 0 { return 0 }
  if coast.is_over { return 65 }
  if coast.newer is none { return 0 }
  (if coast.older is none { 32 } else { 64 }) - coast.ticks_to_skip
}

// From its last power, a slider's position is marked every 32 ticks. It may be coasting for as long
// as each span takes it more than 8 counts onward, and more than 16 fewer than the span before. In
// a span with a hold-up, which shows as over 8 counts in one tick, it's enough that it moved.
pub spec fn watches_coast(before: Channel, after: Channel, may_show_hold_up: Bool) -> Bool {
  from = if before.servo.power != 0 { Coast(before.servo.power) } else { before.hand.coast }
  to = after.hand.coast
  position = after.position else return to == from
  if before.servo.power != 0 and (to.last_power, to.rebound_spans) != (before.servo.power, 1) {
    return false
  }

  if from.is_over { return to == from }
  shows_hold_up =
    may_show_hold_up and before.position is some(previous) and (position - previous).abs() > 8
  has_hold_up = from.has_hold_up or shows_hold_up
  if from.ticks_to_skip > 0 {
    return not to.is_over
      and to.has_hold_up == has_hold_up
      and (to.older, to.newer) == (from.older, from.newer)
      and (to.last_power, to.rebound_spans) == (from.last_power, from.rebound_spans)
      and to.ticks_to_skip == from.ticks_to_skip - 1
  }

  is_over = from.older is some(older)
    and from.newer is some(newer)
    and not (8 < position - newer < newer - older - 16 or 8 < newer - position < older - newer - 16)
    and not (has_hold_up and (position - newer).abs() > 8)
    and not awaits_rebound(from, older, newer, position, after.hand.is_touching)
  is_judged = from.older is not none and from.newer is not none
  to.is_over == is_over
    and to.older == from.newer
    and to.newer == position
    and to.ticks_to_skip == 31
    and not to.has_hold_up
    and to.last_power == from.last_power
    and to.rebound_spans == max(from.rebound_spans - Int(is_judged), 0)
}

// A slider may be springing back if it went on more than 40 counts and then stopped or turned. If
// it isn't touched, then the first time it's enough that it went on more than 8, or is going back.
spec fn awaits_rebound(
  coast: Coast,
  older: Position,
  newer: Position,
  position: Position,
  is_touching: Bool,
) -> Bool {
  (earlier, later) = if coast.last_power < 0 {
    (older - newer, newer - position)
  } else {
    (newer - older, position - newer)
  }

  is_unseen = not is_touching and coast.rebound_spans > 0
  later <= 8 and (earlier > 40 or (is_unseen and (earlier > 8 or later < -8)))
}

// A stroke is an edit and every position since. The next edit is the stroke's last point, and a
// straight line between the two stays within 8 counts of it all.
pub spec fn retraces_hand(before: Channel, after: Channel, response: Response, now: Tick) -> Bool {
  (earlier, stroke) = (before.recorder.stroke, after.recorder.stroke)
  position = after.position else return stroke.is_empty()
  here = Point { time: now, position }
  made = response.hand_edit else {
    return stroke == if after.recorder.is_recording() { earlier + [here] } else { [] }
  }

  corner = Point { time: made.time, position: made.position }
  (made.kind == :start or (earlier.last() == corner and is_straight(earlier)))
    and stroke == if made.kind == :end { [] } else { [corner, here] }
}

// A stored mix gives the target. A hand is in control of what's written during a gesture, or if
// it's touching and the wait after the motor is over.
pub spec fn plays_stored_mix(
  before: Channel,
  after: Channel,
  is_advancing: Bool,
  reading: Reading,
) -> Bool {
  if after.mode != before.mode { return false }
  from = before.automation else return after.automation is none
  to = after.automation else return false
  (is_touching, is_moved) = (after.hand.is_touching, is_moved_by_hand(before, after))
  grip = Grip {
    position: after.position else reading.position,
    is_held: is_touching or is_moved or before.hand.hold_left > 1,
    is_touching,
    is_in_control: before.recorder.is_recording()
      or is_moved
      or (is_touching and after.hand.coast.is_over),
    is_moving: after.hand.is_moving,
  }

  plays_mix(from, to, is_advancing, after.target, after.target_ahead)
    and (not is_advancing or watches_pass(from.watch, to.watch, grip))
    and writes_by_mode(from, to, is_advancing, before.mode, grip)
}

// Neither the motor's movement nor a jam is ever written, and the motor is off while a hand's is.
// Resistance can only prolong a level that a hand has written.
pub spec fn writes_only_hands(
  before: Channel,
  after: Channel,
  response: Response,
  is_advancing: Bool,
) -> Bool {
  if after.written() == before.written() and not after.is_writing() { return true }
  if after.is_keeping() or (before.is_keeping() and not after.is_writing()) {
    return is_advancing
      and has_same_level(before, after)
      and (response.power == 0 or not after.is_keeping())
  }

  is_shown = after.hand.is_touching or after.recorder.is_recording()
  may_begin = before.mode != :read and after.automation?.watch == :disturbed
  is_advancing
    and (before.is_writing() or (is_shown and (may_begin or before.is_keeping())))
    and unpowered_ticks(before) >= 64
    and after.hand.coast.is_over
    and (response.power == 0 or not after.is_writing())
}

spec fn has_same_level(before: Channel, after: Channel) -> Bool {
  (earlier, points) = (before.written(), after.written())
  earlier.size >= 3
    and points.size >= 3
    and points[points.size - 2].target.position == earlier[earlier.size - 2].target.position
}

// A slider resting within tolerance stays unpowered, though it may read up to 4 counts outside it.
pub spec fn stays_at_rest(
  before: Channel,
  after: Channel,
  response: Response,
  tolerance: Int,
) -> Bool {
  is_outside = after.position is some(position)
    and after.target is some(target)
    and (position - target).abs() > tolerance + 4
  is_outside or not before.servo.is_resting() or (after.servo.is_resting() and response.power == 0)
}

// A slider that has landed, and isn't held, is powered toward the mix if and only if that's out of
// tolerance, and will still be so on the same side in 32 ticks.
pub spec fn sets_off(before: Channel, after: Channel, response: Response, tolerance: Int) -> Bool {
  position = after.position else return response.power == 0
  target = after.target else return response.power == 0
  if not before.servo.is_resting() { return true }

  // A gesture's end takes one more tick, after the hand has let go.
  is_held = after.hand.has_slider() or before.recorder.is_recording()
  if is_held or after.servo.landing_left() > 0 { return response.power == 0 }

  ahead = after.target_ahead else return false
  (response.power > 0) == (min(target, ahead) - position > tolerance + 4)
    and (response.power < 0) == (position - max(target, ahead) > tolerance + 4)
    and after.servo.is_resting() == (response.power == 0)
}

// Power builds by at most 4% in a tick, and there are at least 24 ticks between moves.
pub spec fn is_gentle(from: Servo, to: Servo) -> Bool {
  is_same_way = (from.power > 0) == (to.power > 0)
  least_wait = if from.is_resting() {
    from.landing_left() - 1
  } else if to.is_resting() {
    24
  } else {
    0
  }

  to.power.abs() <= 40 + (if is_same_way { from.power.abs() } else { 0 })
    and to.landing_left() >= least_wait
}

// While the mix stands still, a move that has stopped getting anywhere comes a tick nearer its end,
// unless a hold-up may show in it. So does the landing of a slider that stands still.
// proved.stet adds these ticks up.
pub spec fn winds_down(before: Channel, after: Channel, may_show_hold_up: Bool) -> Bool {
  position = after.position else return true
  (may_show_hold_up
      or after.target != after.target_ahead
      or nears_rest(before.servo, after.servo, position))
    and lands(before.servo, after.servo, position)
}

pub spec fn nears_rest(from: Servo, to: Servo, position: Position) -> Bool {
  every place: Position {
    if not from.is_resting() and not to.is_resting() and (place - position).abs() <= 12 {
      to.ticks_to_rest(place) <= from.ticks_to_rest(place) - 0.98
    }
  }
}

pub spec fn lands(from: Servo, to: Servo, position: Position) -> Bool {
  every place: Position {
    if from.is_resting() and to.landing_left() > 0 and (place - position).abs() <= 3 {
      to.ticks_to_land(place) <= from.ticks_to_land(place) - 0.98
    }
  }
}
