// The rules that take many ticks to state. Each of these runs the real driver, from any state that
// it can be in, and is proved to return true. A session holds each tick's readings.

import ./faders { Driver, Position, Reading, SliderIndex, slider_count }
import ./src/proofs/anchors {
  is_left_at, is_renewed_in_time, is_seen_to_stop, keeps_watching, sees_stop,
}
import ./src/proofs/coasting { Course, is_coasting, is_watched, stops_or_slows }
import ./src/proofs/unmoved { is_unmoved, stays_unmoved }
import ./src/spec/mix { level_at, stands_at }
import ./src/spec/rules { lands, nears_rest }
import ./src/units { last_tick }

// However long a slider coasts once its power is cut, it makes no edit.
pub fn coasting_makes_no_edit(
  edit driver: Driver,
  slider: SliderIndex,
  last_powered: [Reading; slider_count],
  session: [[Reading; slider_count]],
  course: Course,
) -> Bool {
  proved require is_coasting(course.places) and course.places.size == session.size
  claim result

  if driver.tick(last_powered)[slider].power == 0 { return true }

  for at, readings in session {
    invariant is_watched(driver.channel(slider), course, at)

    proof stops_or_slows(course.places, at)

    response = driver.tick(readings)[slider]
    if not course.reads_as(at, driver.position(slider)) { return true }
    if response.hand_edit is not none { return false }
    if response.power != 0 { return true }
  }

  true
}

// A slider that has arrived comes to rest, whatever it was in the middle of. For one second, this
// one stays near one place, within tolerance of a mix that stands still.
pub fn arrived_slider_rests(
  edit driver: Driver,
  slider: SliderIndex,
  session: [[Reading; slider_count]],
  place: Position,
  target: Position,
) -> Bool {
  proved require session.size == 1000
  proved require stands_still(driver, slider, target, 1032)
  claim result

  // The count can only begin once no hold-up can still show.
  for at, readings in session[..3] {
    invariant driver.now == old driver.now + at and driver.hold_up_ticks_left() <= 3 - at
    invariant has_same_mix(driver, old driver, slider)

    _ = driver.tick(readings)
  }

  var power = 0
  for at, readings in session[3..] {
    invariant driver.now == old driver.now + 3 + at and driver.hold_up_ticks_left() == 0
    invariant has_same_mix(driver, old driver, slider)
    invariant if driver.channel(slider).servo.is_resting() {
      power == 0
    } else {
      driver.channel(slider).servo.ticks_to_rest(place) <= 971.0 - 0.975 * F64(at)
    }

    spec before = driver.channel(slider)
    power = driver.tick(readings)[slider].power
    if not is_near(driver, slider, place, 12) { return true }
    if not is_near(driver, slider, target, driver.settings.tolerance) { return true }

    spec after = driver.channel(slider)
    prove stands_still(driver, slider, target, 32)
    prove after.target == target and after.target_ahead == target
    prove nears_rest(before.servo, after.servo, after.position else 0)
    prove if before.servo.is_resting() { after.servo.is_resting() }
    proof stays_on_time(
      before.servo.ticks_to_rest(place),
      after.servo.ticks_to_rest(place),
      971.0,
      at,
    )
  }

  prove driver.channel(slider).servo.is_resting()
  power == 0
}

// A slider that's resting away from the mix, with no hand on it, is powered toward it within 75 ms.
pub fn stray_slider_sets_off(
  edit driver: Driver,
  slider: SliderIndex,
  session: [[Reading; slider_count]],
  place: Position,
  target: Position,
) -> Bool {
  proved require session.size == 75 and (target - place).abs() > driver.settings.tolerance + 7
  proved require stands_still(driver, slider, target, 107)
  proved require driver.channel(slider).servo.is_resting() and not driver.is_held(slider)
  claim result

  for at, readings in session {
    invariant driver.now == old driver.now + at and driver.settings == old driver.settings
    invariant has_same_mix(driver, old driver, slider)
    invariant driver.channel(slider).servo.is_resting() and not driver.is_held(slider)
    invariant driver.channel(slider).servo.ticks_to_land(place) <= 72.0 - 0.975 * F64(at)

    spec before = driver.channel(slider).servo
    power = driver.tick(readings)[slider].power
    if driver.is_held(slider) or not is_near(driver, slider, place, 3) { return true }

    spec after = driver.channel(slider)
    prove after.target == target and after.target_ahead == target
    if power != 0 { return (power > 0) == (target > place) }

    prove lands(before, after.servo, after.position else 0)
    proof stays_on_time(before.ticks_to_land(place), after.servo.ticks_to_land(place), 72.0, at)
  }

  false
}

// Once a slider has stood still for 65 ms or more since a move, it can't be moved 13 counts without
// a gesture. A glove has to do that in under 900 ms. A bare finger can take as long as it likes,
// even if the touch keeps dropping out.
pub fn moved_slider_makes_edit(
  edit driver: Driver,
  slider: SliderIndex,
  session: [[Reading; slider_count]],
  place: Position,
  later: [[Reading; slider_count]],
) -> Bool {
  proved require session.size >= 65 and driver.channel(slider).servo.power != 0
  claim result

  for at, readings in session {
    invariant is_seen_to_stop(driver.channel(slider), place, at)

    spec (before, may_show_hold_up) = (driver.channel(slider), driver.hold_up_ticks_left() > 0)
    response = driver.tick(readings)[slider]
    proof sees_stop(before, driver.channel(slider), response, may_show_hold_up, place, at)
    if response.power != 0 or not is_near(driver, slider, place, 4) { return true }
  }

  var ticks_left = 900
  for readings in later {
    invariant 1 < ticks_left <= 900 and is_left_at(driver.channel(slider), place, ticks_left)

    was_held = driver.is_held(slider)
    spec (before, may_show_hold_up) = (driver.channel(slider), driver.hold_up_ticks_left() > 0)
    response = driver.tick(readings)[slider]
    spec after = driver.channel(slider)
    proof keeps_watching(
      before,
      after,
      readings[slider],
      driver.settings,
      response,
      may_show_hold_up,
      place,
      ticks_left,
    )
    if response.hand_edit?.kind == :start { return true }

    // When a hold ends, the driver measures afresh from where the hand left the slider.
    if was_held and not driver.is_held(slider) { return true }
    if not is_near(driver, slider, place, 12) { return false }

    ticks_left = if driver.is_touched(slider) { 900 } else { ticks_left - 1 }
    if response.power != 0 or ticks_left == 1 { return true }
  }

  true
}

// An untouched slider that has stood still for 2 s never starts a gesture, whatever moved it
// before.
pub fn still_slider_starts_no_gesture(
  edit driver: Driver,
  slider: SliderIndex,
  session: [[Reading; slider_count]],
  place: Position,
) -> Bool {
  claim result

  for at, readings in session {
    invariant is_renewed_in_time(driver.channel(slider), place, at)

    response = driver.tick(readings)[slider]
    if driver.is_touched(slider) or not is_near(driver, slider, place, 4) { return true }

    // This leaves 100 ms for the filter, and for ticks that are held up.
    if at >= 1900 and response.hand_edit?.kind == :start { return false }
  }

  true
}

// With no touch and no gesture, a pass leaves a slider's mix identical, however the slider jams and
// whatever happens to the others.
pub fn pass_without_hand_changes_nothing(
  edit driver: Driver,
  slider: SliderIndex,
  session: [[Reading; slider_count]],
) -> Bool {
  proved require not driver.is_playing and not driver.is_held(slider)
  claim result

  before = copy driver
  driver.play()
  for readings in session {
    invariant driver.stored_mix(slider) == (old driver).stored_mix(slider)
    invariant driver.channel(slider).written().is_empty()
      and not driver.channel(slider).is_writing()
    invariant not driver.channel(slider).hand.is_touching
    invariant not driver.channel(slider).recorder.is_recording()

    if readings[slider].capacitance >= driver.settings.touch_capacitance { return true }
    if driver.tick(readings)[slider].hand_edit is not none { return true }
  }

  driver.stop()
  driver.stored_mix(slider) == before.stored_mix(slider)
}

// Whatever came before a pass, it leaves a slider's mix identical if only the motor moves it. This
// one isn't touched, and stands at one of these places from the end of each move to the next.
pub fn pass_with_only_motor_changes_nothing(
  edit driver: Driver,
  slider: SliderIndex,
  session: [[Reading; slider_count]],
  places: [Position],
) -> Bool {
  proved require not driver.is_playing and places.size == session.size + 1
  claim result

  before = copy driver
  driver.play()
  var place = places[0]
  for at, readings in session {
    invariant driver.stored_mix(slider) == (old driver).stored_mix(slider)
    invariant driver.channel(slider).written().is_empty()
      and not driver.channel(slider).is_writing()
    invariant driver.is_playing and is_unmoved(driver.channel(slider), place)

    spec (was, from) = (driver.channel(slider), place)
    spec is_advancing = driver.playhead < last_tick
    if driver.may_be_moved_by_motor(slider) { place = places[at + 1] }
    response = driver.tick(readings)[slider]
    if driver.is_touched(slider) { return true }
    if driver.position(slider) is not none and not is_near(driver, slider, place, 4) { return true }
    proof stays_unmoved(
      was,
      driver.channel(slider),
      readings[slider],
      response,
      is_advancing,
      from,
      place,
    )
  }

  driver.stop()
  driver.stored_mix(slider) == before.stored_mix(slider)
}

// If a pass wrote anything, it can be undone, and every mix is then exactly as it was.
pub fn undo_restores_every_mix(edit driver: Driver, session: [[Reading; slider_count]]) -> Bool {
  proved require not driver.is_playing
  claim result

  before = copy driver
  driver.play()
  for readings in session {
    invariant every slider in 0..slider_count {
      driver.stored_mix(slider) == (old driver).stored_mix(slider)
    }

    _ = driver.tick(readings)
  }

  has_written = driver.has_written()
  driver.stop()
  if has_written {
    driver.undo() catch _ { return false }
  }

  every slider in 0..slider_count { driver.stored_mix(slider) == before.stored_mix(slider) }
}

// Whether a streamed mix stays at this target for this long, or a stored one is stopped there.
spec fn stands_still(driver: Driver, slider: SliderIndex, target: Position, ticks: Int) -> Bool {
  if driver.stored_mix(slider) is some(targets) {
    not driver.is_playing and level_at(targets, driver.playhead) == target
  } else {
    stands_at(driver.targets(slider), target, driver.now, driver.now + ticks)
  }
}

spec fn has_same_mix(driver: Driver, before: Driver, slider: SliderIndex) -> Bool {
  driver.targets(slider) == before.targets(slider)
    and driver.stored_mix(slider) == before.stored_mix(slider)
    and driver.is_playing == before.is_playing
    and (driver.is_playing or driver.playhead == before.playhead)
}

fn is_near(driver: Driver, slider: SliderIndex, place: Position, distance: Int) -> Bool {
  driver.position(slider) is some(position) and (position - place).abs() <= distance
}

proof fn stays_on_time(left: F64, next: F64, allowed: F64, at: Int) {
  require 0.0 <= left <= 1000.0, 0.0 <= next <= 1000.0, 0.0 <= allowed <= 1000.0, 0 <= at <= 1000
  claim if left <= allowed - 0.975 * F64(at) and next <= left - 0.98 {
    next <= allowed - 0.975 * F64(at + 1)
  }
}
