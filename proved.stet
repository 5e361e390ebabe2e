// The rules that take many ticks to state. Each of these runs the real driver, from any state that
// it can be in, and is proved to return true. A session holds each tick's readings.

import ./faders { Driver, Reading, SliderIndex, slider_count }
import ./src/physics { Course, is_coasting, is_watched, stops_or_slows }

// However long a slider coasts once its power is cut, it makes no edit.
pub fn coasting_makes_no_edit(
  edit driver: Driver,
  slider: SliderIndex,
  last_powered: [Reading; slider_count],
  session: [[Reading; slider_count]],
  course: Course,
) -> Bool {
  proved require is_coasting(course.places) and course.places.size == session.size
  claim result

  if driver.tick(last_powered)[slider].power == 0 { return true }

  for at, readings in session {
    invariant is_watched(driver.channel(slider), course, at)

    proof stops_or_slows(course.places, at)

    response = driver.tick(readings)[slider]
    if not course.reads_as(at, driver.position(slider)) { return true }
    if response.hand_edit is not none { return false }
    if response.power != 0 { return true }
  }

  true
}
