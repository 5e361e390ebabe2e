// The rules that a pass is proved to keep, for one slider's stored mix. None of this runs.

import ../automation { Automation, Grip, Mode }
import ../pass_watch { PassWatch }
import ../recorder { Point, is_straight }
import ../units { Position, last_tick }
import ./mix { is_on_mix, level_at }
import ./stretches { drafted_level, is_spliced }

// A tick leaves the mix alone. The slider follows that, or the return that has been written over
// it.
pub spec fn plays_mix(
  before: Automation,
  after: Automation,
  is_advancing: Bool,
  now: Position?,
  ahead: Position?,
) -> Bool {
  opaque

  (targets, points, time) = (after.mix.targets, after.draft.points(), after.mix.time)
  lead = if is_advancing and not after.is_writing() { 32 } else { 0 }
  has_same_limits(before, after)
    and targets == before.mix.targets
    and identical(after.earlier, before.earlier)
    and time == before.mix.time + Int(is_advancing)
    and (is_advancing or identical(after, before))
    and now is some(level)
    and level == drafted_level(targets, points, time)
    and ahead is some(next)
    and next == drafted_level(targets, points, time + lead)
    and (after.has_written() or is_on_mix(targets, time, now))
}

spec fn has_same_limits(before: Automation, after: Automation) -> Bool {
  after.mix.return_time == before.mix.return_time
    and after.draft.room.size == before.draft.room.size
}

// A slider is disturbed once it's touched in a pass, or is more than 8 counts from where it first
// stood in it. That's where it was in the first tick, unless it was moving.
pub spec fn watches_pass(from: PassWatch, to: PassWatch, grip: Grip) -> Bool {
  if grip.is_touching { return to is :disturbed }
  match from {
    :starting => if grip.is_moving {
      to is :running_on(_)
    } else {
      to == :standing_at(grip.position)
    }
    :running_on(_) => to is :running_on(_) or to == :standing_at(grip.position)
    :standing_at(place) => if (grip.position - place).abs() > 8 {
      to is :disturbed
    } else {
      to == from
    }
    :disturbed => to is :disturbed
  }
}

// What a tick has to write, if there's room.
spec type Due = nothing | new_stretch | position | same_level

// A stretch goes on with each position, or with the same level while a hand only resists its
// return.
spec fn due_in(before: Automation, after: Automation, mode: Mode, grip: Grip) -> Due {
  if before.is_writing() { return :position }
  if before.is_keeping() {
    return if grip.is_in_control { :position } else { :same_level }
  }

  if resists_return(before, grip) { return :same_level }
  if may_begin(after, mode, grip) { :new_stretch } else { :nothing }
}

spec fn may_begin(after: Automation, mode: Mode, grip: Grip) -> Bool {
  mode != :read and grip.is_held and grip.is_in_control and after.watch is :disturbed
}

// Whether a hold with no touch and no movement begins during a return.
spec fn resists_return(before: Automation, grip: Grip) -> Bool {
  before.is_following()
    and grip.is_held
    and not (grip.is_touching or grip.is_in_control)
    and before.draft.points().last() is some(end)
    and before.mix.time < end.target.time
}

// Nothing is written, and no latch is set, until a hand is surely in control in a pass.
pub spec fn writes_only_for_hand(
  before: Automation,
  after: Automation,
  is_advancing: Bool,
  mode: Mode,
  grip: Grip,
) -> Bool {
  before.is_writing()
    or before.is_keeping()
    or resists_return(before, grip)
    or (is_advancing and may_begin(after, mode, grip))
    or (after.draft.points() == before.draft.points()
      and not after.is_writing()
      and not after.is_keeping())
}

// Once a hand is in control, every position is written until its hold ends, or in latch mode until
// the pass does, unless the room runs out. A return that's resisted gives way to the level that it
// began from, until that hold ends or a hand is in control again.
pub spec fn writes_by_mode(
  before: Automation,
  after: Automation,
  is_advancing: Bool,
  mode: Mode,
  grip: Grip,
) -> Bool {
  opaque

  (earlier, points) = (before.draft.points(), after.draft.points())
  if not is_advancing { return true }
  if before.is_out_of_room() { return after.is_out_of_room() and points == earlier }

  due = due_in(before, after, mode, grip)
  if after.is_out_of_room() { return points == earlier and lacks_room(after, due) }

  match due {
    :nothing => after.taken_at()
        == (if grip.is_held { join_time(before, grip) } else { after.mix.time })
      and after.was_touched() == (grip.is_held and (grip.is_touching or before.was_touched()))
    :new_stretch =>
      writes_position(after, mode, grip) and begins_stretch(before, after, join_time(before, grip))
    :position =>
      writes_position(after, mode, grip) and extends_stretch(before, after, grip.position)
    :same_level => after.is_keeping() == grip.is_held
      and after.is_following() == not grip.is_held
      and keeps_level(before, after)
  }
}

// A stretch takes three points to begin and one to go on, and its return has to end in time.
spec fn lacks_room(after: Automation, due: Due) -> Bool {
  needed = match due {
    :nothing => return false
    :new_stretch => 3
    :position | :same_level => 1
  }

  after.draft.points().size + needed > after.draft.room.size
    or after.mix.time + after.mix.return_time > last_tick
}

// The slider's position is the latest level, and writing goes on for as long as the mode says.
spec fn writes_position(after: Automation, mode: Mode, grip: Grip) -> Bool {
  after.is_writing() == (grip.is_held or mode == :latch)
    and (after.is_writing() or after.is_following())
    and after.taken_at() == after.mix.time
    and ends_with_return(after, grip.position)
}

// A hand took the slider just before its hold began, or just before it first touched in that hold.
spec fn join_time(before: Automation, grip: Grip) -> Int {
  if grip.is_touching and not before.was_touched() { before.mix.time } else { before.taken_at() }
}

// The latest level is the slider's position, and a line runs from it to the old mix.
spec fn ends_with_return(after: Automation, position: Position) -> Bool {
  points = after.draft.points()
  if points.size < 3 { return false }
  (latest, end) = (points[points.size - 2].target, points[points.size - 1].target)
  latest.time == after.mix.time
    and latest.position == position
    and end.time == latest.time + after.mix.return_time
    and end.position == level_at(after.mix.targets, end.time)
}

// A flat line runs from the last level that was written to the playhead, and the return from there.
// The slider's position has no part in it.
spec fn keeps_level(before: Automation, after: Automation) -> Bool {
  (earlier, points) = (before.draft.points(), after.draft.points())
  if earlier.size < 3 or not (earlier.size <= points.size <= earlier.size + 1) { return false }
  level = earlier[earlier.size - 2].target.position
  points[..points.size - 2] == earlier[..points.size - 2]
    and points[points.size - 3].target.position == level
    and ends_with_return(after, level)
}

// The join is on the mix as this pass had left it, and all that was written before the join stays.
spec fn begins_stretch(before: Automation, after: Automation, time: Int) -> Bool {
  (earlier, points) = (before.draft.points(), after.draft.points())
  kept = points.size - 3
  0 <= kept <= earlier.size
    and points[..kept] == earlier[..kept]
    and (kept == earlier.size or earlier[kept].target.time >= time)
    and points[kept].target.time == time
    and points[kept].target.position == drafted_level(before.mix.targets, earlier, time)
    and after.stroke().is_empty()
}

// The latest line either grows or bends, and passes within 8 counts of each position along it.
spec fn extends_stretch(before: Automation, after: Automation, position: Position) -> Bool {
  (earlier, points) = (before.draft.points(), after.draft.points())
  if points.size < 3 or not (earlier.size <= points.size <= earlier.size + 1) { return false }
  corner = points[points.size - 3].target
  start = Point { time: corner.time, position: corner.position }
  passed = if points.size == earlier.size { before.stroke() } else { [start] }
  stroke = passed + [Point { time: after.mix.time, position }]
  points[..points.size - 2] == earlier[..points.size - 2]
    and stroke[0] == start
    and is_straight(stroke)
    and (not after.is_writing() or after.stroke() == stroke)
}

// A stop puts the stretches into the mix. If any slider wrote, the old mix is what an undo
// restores.
pub spec fn keeps_pass(before: Automation, after: Automation, has_any_written: Bool) -> Bool {
  (was, mix) = (before.mix.targets, after.mix.targets)
  after.is_stopped()
    and has_same_limits(before, after)
    and after.mix.time == before.mix.time
    and after.is_out_of_room() == before.is_out_of_room()
    and if before.has_written() {
      is_spliced(was, before.draft.points(), mix)
        and mix.size <= was.size + before.draft.points().size
        and after.earlier is some(earlier)
        and earlier.targets == was
    } else {
      mix == was
        and if has_any_written {
          after.earlier is none
        } else {
          identical(after.earlier, before.earlier)
        }
    }
}
