// One slider's part of the mix: timed targets, joined by straight lines.

import ./spec/mix {
  is_extended, is_in_order, is_on_mix, is_too_early, level_at, level_between, level_is_on_line,
}
import ./units { Position, Tick }

// A glide trails what it aims at by this many ticks, so it aims this far ahead.
pub const lead_ticks = 32

pub data Target { time: Tick, position: Position }

// A target was refused, because it wasn't later than the one before it.
pub data OutOfOrder { time: Tick, latest: Tick }

pub OutOfOrder is Shown {
  fn text(self) -> Text {
    "a target at tick {@time} can't follow the one at tick {@latest}"
  }
}

// Where the mix has a slider now, and where it'll have it in `lead_ticks`.
pub data Goal { now: Position, ahead: Position }

pub type Track {
  pub readonly targets: List<Target> = [],
  current: Size = 0,  // The targets that begin the lines that the goal's two times are on.
  ahead: Size = 0,
} where max(current, ahead) < max(targets.size, 1)
  claim is_in_order(@targets)

pub fn Track.new() -> Track { Track {} }

// Whether its cursors are where a goal for this time, and any targets added since, would leave
// them.
pub spec fn Track.is_at(self, time: Int) -> Bool {
  (@current == 0 or @targets[@current].time <= time)
    and (@ahead == 0 or @targets[@ahead].time <= time + lead_ticks)
    and every at in min(@current, @ahead) + 1..@targets.size { @targets[at].time > time }
}

pub fn Track.add(edit self, target: Target, now: Tick) fails OutOfOrder {
  proved require @is_at(now)
  claim @is_at(now)
  claim fails == is_too_early(old @targets, target)
  claim if fails { self == old self } else { is_extended(old @targets, @targets, target, now) }

  if edit @targets.last() is some(latest) {
    if target.time <= latest.time { fail OutOfOrder { time: target.time, latest: latest.time } }

    // If the mix has run out, the new line starts now. From the old time, it would start with a
    // jump.
    latest.time = max(latest.time, now)
  }

  if target.time <= now {
    @clear()
  } else if @current > @targets.size / 2 {
    @targets.remove_range(0, @current)
    (@current, @ahead) = (0, 0)
  }

  @targets.push(target)
}

pub fn Track.clear(edit self) {
  @targets.clear()
  (@current, @ahead) = (0, 0)
}

// Returns none if there are no targets.
pub fn Track.goal(edit self, now: Tick) -> Goal? {
  proved require @is_at(now - 1)
  claim @is_at(now)
  claim @targets == old @targets
  claim is_on_mix(@targets, now, result?.now)
  claim is_on_mix(@targets, now + lead_ticks, result?.ahead)

  if @targets.is_empty() { return none }
  Goal {
    now: position_at(@targets, edit @current, now),
    ahead: position_at(@targets, edit @ahead, now + lead_ticks),
  }
}

pub fn position_at(targets: [Target], edit cursor: Size, time: Int) -> Position {
  require cursor < targets.size
  proved require is_in_order(targets) and (cursor == 0 or targets[cursor].time <= time)
  proved require every at in cursor + 1..targets.size { targets[at].time >= time - lead_ticks }
  claim cursor < targets.size
  claim every at in cursor + 1..targets.size { targets[at].time > time }
  claim cursor <= old cursor + 33  // So a tick takes no longer for a longer mix.
  claim cursor == 0 or targets[cursor].time <= time
  claim is_on_mix(targets, time, result)
  claim result == level_at(targets, time)

  while cursor + 1 < targets.size and targets[cursor + 1].time <= time {
    invariant cursor == old cursor or targets[cursor].time >= time - 33 + cursor - old cursor

    cursor += 1
  }

  from = targets[cursor]
  proof level_is_on_line(targets, if time < from.time { 0 } else { cursor + 1 }, time)
  to = targets.get(cursor + 1) else return from.position
  if time <= from.time { return from.position }
  position_between(from, to, time)
}

pub fn position_between(from: Target, to: Target, time: Int) -> Position {
  require from.time <= time < to.time
  claim result == level_between(from, to, time)

  from.position + (to.position - from.position) * (time - from.time) / (to.time - from.time)
}
