// One slider's part of the mix: timed targets, joined by straight lines.

import ./units { Position, Tick }

// A glide trails what it aims at by this many ticks, so it aims this far ahead.
pub const lead_ticks = 32

pub data Target { time: Tick, position: Position }

// A target was refused, because it wasn't later than the one before it.
pub data OutOfOrder { time: Tick, latest: Tick }

pub OutOfOrder is Shown {
  fn text(self) -> Text {
    "a target at tick {@time} can't follow the one at tick {@latest}"
  }
}

// Where the mix has a slider now, and where it'll have it in `lead_ticks`.
pub data Goal { now: Position, ahead: Position }

pub type Track {
  targets: List<Target> = [],
  current: Size = 0,  // The targets that begin the lines that the goal's two times are on.
  ahead: Size = 0,
}
  claim max(@current, @ahead) < max(@targets.size, 1)

pub fn Track.new() -> Track { Track {} }

pub fn Track.add(edit self, target: Target, now: Tick) fails OutOfOrder {
  if edit @targets.last() is some(latest) {
    if target.time <= latest.time { fail OutOfOrder { time: target.time, latest: latest.time } }

    // If the mix has run out, the new line starts now. From the old time, it would start with a
    // jump.
    latest.time = max(latest.time, now)
  }

  if target.time <= now {
    @clear()
  } else if @current > @targets.size / 2 {
    @targets.remove_range(0, @current)
    (@current, @ahead) = (0, 0)
  }

  @targets.push(target)
}

pub fn Track.clear(edit self) {
  @targets.clear()
  (@current, @ahead) = (0, 0)
}

// Returns none if there are no targets. The time mustn't go back from one call to the next.
pub fn Track.goal(edit self, now: Tick) -> Goal? {
  if @targets.is_empty() { return none }
  Goal {
    now: position_at(@targets, edit @current, now),
    ahead: position_at(@targets, edit @ahead, now + lead_ticks),
  }
}

fn position_at(targets: [Target], edit cursor: Size, time: Int) -> Position {
  require cursor < targets.size
  claim cursor < targets.size

  while cursor + 1 < targets.size and targets[cursor + 1].time <= time { cursor += 1 }

  from = targets[cursor]
  to = targets.get(cursor + 1) else return from.position
  if time <= from.time { return from.position }
  from.position + (to.position - from.position) * (time - from.time) / (to.time - from.time)
}
