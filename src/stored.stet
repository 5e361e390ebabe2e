// A mix that's kept, and read at the playhead. Only placing the playhead searches it.

import ./mix { is_in_order, is_on_mix }
import ./track { Goal, OutOfOrder, Target, lead_ticks, position_at }
import ./units { Position, Tick, last_tick }

// The mix's level at some time, and the target that begins the line that it's on.
data Cursor { index: Size, level: Position }

fn Cursor.new(targets: [Target], time: Int) -> Cursor {
  proved require targets.size > 0 and is_in_order(targets)
  claim result.is_at(targets, time)

  var index: Size = max(targets.partition_point(target => target.time <= time) - 1, 0)
  level = position_at(targets, edit index, time)
  Cursor { index, level }
}

fn Cursor.advance(edit self, targets: [Target], time: Int) {
  proved require is_in_order(targets) and @is_at(targets, time - 1)
  claim @is_at(targets, time)

  @level = position_at(targets, edit @index, time)
}

spec fn Cursor.is_at(self, targets: [Target], time: Int) -> Bool {
  @index < targets.size
    and (@index == 0 or targets[@index].time <= time)
    and every at in @index + 1..targets.size { targets[at].time > time }
    and is_on_mix(targets, time, @level)
}

pub type StoredMix {
  pub readonly targets: List<Target>,
  pub readonly time: Tick,
  now: Cursor,
  ahead: Cursor,
}
  claim is_in_order(@targets)
  claim @now.is_at(@targets, @time) and @ahead.is_at(@targets, @time + lead_ticks)

pub fn check_order(targets: [Target]) fails OutOfOrder {
  claim succeeds == is_in_order(targets)

  for at in 1..targets.size {
    invariant is_in_order(targets[..at])

    (latest, time) = (targets[at - 1].time, targets[at].time)
    if time <= latest { fail OutOfOrder { time, latest } }
  }
}

pub fn StoredMix.new(take targets: List<Target>, time: Tick) -> StoredMix {
  proved require targets.size > 0 and is_in_order(targets)

  (now, ahead) = (Cursor(targets, time), Cursor(targets, time + lead_ticks))
  StoredMix { targets, time, now, ahead }
}

pub fn StoredMix.locate(edit self, time: Tick) {
  (@time, @now, @ahead) = (time, Cursor(@targets, time), Cursor(@targets, time + lead_ticks))
}

// Moves on by a millisecond.
pub fn StoredMix.advance(edit self) {
  proved require @time < last_tick

  @time += 1
  @now.advance(@targets, @time)
  @ahead.advance(@targets, @time + lead_ticks)
}

pub fn StoredMix.goal(self, is_playing: Bool) -> Goal {
  Goal { now: @now.level, ahead: if is_playing { @ahead.level } else { @now.level } }
}
