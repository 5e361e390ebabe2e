// A mix that's kept, and read at the playhead. Only placing the playhead searches it.

import ./settings { ReturnTime }
import ./spec/mix { is_in_order, is_on_mix, level_at }
import ./track { OutOfOrder, Target, lead_ticks, position_at }
import ./units { Position, Tick, last_tick }

// The mix's level at some time, and the target that begins the line that it's on.
data Cursor { index: Size, level: Position }

fn Cursor.new(targets: [Target], time: Int) -> Cursor {
  proved require targets.size > 0 and is_in_order(targets)
  claim result.is_at(targets, time)

  if targets.is_empty() { panic("a stored mix has a target") }
  var index: Size = max(targets.partition_point(target => target.time <= time) - 1, 0)
  level = position_at(targets, edit index, time)
  Cursor { index, level }
}

fn Cursor.advance(edit self, targets: [Target], time: Int) {
  proved require is_in_order(targets) and @is_at(targets, time - 1)
  claim @is_at(targets, time)

  if @index >= targets.size { panic("a cursor is on its mix") }
  @level = position_at(targets, edit @index, time)
}

spec fn Cursor.is_at(self, targets: [Target], time: Int) -> Bool {
  @index < targets.size
    and (@index == 0 or targets[@index].time <= time)
    and every at in @index + 1..targets.size { targets[at].time > time }
    and is_on_mix(targets, time, @level)
    and @level == level_at(targets, time)
}

pub type StoredMix {
  pub readonly targets: List<Target>,
  pub readonly time: Tick,
  pub readonly return_time: ReturnTime,
  now: Cursor,
  ahead: Cursor,
  after_return: Cursor,
}
  claim is_in_order(@targets)
  claim @now.is_at(@targets, @time) and @ahead.is_at(@targets, @time + lead_ticks)
  claim @after_return.is_at(@targets, @time + @return_time)

pub fn check_order(targets: [Target]) fails OutOfOrder {
  claim succeeds == is_in_order(targets)

  for at in 1..targets.size {
    (latest, time) = (targets[at - 1].time, targets[at].time)
    if time <= latest { fail OutOfOrder { time, latest } }
  }
}

pub fn StoredMix.new(take targets: List<Target>, time: Tick, return_time: ReturnTime) -> StoredMix {
  proved require targets.size > 0 and is_in_order(targets)
  claim result.targets == targets and result.time == time and result.return_time == return_time

  (now, ahead) = (Cursor(targets, time), Cursor(targets, time + lead_ticks))
  after_return = Cursor(targets, time + return_time)
  StoredMix { targets, time, return_time, now, ahead, after_return }
}

pub fn StoredMix.locate(edit self, time: Tick) {
  self = StoredMix(@targets.take(), time, @return_time)
}

// Moves on by a millisecond.
pub fn StoredMix.advance(edit self) {
  proved require @time < last_tick

  @time = Tick.of(@time + 1) else panic("the playhead stays at the end of time")
  @now.advance(@targets, @time)
  @ahead.advance(@targets, @time + lead_ticks)
  @after_return.advance(@targets, @time + @return_time)
}

pub fn StoredMix.level(self) -> Position { @now.level }

pub fn StoredMix.level_ahead(self) -> Position { @ahead.level }

// Where a return that began now would end, or none if that's after the end of time.
pub fn StoredMix.return_end(self) -> Target? {
  Target { time: try Tick.of(@time + @return_time), position: @after_return.level }
}
