// Moves times from one frame rate to another, so that each stays on its picture.

import ./spec/mix { is_in_order }
import ./spec/retime_rules { is_crowded_out, is_moved, is_old_line, is_old_target, is_retimed }
import ./track { Target }
import ./units { Tick, last_tick }

pub type FrameRate = Int where 1 <= it <= 10_000

pub data RateChange { old_rate: FrameRate, new_rate: FrameRate }

// The nearest millisecond, with a half rounding up. It may be past the end of time.
pub fn RateChange.scale(self, time: Tick) -> Int {
  claim -@new_rate <= 2 * (time * @old_rate - result * @new_rate) < @new_rate

  (2 * time * @old_rate + @new_rate) / (2 * @new_rate)
}

// Whether a mix would still end in time.
pub fn RateChange.fits(self, targets: [Target]) -> Bool {
  proved require is_in_order(targets)
  claim result == every target in targets { @scale(target.time) <= last_tick }

  last = targets.last() else return true
  @scale(last.time) <= last_tick
}

// Several targets may round to one millisecond, which only the first can have. The last then takes
// the next one if that's free, or else the line that leaves them would start from the wrong level,
// and a cut would become a fade. The rest are dropped, since pushing them along adds up to a delay.
pub fn retime_targets(targets: [Target], change: RateChange) -> List<Target> {
  proved require targets.size > 0 and is_in_order(targets) and change.fits(targets)
  claim result.size > 0 and is_in_order(result)
  claim is_retimed(targets, result, change)

  var moved = List<Target>()
  moved.reserve(targets.size)
  for at, target in targets {
    invariant moved.size <= at and (at == 0 or moved.size > 0) and is_in_order(moved)
    invariant at == 0 or has_reached(targets, at, moved[moved.size - 1], change)
    invariant at == 0 or is_moved(targets[0], moved[0], change, slack: 0)
    invariant every done in moved { is_old_target(targets, done, change) }
    invariant every to in 1..moved.size { is_old_line(targets, moved[to - 1], moved[to], change) }
    invariant every done in 0..at {
      is_crowded_out(targets, done, change)
        or any kept in moved { is_moved(targets[done], kept, change, slack: 0) }
    }

    invariant if every done in 0..at { not is_crowded_out(targets, done, change) } {
      moved.size == at
        and every done in 0..at { is_moved(targets[done], moved[done], change, slack: 0) }
    }

    proof keeps_order(change, targets[max(at - 1, 0)].time, target.time)
    time = change.scale(target.time)
    if at == 0 or change.scale(targets[at - 1].time) < time {
      moved.push(moved_to(target, time))
    } else if at == targets.size - 1 or change.scale(targets[at + 1].time) > time + 1 {
      moved.push(moved_to(target, time + 1))
    }
  }

  moved
}

// A plain guard here would make `stet add` prove the whole package, which takes over a minute.
fn moved_to(target: Target, time: Int) -> Target {
  proved require 0 <= time <= last_tick

  Target { ..target, time: Tick.of(time) else panic("a retimed mix ends in time") }
}

// Whether this could be the latest target that was kept, of the first `count`.
spec fn has_reached(targets: [Target], count: Int, latest: Target, change: RateChange) -> Bool {
  if count < 1 or count > targets.size { return false }
  (source, time) = (targets[count - 1], change.scale(targets[count - 1].time))
  if count == targets.size or change.scale(targets[count].time) > time + 1 {
    is_moved(source, latest, change, slack: 1)
  } else {
    latest.time == time
  }
}

// Only a shrinking mix can crowd, and that leaves a millisecond to spare at the end of time.
proof fn keeps_order(change: RateChange, earlier: Tick, later: Tick) {
  require earlier <= later
  claim change.scale(earlier) <= change.scale(later)
  claim if earlier < later and change.scale(earlier) == change.scale(later) {
    change.scale(later) < last_tick
  }
}
