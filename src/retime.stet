// Moves times from one frame rate to another, so that each stays on its picture.

import ./mix { is_in_order }
import ./track { Target }
import ./units { Tick, last_tick }

pub type FrameRate = Int where 1 <= it <= 10_000

pub data RateChange { old_rate: FrameRate, new_rate: FrameRate }

// The nearest millisecond, with a half rounding up. It may be past the end of time.
pub fn RateChange.scale(self, time: Tick) -> Int {
  (2 * time * @old_rate + @new_rate) / (2 * @new_rate)
}

// Whether a mix would still end in time.
pub fn RateChange.fits(self, targets: [Target]) -> Bool {
  last = targets.last() else return true
  @scale(last.time) <= last_tick
}

// Several targets may round to one millisecond, which only the first can have. The last then takes
// the next one if that's free, or else the line that leaves them would start from the wrong level,
// and a cut would become a fade. The rest are dropped, since pushing them along adds up to a delay.
pub fn retime_targets(targets: [Target], change: RateChange) -> List<Target> {
  proved require is_in_order(targets) and change.fits(targets)

  var moved = List<Target>()
  moved.reserve(targets.size)
  for at, target in targets {
    time = change.scale(target.time)
    if at == 0 or change.scale(targets[at - 1].time) < time {
      moved.push(Target { ..target, time })
    } else if at == targets.size - 1 or change.scale(targets[at + 1].time) > time + 1 {
      moved.push(Target { ..target, time: time + 1 })
    }
  }

  moved
}
