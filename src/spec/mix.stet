// What a list of targets means, for the claims. None of this runs.

import ../track { Target }
import ../units { Position }

pub spec fn is_in_order(targets: [Target]) -> Bool {
  every later in 0..targets.size {
    every earlier in 0..later { targets[earlier].time < targets[later].time }
  }
}

pub spec fn is_too_early(targets: [Target], target: Target) -> Bool {
  targets.last() is some(latest) and target.time <= latest.time
}

// Whether `after` is the mix `before` with a target added at the time `now`. If the mix had run
// out, its last target is put off until now. Lines that are over may be forgotten.
pub spec fn is_extended(before: [Target], after: [Target], added: Target, now: Int) -> Bool {
  forgotten = before.size + 1 - after.size
  after.last() == added
    and (forgotten == 0 or (forgotten > 0 and after[0].time <= now))
    and every at in 0..after.size - 1 {
      given = before[forgotten + at]
      after[at].position == given.position
        and after[at].time == if at == after.size - 2 { max(given.time, now) } else { given.time }
    }
}

// Whether the targets put a slider at this position at this time.
pub spec fn is_on_mix(targets: [Target], time: Int, position: Position?) -> Bool {
  if targets.is_empty() { return position is none }
  wanted = position else return false
  (first, last) = (targets[0], targets[targets.size - 1])
  (time > first.time or wanted == first.position)
    and (time < last.time or wanted == last.position)
    and every at in 1..targets.size {
      (from, to) = (targets[at - 1], targets[at])
      if from.time <= time < to.time { is_on_line(from, to, time, wanted) }
    }
}

// Whether it's less than a count from the straight line.
spec fn is_on_line(from: Target, to: Target, time: Int, position: Int) -> Bool {
  weighted = from.position * (to.time - time) + to.position * (time - from.time)
  (position * (to.time - from.time) - weighted).abs() < to.time - from.time
}

// The very count that a stored mix plays at this time. `is_on_mix` allows for any rounding.
pub spec fn level_at(targets: [Target], time: Int) -> Int {
  opaque

  passed = passed_count(targets, time)
  if targets.is_empty() { return 0 }
  if passed == 0 { return targets[0].position }
  if passed == targets.size { return targets[passed - 1].position }
  level_between(targets[passed - 1], targets[passed], time)
}

pub spec fn level_between(from: Target, to: Target, time: Int) -> Int {
  opaque

  if time <= from.time or to.time <= from.time { return from.position }
  from.position + (to.position - from.position) * (time - from.time) / (to.time - from.time)
}

// How many targets are no later than this time.
pub spec fn passed_count(targets: [Target], time: Int) -> Int {
  claim has_passed(targets, result, time)

  last = targets.last() else return 0
  if last.time <= time { targets.size } else { passed_count(targets[..targets.size - 1], time) }
}

pub spec fn has_passed(targets: [Target], count: Int, time: Int) -> Bool {
  0 <= count <= targets.size
    and (count == 0 or targets[count - 1].time <= time)
    and (count == targets.size or time < targets[count].time)
}

pub proof fn level_is_on_line(targets: [Target], passed: Int, time: Int) {
  require targets.size > 0, is_in_order(targets), has_passed(targets, passed, time)
  claim level_at(targets, time)
    == if passed == 0 {
      targets[0].position
    } else if passed == targets.size {
      targets[passed - 1].position
    } else {
      level_between(targets[passed - 1], targets[passed], time)
    }
}

// Whether the mix is at this position all through these times.
pub spec fn stands_at(targets: [Target], position: Position, from: Int, to: Int) -> Bool {
  every time in from..=to {
    every other: Position? {
      if is_on_mix(targets, time, other) { other == position }
    }
  }
}
