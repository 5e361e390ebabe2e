// What a pass's written points mean, for the claims. None of this runs.

import ../draft { Written }
import ../track { Target }
import ./mix { level_at, level_between }

// Whether the points are in order, and make whole stretches that leave this mix and come back to
// it.
pub spec fn is_draft_of(targets: [Target], points: [Written]) -> Bool {
  (points.is_empty() or points[points.size - 1].ends_return)
    and every later in 0..points.size {
      every earlier in 0..later { points[earlier].target.time < points[later].target.time }
    }
    and every at in 0..points.size {
      if at == 0 or points[at - 1].ends_return or points[at].ends_return {
        is_taken_from(targets, points[at].target)
      }
    }
}

pub spec fn is_taken_from(targets: [Target], point: Target) -> Bool {
  point.position == level_at(targets, point.time)
}

pub spec fn ends_with_stretch(points: [Written]) -> Bool {
  points.size >= 3
    and points[points.size - 1].ends_return
    and not points[points.size - 2].ends_return
    and not points[points.size - 3].ends_return
}

pub spec fn ending(latest: Target, return_end: Target) -> [Written] {
  [Written { target: latest }, Written { target: return_end, ends_return: true }]
}

// How many points are left before a join at this time, which is no earlier than the latest return.
pub spec fn kept_count(points: [Written], time: Int) -> Int {
  if points.size < 2 or time > points[points.size - 1].target.time { return points.size }
  if time == points[points.size - 2].target.time { points.size - 2 } else { points.size - 1 }
}

// The mix as these points leave it, from the start of their latest return onward.
pub spec fn drafted_level(targets: [Target], points: [Written], time: Int) -> Int {
  if points.size < 2 or time >= points[points.size - 1].target.time {
    return level_at(targets, time)
  }

  level_between(points[points.size - 2].target, points[points.size - 1].target, time)
}

// Whether `after` plays the written lines in each stretch, and is within a count of `before` at any
// other time.
pub spec fn is_spliced(before: [Target], points: [Written], after: [Target]) -> Bool {
  opaque

  every time: Int {
    is_kept_or_written(before, points, time, level_at(after, time))
  }
}

pub spec fn is_kept_or_written(before: [Target], points: [Written], time: Int, level: Int) -> Bool {
  opaque

  (is_in_stretch(points, time) or (level - level_at(before, time)).abs() <= 1)
    and every at in 1..points.size {
      if is_on_written_line(points, at, time) {
        level == level_between(points[at - 1].target, points[at].target, time)
      }
    }
}

// A stretch lasts from its join to the end of its return.
pub spec fn is_in_stretch(points: [Written], time: Int) -> Bool {
  any at in 1..points.size { is_on_written_line(points, at, time) }
}

pub spec fn is_on_written_line(points: [Written], at: Int, time: Int) -> Bool {
  0 < at < points.size
    and not points[at - 1].ends_return
    and points[at - 1].target.time <= time < points[at].target.time
}
