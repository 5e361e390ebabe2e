// Why a splice leaves the rest of a mix within a count of what it was. None of this runs.

part of draft

// Whether a line may be part of the spliced mix.
spec fn is_sound_line(targets: [Target], points: [Written], from: Target, to: Target) -> Bool {
  opaque

  every time in from.time..to.time {
    is_kept_or_written(targets, points, time, level_between(from, to, time))
  }
}

spec fn is_sound(targets: [Target], points: [Written], spliced: [Target]) -> Bool {
  is_in_order(spliced)
    and (spliced.is_empty() or is_sound_start(targets, points, spliced[0]))
    and every at in 1..spliced.size { is_sound_line(targets, points, spliced[at - 1], spliced[at]) }
}

spec fn is_sound_start(targets: [Target], points: [Written], first: Target) -> Bool {
  targets.size > 0
    and first.position == targets[0].position
    and first.time <= targets[0].time
    and (points.is_empty() or first.time <= points[0].target.time)
}

spec fn is_inside(points: [Written], at: Int) -> Bool {
  0 < at <= points.size and not points[at - 1].ends_return
}

spec fn can_splice(targets: [Target], points: [Written]) -> Bool {
  targets.size > 0 and is_in_order(targets) and is_draft_of(targets, points)
}

// Whether the mix has been spliced up to this target and this point.
spec fn is_done_to(
  targets: [Target],
  points: [Written],
  spliced: [Target],
  next: Int,
  at: Int,
) -> Bool {
  opaque

  if not (0 <= next <= targets.size and 0 <= at <= points.size) { return false }
  last = spliced.last() else return next == 0 and at == 0
  is_sound(targets, points, spliced)
    and spliced.size <= next + at
    and (next == targets.size or last.time < targets[next].time)
    and (at == points.size or last.time < points[at].target.time)
    and (at == points.size or next == 0 or targets[next - 1].time < points[at].target.time)
    and if is_inside(points, at) {
      last == points[at - 1].target
    } else {
      is_taken_from(targets, last)
        and (at == 0 or points[at - 1].target.time <= last.time)
        and (next == 0 or targets[next - 1].time <= last.time)
    }
}

proof fn passes_target(
  targets: [Target],
  points: [Written],
  spliced: [Target],
  next: Int,
  at: Int,
) {
  require can_splice(targets, points), is_done_to(targets, points, spliced, next, at)
  require 0 <= next < targets.size, 0 <= at <= points.size
  require at == points.size or targets[next].time < points[at].target.time
  claim if is_inside(points, at) {
    is_done_to(targets, points, spliced, next + 1, at)
  } else {
    is_done_to(targets, points, spliced + [targets[next]], next + 1, at)
  }

  if is_inside(points, at) { return }
  if spliced.last() is some(last) { keeps_line(targets, points, next, at, last, targets[next]) }
}

proof fn writes_point(targets: [Target], points: [Written], spliced: [Target], next: Int, at: Int) {
  require can_splice(targets, points), is_done_to(targets, points, spliced, next, at)
  require 0 <= next <= targets.size, 0 <= at < points.size
  require next == targets.size or points[at].target.time <= targets[next].time

  spec point = points[at].target
  spec after = if next < targets.size and targets[next].time == point.time {
    next + 1
  } else {
    next
  }

  claim is_done_to(targets, points, spliced + [point], after, at + 1)

  // Inside a stretch, the new line is just what was written.
  if not is_inside(points, at) and spliced.last() is some(last) {
    keeps_line(targets, points, next, at, last, point)
  }
}

proof fn keeps_rest(targets: [Target], points: [Written], spliced: [Target], next: Int) {
  require can_splice(targets, points), is_done_to(targets, points, spliced, next, points.size)
  require 0 <= next <= targets.size
  claim is_done_to(targets, points, spliced + targets[next..], targets.size, points.size)
  decreases targets.size - next

  if next == targets.size { return }
  passes_target(targets, points, spliced, next, points.size)
  keeps_rest(targets, points, spliced + [targets[next]], next + 1)
}

proof fn finishes_splice(targets: [Target], points: [Written], spliced: [Target]) {
  require can_splice(targets, points)
  require is_done_to(targets, points, spliced, targets.size, points.size)
  claim 0 < spliced.size <= targets.size + points.size and is_in_order(spliced)
  claim is_spliced(targets, points, spliced)
}

// Both ends are on one line of the old mix, and between the same two stretches.
proof fn keeps_line(
  targets: [Target],
  points: [Written],
  next: Int,
  at: Int,
  from: Target,
  to: Target,
) {
  require can_splice(targets, points), is_taken_from(targets, from), is_taken_from(targets, to)
  require has_passed(targets, next, from.time), from.time < to.time
  require next == targets.size or to.time <= targets[next].time
  require 0 <= at <= points.size, not is_inside(points, at)
  require at == 0 or points[at - 1].target.time <= from.time
  require at == points.size or to.time <= points[at].target.time
  claim is_sound_line(targets, points, from, to)

  prove every time in from.time..to.time {
    is_kept_or_written(targets, points, time, level_between(from, to, time))
  } by {
    stays_near(targets, next, from, to, time)
  }
}

proof fn stays_near(targets: [Target], next: Int, from: Target, to: Target, time: Int) {
  require targets.size > 0, is_in_order(targets)
  require is_taken_from(targets, from), is_taken_from(targets, to)
  require has_passed(targets, next, from.time), from.time <= time < to.time
  require next == targets.size or to.time <= targets[next].time
  claim (level_between(from, to, time) - level_at(targets, time)).abs() <= 1

  if 0 < next < targets.size { cuts_line(targets[next - 1], targets[next], from, to, time) }
}

// The cut line's ends were rounded the same way as its own levels are, so the errors don't add up.
proof fn cuts_line(first: Target, last: Target, from: Target, to: Target, time: Int) {
  require first.time <= from.time <= time < to.time <= last.time
  require from.position == level_between(first, last, from.time)
  require to == last or to.position == level_between(first, last, to.time)
  claim (level_between(from, to, time) - level_between(first, last, time)).abs() <= 1

  (rise, run) = ((last.position - first.position).abs(), last.time - first.time)
  (start, middle, end) = (from.time - first.time, time - first.time, to.time - first.time)
  rounds_toward_start(first, last, from.time)
  rounds_toward_start(first, last, to.time)
  rounds_toward_start(first, last, time)
  rounds_toward_start(from, to, time)
  cuts_rising_line(rise, run, start, middle, end)
}

proof fn rounds_toward_start(from: Target, to: Target, time: Int) {
  require from.time <= time <= to.time, from.time < to.time

  spec part = (to.position - from.position).abs() * (time - from.time) / (to.time - from.time)
  claim level_between(from, to, time)
    == if to.position >= from.position { from.position + part } else { from.position - part }
  claim if time == to.time { level_between(from, to, time) == to.position }
  claim if from.position == to.position { part == 0 }
}

proof fn cuts_rising_line(rise: Int, run: Int, start: Int, middle: Int, end: Int) {
  require rise >= 0, run > 0, 0 <= start <= middle < end

  spec (low, high, whole) = (rise * start / run, rise * end / run, rise * middle / run)
  spec cut = low + (high - low) * (middle - start) / (end - start)
  claim low <= high and cut <= whole <= cut + 1

  (gone, left, span) = (middle - start, end - middle, end - start)
  weighted = low * left + high * gone
  prove low <= high
  prove low * run * left <= rise * start * left < (low + 1) * run * left
  prove high * run * gone <= rise * end * gone <= (high + 1) * run * gone

  // Each end is rounded down by less than a count, and so is their weighted mean.
  prove weighted * run <= rise * middle * span < (weighted + span) * run
  prove whole * run * span <= rise * middle * span < (whole + 1) * run * span
  prove cut * span * run <= weighted * run < (cut + 1) * span * run
}
