// What a slider has written in this pass, in room that was set aside beforehand. Each stretch is a
// join, the levels that were written, and the end of a return. Even the one that's being written is
// whole after every change, so a stop or a lack of room can end it just as it stands.

part proofs/draft

import ./spec/mix {
  has_passed, is_in_order, level_at, level_between, level_is_on_line, passed_count,
}
import ./spec/stretches {
  ending, ends_with_stretch, is_draft_of, is_kept_or_written, is_on_written_line, is_spliced,
  is_taken_from, kept_count,
}
import ./track { Target, position_between }
import ./units { Position, Tick }

// The old mix takes over again after a point that ends a return.
pub data Written { target: Target, ends_return: Bool = false }

pub type Draft { pub readonly room: List<Written>, used: Size = 0 }
  where used == 0 or 3 <= used <= room.size
  claim @used == 0 or ends_with_stretch(@room[..@used])

pub fn Draft.new(room: Size) -> Draft {
  Draft { room: List.filled(room, Written { target: Target { time: 0, position: 0 } }) }
}

pub fn Draft.points(self) -> [Written] { @room[..@used] }

pub fn Draft.clear(edit self) { @used = 0 }

// Begins a stretch, cutting short any return that it joins. This and `extend` return false, and do
// nothing, if there's no room.
pub fn Draft.begin(edit self, join: Target, first: Target, return_end: Target) -> Bool {
  spec kept = kept_count((old self).points(), join.time)
  claim result == (kept + 3 <= @room.size) and @room.size == old @room.size
  claim @points()
    == if result {
      (old self).points()[..kept] + [Written { target: join }] + ending(first, return_end)
    } else {
      (old self).points()
    }

  var at = @used
  if at > 0 and join.time <= @room[at - 1].target.time {
    at -= if join.time == @room[at - 2].target.time { 2 } else { 1 }
  }

  if at + 3 > @room.size { return false }
  @room[at] = Written { target: join }
  end_stretch(edit @room, at + 1, first, return_end)
  @used = at + 3
  true
}

// Writes a level. The one before it is only kept if the line bends there.
pub fn Draft.extend(edit self, is_bend: Bool, latest: Target, return_end: Target) -> Bool {
  proved require @points().size > 0

  spec kept = (old self).points().size - if is_bend { 1 } else { 2 }
  claim result == (kept + 2 <= @room.size) and @room.size == old @room.size
  claim @points()
    == if result {
      (old self).points()[..kept] + ending(latest, return_end)
    } else {
      (old self).points()
    }

  if @used == 0 { panic("a stretch has begun") }
  at = if is_bend { @used - 1 } else { @used - 2 }
  if at + 2 > @room.size { return false }
  end_stretch(edit @room, at, latest, return_end)
  @used = at + 2
  true
}

// Takes back the latest return, and keeps the level that it began from until this time. A line
// that's already flat just gets longer, so a long hold takes only one point of room.
pub fn Draft.keep_level(edit self, time: Tick, return_end: Target) -> Bool {
  proved require @points().size > 0

  if @used == 0 { panic("a stretch has begun") }
  (corner, latest) = (@room[@used - 3].target, @room[@used - 2].target)
  @extend(is_bend: corner.position != latest.position, Target { ..latest, time }, return_end)
}

fn end_stretch(edit room: [Written], at: Size, latest: Target, return_end: Target) {
  require at + 2 <= room.size

  room[at] = Written { target: latest }
  room[at + 1] = Written { target: return_end, ends_return: true }
}

// The level of the latest return, or none if that's over by this time.
pub fn Draft.return_level(self, time: Int) -> Position? {
  proved require @points().is_empty() or @points()[@points().size - 2].target.time <= time

  if @used == 0 { return none }
  (latest, end) = (@room[@used - 2].target, @room[@used - 1].target)
  if time < latest.time { panic("time went back") }
  if time < end.time { position_between(latest, end, time) } else { none }
}

// The mix with a pass's stretches in place of what it had there.
pub fn splice(targets: [Target], points: [Written]) -> List<Target> {
  proved require targets.size > 0 and is_in_order(targets) and is_draft_of(targets, points)
  claim result.size > 0 and is_in_order(result)
  claim result.size <= targets.size + points.size
  claim is_spliced(targets, points, result)

  var spliced = List<Target>(), next = 0, is_in_stretch = false
  spliced.reserve(targets.size + points.size)
  for at, point in points {
    // What's been built so far is in order, and each of its lines is written or kept.
    invariant is_done_to(targets, points, spliced, next, at)
    invariant is_in_stretch == is_inside(points, at)

    while next < targets.size and targets[next].time < point.target.time {
      proof passes_target(targets, points, spliced, next, at)
      if not is_in_stretch { spliced.push(targets[next]) }
      next += 1
    }

    proof writes_point(targets, points, spliced, next, at)
    spliced.push(point.target)
    if next < targets.size and targets[next].time == point.target.time { next += 1 }
    is_in_stretch = not point.ends_return
  }

  proof keeps_rest(targets, points, spliced, next)
  spliced.extend(targets[next..])
  proof finishes_splice(targets, points, spliced)
  spliced
}
