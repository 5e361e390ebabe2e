// What a slider has written in this pass, in room that was set aside beforehand. Each stretch is a
// join, the levels that were written, and the end of a return. Even the one that's being written is
// whole after every change, so a stop or a lack of room can end it just as it stands.

import ./track { Target, position_between }
import ./units { Position }

// The old mix takes over again after a point that ends a return.
pub data Written { target: Target, ends_return: Bool = false }

pub type Draft { room: List<Written>, used: Size = 0 } where used <= room.size

pub fn Draft.new(room: Size) -> Draft {
  Draft { room: List.filled(room, Written { target: Target { time: 0, position: 0 } }) }
}

pub fn Draft.points(self) -> [Written] { @room[..@used] }

pub fn Draft.clear(edit self) { @used = 0 }

// Begins a stretch, cutting short any return that it joins. This and `extend` return
// false, and do nothing, if there's no room.
pub fn Draft.begin(edit self, join: Target, first: Target, return_end: Target) -> Bool {
  var at = @used
  if at > 0 and join.time <= @room[at - 1].target.time {
    at -= if join.time == @room[at - 2].target.time { 2 } else { 1 }
  }

  if at + 3 > @room.size { return false }
  @room[at] = Written { target: join }
  @end_with(at + 1, first, return_end)
  true
}

// Writes a level. The one before it is only kept if the line bends there.
pub fn Draft.extend(edit self, is_bend: Bool, latest: Target, return_end: Target) -> Bool {
  if is_bend and @used == @room.size { return false }
  @end_with(if is_bend { @used - 1 } else { @used - 2 }, latest, return_end)
  true
}

fn Draft.end_with(edit self, at: Size, latest: Target, return_end: Target) {
  @room[at] = Written { target: latest }
  @room[at + 1] = Written { target: return_end, ends_return: true }
  @used = at + 2
}

// The level of the latest return, or none if that's over by this time.
pub fn Draft.return_level(self, time: Int) -> Position? {
  if @used == 0 or time >= @room[@used - 1].target.time { return none }
  position_between(@room[@used - 2].target, @room[@used - 1].target, time)
}

// The mix with a pass's stretches in place of what it had there.
pub fn splice(targets: [Target], points: [Written]) -> List<Target> {
  var spliced = List<Target>(), next = 0, is_in_stretch = false
  spliced.reserve(targets.size + points.size)
  for point in points {
    while next < targets.size and targets[next].time <= point.target.time {
      if not is_in_stretch and targets[next].time < point.target.time {
        spliced.push(targets[next])
      }

      next += 1
    }

    spliced.push(point.target)
    is_in_stretch = not point.ends_return
  }

  spliced.extend(targets[next..])
  spliced
}
