// Thins a hand's movement to a few edits. Straight lines through them stay within `edit_tolerance`
// of every position. It's the swinging door method, which takes the same small work in each tick.

import ./units { Position, Tick, jitter, max_position }

// With any less, noise would make edits while the hand is still.
const edit_tolerance = jitter

// A gesture is a start, any number of bends, and an end when the hand has let go.
pub type EditKind = start | bend | end

pub data HandEdit { time: Tick, position: Position, kind: EditKind }

pub data Point { time: Tick, position: Position }

type Offset = Int where -edit_tolerance <= it <= edit_tolerance
type Rise = Int where -max_position - edit_tolerance <= it <= max_position + edit_tolerance

// An exact fraction. One with no run is steeper than any other.
data Slope { rise: Rise, run: Tick }

fn Slope.is_below(self, other: Slope) -> Bool { @rise * other.run < other.rise * @run }

// The line that leaves the latest edit. Any slope between these two passes near each point since.
data Line {
  from: Point,
  lowest: Slope = Slope { rise: -1, run: 0 },
  highest: Slope = Slope { rise: 1, run: 0 },
}

fn Line.slope_to(self, point: Point, offset: Offset = 0) -> Slope {
  run = Tick.of(point.time - @from.time) else panic("time went back")
  Slope { rise: point.position + offset - @from.position, run }
}

fn Line.can_end_at(self, point: Point) -> Bool {
  slope = @slope_to(point)
  not slope.is_below(@lowest) and not @highest.is_below(slope)
}

fn Line.pass_near(edit self, point: Point) {
  (under, over) = (@slope_to(point, -edit_tolerance), @slope_to(point, edit_tolerance))
  if @lowest.is_below(under) { @lowest = under }
  if over.is_below(@highest) { @highest = over }
}

pub type Recorder { line: Line? = none }

pub fn Recorder.new() -> Recorder { Recorder {} }

pub fn Recorder.is_recording(self) -> Bool { @line is not none }

pub spec fn Recorder.is_ahead_of(self, time: Int) -> Bool {
  @line is some(line) and line.from.time > time
}

// Takes in one tick of a gesture. Any edit is for the point before, since it's only the next one
// that shows where a line has to bend.
pub fn Recorder.record(edit self, before: Point, point: Point) -> HandEdit? {
  if edit @line is some(line) and line.can_end_at(point) {
    line.pass_near(point)
    return none
  }

  kind: EditKind = if @is_recording() { :bend } else { :start }
  var next = Line { from: before }
  next.pass_near(point)
  @line = next
  HandEdit { time: before.time, position: before.position, kind }
}

// Ends the gesture, if there is one, at the last point that was recorded.
pub fn Recorder.finish(edit self, last: Point) -> HandEdit? {
  _ = try @line.take()
  HandEdit { time: last.time, position: last.position, kind: :end }
}
