// Thins a hand's movement to a few edits. Straight lines through them stay within `edit_tolerance`
// of every position. It's the swinging door method, which takes the same small work in each tick.

import ./units { Position, Tick, jitter, max_position }

// With any less, noise would make edits while the hand is still.
const edit_tolerance = jitter

// A gesture is a start, any number of bends, and an end when the hand has let go.
pub type EditKind = start | bend | end

pub data HandEdit { time: Tick, position: Position, kind: EditKind }

pub data Point { time: Tick, position: Position }

type Offset = Int where -edit_tolerance <= it <= edit_tolerance
type Rise = Int where -max_position - edit_tolerance <= it <= max_position + edit_tolerance

// An exact fraction. One with no run is steeper than any other.
data Slope { rise: Rise, run: Tick }

fn Slope.is_below(self, other: Slope) -> Bool { @rise * other.run < other.rise * @run }

// The line that leaves the latest edit. Any slope between these two passes near each point since.
data Line {
  from: Point,
  lowest: Slope = Slope { rise: -1, run: 0 },
  highest: Slope = Slope { rise: 1, run: 0 },
}

fn Line.slope_to(self, point: Point, offset: Offset = 0) -> Slope {
  run = Tick.of(point.time - @from.time) else panic("time went back")
  Slope { rise: point.position + offset - @from.position, run }
}

fn Line.can_end_at(self, point: Point) -> Bool {
  slope = @slope_to(point)
  not slope.is_below(@lowest) and not @highest.is_below(slope)
}

fn Line.pass_near(edit self, point: Point) {
  (under, over) = (@slope_to(point, -edit_tolerance), @slope_to(point, edit_tolerance))
  if @lowest.is_below(under) { @lowest = under }
  if over.is_below(@highest) { @highest = over }
}

// Whether any slope that the line can still take passes near this point.
spec fn Line.covers(self, point: Point) -> Bool {
  (rise, run) = (point.position - @from.position, point.time - @from.time)
  run > 0
    and @lowest.run > 0
    and @highest.run > 0
    and (rise - edit_tolerance) * @lowest.run <= @lowest.rise * run
    and @highest.rise * run <= (rise + edit_tolerance) * @highest.run
}

// Whether a straight line between these two passes within 8 counts of the point.
spec fn passes_near(from: Point, to: Point, point: Point) -> Bool {
  run = to.time - from.time
  error = (point.position - from.position) * run
    - (to.position - from.position) * (point.time - from.time)
  error.abs() <= 8 * run
}

pub spec fn is_straight(stroke: [Point]) -> Bool {
  every point in stroke { passes_near(stroke[0], stroke[stroke.size - 1], point) }
}

pub type Recorder {
  line: Line? = none,

  // The latest edit of the gesture that's under way, and each point since.
  pub readonly stroke: ProofOnly<List<Point>> = proof_only([]),
}
  claim is_straight(@stroke)
  claim if @line is some(line) {
    @stroke.size >= 2
      and @stroke[0] == line.from
      and every at in 1..@stroke.size { line.covers(@stroke[at]) }
  } else {
    @stroke.is_empty()
  }

pub fn Recorder.new() -> Recorder { Recorder {} }

pub fn Recorder.is_recording(self) -> Bool { @line is not none }

pub spec fn Recorder.can_take(self, before: Point, point: Point) -> Bool {
  before.time < point.time and (@stroke.is_empty() or @stroke.last() == before)
}

// Takes in one tick of a gesture. Any edit is for the point before, since it's only the next one
// that shows where a line has to bend.
pub fn Recorder.record(edit self, before: Point, point: Point) -> HandEdit? {
  proved require @can_take(before, point)
  claim never panics

  if edit @line is some(line) and line.can_end_at(point) {
    line.pass_near(point)
    @stroke = proof_only(@stroke + [point])
    return none
  }

  kind: EditKind = if @is_recording() { :bend } else { :start }
  var next = Line { from: before }
  next.pass_near(point)
  @line = next
  @stroke = proof_only([before, point])
  HandEdit { time: before.time, position: before.position, kind }
}

// Ends the gesture, if there is one, at the last point that was recorded.
pub fn Recorder.finish(edit self, last: Point) -> HandEdit? {
  _ = try @line.take()
  @stroke = proof_only([])
  HandEdit { time: last.time, position: last.position, kind: :end }
}
