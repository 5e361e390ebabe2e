// The plain version tries each line against all the points that it passes. It returns the edits'
// times.
fn plain_thin(path: [Int]) -> List<Int> {
  var times: List<Int> = [0], from = 0
  for to in 2..path.size {
    for at in from + 1..to {
      error = (path[at] - path[from]) * (to - from) - (path[to] - path[from]) * (at - from)
      if error.abs() > 8 * (to - from) {
        from = to - 1
        times.push(from)
        break
      }
    }
  }

  times + [path.size - 1]
}

fn thin(path: [Int]) -> List<HandEdit> {
  points = List.filled_by(path.size, time => Point { time, position: path[time] })
  var recorder = Recorder(), edits = List<HandEdit>()
  for at in 1..points.size {
    if recorder.record(points[at - 1], points[at]) is some(made) { edits.push(made) }
  }

  edits + [recorder.finish(points[points.size - 1]) else panic("it was recording")]
}

type Step = Int where -20 <= it <= 20

test "the recorder agrees with the plain version" (start: Position, steps: List<Step>) {
  scale = each(1, 200)
  var path: List<Int> = [start, start]
  for step in steps {
    path.push((path[path.size - 1] + step * scale).clamp(0, 4095))
  }

  edits = thin(path)
  expect edits.map(made => Int(made.time)) == plain_thin(path)
  expect edits.all(made => made.position == path[made.time])
}

test "a noisy ramp is just a start and an end" {
  path = List.filled_by(1001, time => 100 + 3 * time + if time % 2 == 0 { 4 } else { -4 })
  expect thin(path) == [
    HandEdit { time: 0, position: 104, kind: :start },
    HandEdit { time: 1000, position: 3104, kind: :end },
  ]
}
