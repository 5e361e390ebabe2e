import ./studio { Studio }

test "a touch cuts the power in the same tick, at any point in a move, and only on its slider" {
  var studio = Studio(1)
  studio.send(0, 1500)
  studio.send(1, 4000)
  studio.run(5 * each(0..60))

  studio.grab(0)
  studio.run(1)
  expect studio.powers[0] == 0 and studio.driver.is_held(0)

  studio.run(600)
  expect studio.distance(1, 4000) <= 12.0
}

test "a slider goes back to the mix when it's let go" (seed: Int) {
  var studio = Studio(seed)
  studio.send(0, 1000)
  studio.grab(0)
  studio.drag(0, 1500, 300)
  studio.run(50)
  expect studio.distance(0, 1000) > 1400.0

  studio.let_go(0)
  studio.run(500)
  expect not studio.driver.is_held(0)
  expect studio.distance(0, 1000) <= 12.0
}

test "a touch that weakens, or drops out for a moment, still holds the slider" {
  (capacitance, ticks) = each((u16(701), 1000), (u16(400), 49))
  var studio = Studio(1)
  studio.send(0, 4000)
  studio.grab(0)
  studio.run(100)
  for _ in 0..ticks {
    var readings = studio.desk.read()
    readings[0].capacitance = capacitance
    studio.tick(readings)
    expect studio.driver.is_held(0)
  }
}

test "a hand that only hovers doesn't stop a slider" {
  var studio = Studio(1)
  studio.send(0, 2000)
  for _ in 0..500 {
    var readings = studio.desk.read()
    readings[0].capacitance = 999
    studio.tick(readings)
  }

  expect studio.distance(0, 2000) <= 12.0
}

test "a slow drag is recorded from its beginning, though the touch keeps dropping out" {
  period = each(2, 10, 40)
  var studio = Studio(1)
  studio.run(100)
  studio.grab(0, stiffness: 50.0)
  for now in 0..1000 {
    if edit studio.desk.sliders[0].finger is some(finger) { finger.position += 0.1 }
    var readings = studio.desk.read()
    if now % period == period - 1 { readings[0].capacitance = 400 }
    studio.tick(readings)
  }

  expect studio.edits[0].first() is some(start) and (start.position - 1000).abs() <= 4
}
