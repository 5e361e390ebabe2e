// When a hand gives a slider back.

import faders { Settings }
import ./bench { Bench }
import ./studio { Studio }

test "the mix takes a slider back exactly 50 ms after a touch" {
  var bench = Bench()
  bench.send(2000)
  bench.feed(1000, capacitance: 1000, ticks: each(1, 300))
  bench.feed(1000, ticks: 49)
  expect bench.is_held() and bench.power == 0

  bench.feed(1000)
  expect not bench.is_held() and bench.power > 0
}

test "a touch begins and ends at exactly the chosen capacitances" {
  (touch, release) = each((1000, 700), (300, 200), (1, 0), (65535, 65534))
  var bench = Bench(Settings { touch_capacitance: u16(touch), release_capacitance: u16(release) })
  bench.feed(1000, u16(touch - 1), 100)
  expect not bench.is_held()

  bench.feed(1000, u16(touch))
  bench.feed(1000, u16(release + 1), 100)
  bench.feed(1000, u16(release), 49)
  expect bench.is_held()

  bench.feed(1000, u16(release))
  expect not bench.is_held()
}

test "a gloved hand keeps a slider for exactly 500 ms after its last movement" {
  var bench = Bench()
  bench.send(1000)
  bench.feed(1100, ticks: 300)

  // The filter passes a new position on at its second reading.
  bench.feed(1109, ticks: 2)
  bench.feed(1109, ticks: 499)
  expect bench.is_held() and bench.power == 0 and bench.edits.last()?.kind != :end

  bench.feed(1109)
  expect not bench.is_held() and bench.edits.last()?.kind == :end

  bench.feed(1109)
  expect bench.power < 0
}

test "noise isn't taken for a new gesture, wherever the last one left the slider" {
  capacitance: u16 = each(0, 1000)
  var bench = Bench()
  bench.feed(1100, capacitance, 10)

  // The hand's last 8 counts are too few to count as a movement.
  bench.feed(1108, capacitance, 10)
  bench.feed(1108, ticks: if capacitance == 0 { 500 } else { 1 })
  bench.feed(1112, ticks: 50)
  expect not bench.is_held() and bench.edits.count(made => made.kind == :start) == 1
}

// Holds slider 0 against a move, and returns how long the driver then leaves it alone.
fn wait_after_resisting(edit studio: Studio, target: faders.Position) -> Int {
  studio.grab(0, is_gloved: true, stiffness: 100.0)
  studio.send(0, target)
  while not studio.driver.is_held(0) { studio.run(1) }
  start = studio.driver.now
  while studio.driver.is_held(0) { studio.run(1) }
  studio.driver.now - start
}

test "a finished move brings the wait after resistance back down to 500 ms" {
  var studio = Studio(1)
  expect wait_after_resisting(edit studio, 2000) == 500
  expect wait_after_resisting(edit studio, 2000) == 1000

  studio.let_go(0)
  studio.run(600)
  expect studio.distance(0, 2000) <= 12.0
  expect wait_after_resisting(edit studio, 3000) == 500
}
