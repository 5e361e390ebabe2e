// A motor is heard when its power jitters, and each time that it starts. SPEC.md gives no figures,
// so the budgets here are a little over the worst that was measured on 200 desks.

import ./bench { Bench }
import ./studio { Studio }

test "the power barely buzzes in a steady glide" (seed: Int) {
  var studio = Studio.learned(seed), changes = [0; 16]
  studio.send_all(2500, after: 1000)
  studio.run(300)
  for _ in 0..600 {
    before = studio.powers
    studio.run(1)
    for slider, power in studio.powers {
      expect power > 0
      changes[slider] += (power - before[slider]).abs()
    }
  }

  // That's 0.8% of full power in a tick for any one slider, and 0.7% across the desk.
  expect changes.all(change => change <= 8 * 600)
  expect changes.sum() <= 7 * 600 * 16
}

test "a fade of 2000 counts keeps to its budget of motor starts" {
  (ticks, most, average) =
    each((1000, 1, 1), (3000, 15, 2), (5000, 36, 16), (10_000, 66, 58), (30_000, 100, 93))

  var studio = Studio.learned(each(1, 2))
  studio.starts = [0; 16]
  studio.send_all(2500, after: ticks)
  studio.run(ticks + 300)
  for slider, starts in studio.starts {
    expect starts <= most and studio.distance(slider, 2500) <= 20.0
  }

  expect studio.starts.sum() <= average * 16
}

test "a slider waits in silence for a mix that will reach it within 32 ms" {
  var bench = Bench()
  bench.send(each(500, 1500), after: 0)
  bench.send(1000, after: 33)
  for _ in 0..100 {
    bench.feed(1000)
    expect bench.power == 0
  }
}

test "a slider doesn't set off until the mix has left its tolerance" {
  direction = each(-1, 1)
  var bench = Bench()
  bench.send(1000, after: 0)
  bench.send(1000 + 100 * direction, after: 100)
  bench.feed(1000, ticks: 16)
  expect bench.power == 0

  bench.feed(1000)
  expect bench.power.sign() == direction
}
