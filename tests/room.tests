// What happens when a pass has no more room to write in.

import faders { Settings, Target }
import ./bench { Bench }
import ./scene { dip, level_at, mix_of, play_until, scene, scene_studio, targets_of }
import ./studio { Studio }

test "a slider that runs out in an hour's mix keeps its first moves, and the rest is as it was" {
  start = 1_800_000
  hour = List.filled_by(90_001, at => Target { time: 40 * at, position: 1000 + at % 7 })
  var studio = Studio(1, Settings { room: 10 })
  for slider in 0..16 {
    studio.driver.load_mix(slider, hour)
    studio.driver.set_mode(slider, :latch)
  }

  studio.driver.locate(start)
  studio.run(200)
  studio.grab(3, stiffness: 50.0)
  studio.run(10)
  studio.driver.play()
  for _ in 0..20 {
    studio.drag(3, 500, 100)
    studio.drag(3, -500, 100)
  }

  studio.let_go(3)
  studio.run(600)
  studio.driver.stop()
  for slider in 0..16 {
    expect studio.driver.is_out_of_room(slider) == (slider == 3)
    expect (mix_of(studio, slider) == hour) == (slider != 3)
  }

  mix = mix_of(studio, 3)
  (written, after) = (mix[45_000..45_010], mix[45_010..])
  expect mix[..=45_000] == hour[..=45_000]
  expect level_at(written, start + 100) > 1450.0 and level_at(written, start + 200) < 1050.0
  expect written[9].time == written[8].time + 500
  expect level_at(hour, written[9].time).is_near(F64(written[9].position), 1.0)
  expect after == hour[written[9].time / 40 + 1..]

  // The edits have all twenty peaks, and the slider wasn't left latched.
  var is_high = studio.edits[3].map(made => made.position >= 1400)
  is_high.dedup()
  expect is_high.count(high => high) == 20 and studio.distance(3, 1003) <= 20.0
}

test "a slider that has run out writes no more in that pass, and has its room again in the next" {
  var studio = scene_studio(1, :touch, Settings { room: 4 })
  play_until(edit studio, 1000)
  _ = dip(edit studio)
  expect studio.driver.is_out_of_room(0)

  play_until(edit studio, 4500)
  _ = dip(edit studio)
  studio.driver.stop()
  expect mix_of(studio).size == 8 and mix_of(studio)[5..] == scene[1..]

  studio.grab(0)
  studio.driver.play()
  studio.run(100)
  studio.driver.stop()
  expect not studio.driver.is_out_of_room(0) and mix_of(studio).size == 12
}

test "a stretch needs room for a join, a level and a return" {
  (room, size) = each((0, 4), (2, 4), (3, 7), (4, 8))
  var bench = Bench(Settings { room })
  bench.driver.load_mix(0, scene)
  bench.driver.set_mode(0, :touch)
  bench.driver.locate(10)
  bench.driver.play()
  bench.feed(1000, capacitance: 1000, ticks: 300)
  bench.driver.stop()
  expect bench.driver.stored_mix(0)?.size == size and bench.driver.is_out_of_room(0) == (room < 4)
}

// Slider 0 has run out of room, in a pass that's still playing.
fn full_bench() -> Bench {
  var bench = Bench(Settings { room: 3 })
  bench.driver.load_mix(0, targets_of([(0, 1000)]))
  bench.driver.set_mode(0, :touch)
  bench.driver.play()
  bench.feed(1000, capacitance: 1000, ticks: 100)
  bench.feed(1000, ticks: 100)
  expect bench.driver.is_out_of_room(0)
  bench
}

test "a slider is still out of room after a stop, and after an undo or a locate that follows" {
  var bench = full_bench()
  bench.driver.stop()
  expect bench.driver.is_out_of_room(0)

  if each(false, true) { bench.driver.undo() } else { bench.driver.locate(0) }
  expect bench.driver.is_out_of_room(0)
}

test "a slider is no longer out of room once its mix is loaded again or unloaded" {
  var bench = full_bench()
  bench.driver.stop()
  if each(false, true) {
    bench.driver.load_mix(0, targets_of([(0, 1000)]))
  } else {
    bench.driver.unload_mix(0)
  }

  expect not bench.driver.is_out_of_room(0)
}

test "a slider is no longer out of room after a locate while playing" {
  var bench = full_bench()
  bench.driver.locate(0)
  expect not bench.driver.is_out_of_room(0)
}

test "writing ends in time for its return to end with time itself" {
  var bench = Bench()
  bench.driver.load_mix(0, scene)
  bench.driver.set_mode(0, :latch)
  bench.driver.locate((1 << 48) - 600)
  bench.driver.play()
  bench.feed(1000, capacitance: 1000, ticks: 700)
  bench.driver.stop()
  expect bench.driver.is_out_of_room(0)
  expect bench.driver.stored_mix(0)?.last() == Target { time: 1 << 48, position: 500 }
}
