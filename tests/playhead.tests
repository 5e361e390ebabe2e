// Stored mixes, and the playhead that they're read at.

import faders { Driver, OutOfOrder, Position, Refusal, Settings, Speed, Target }
import random
import ./bench { Bench }
import ./scene { level_at, mix_of, play_until, scene, scene_studio, targets_of }
import ./studio { Studio }

test "a slider follows its stored mix wherever the playhead goes" (seed: Int) {
  var studio = scene_studio(seed)
  expect studio.driver.playhead == 0 and not studio.driver.is_playing

  studio.driver.locate(2000)
  studio.run(1500)
  powered = studio.powered_ticks[0]
  studio.run(500)
  expect studio.driver.mix_position(0) == 2000
  expect studio.distance(0, 2000) <= 12.0 and studio.powered_ticks[0] == powered

  studio.driver.play()
  studio.run(1000)
  expect studio.driver.mix_position(0) == 2500 and studio.distance(0, 2500) <= 41.0
  expect studio.driver.load_mix(0, targets_of([(0, 0)])) fails Refusal.playing

  studio.driver.stop()
  for (time, level) in [(6500, 1750), (60_000, 500)] {
    studio.driver.locate(time)
    studio.run(1)
    expect studio.driver.mix_position(0) == level
  }

  expect studio.driver.load_mix(0, targets_of([(0, 1), (500, 2), (500, 3)])) fails OutOfOrder {
    time: 500,
    latest: 500,
  }

  expect studio.edits[0].is_empty() and mix_of(studio) == scene
}

test "an empty mix is refused, and so is unloading while playing" {
  var driver = Driver()
  driver.load_mix(0, scene)
  expect driver.load_mix(0, []) fails Refusal.empty_mix

  driver.play()
  expect driver.unload_mix(0) fails :playing
  expect driver.stored_mix(0) == scene[..] and driver.stored_mix(1) is none
}

test "a stored mix overrides streamed targets, which have gone on when it's unloaded" {
  var bench = Bench()
  bench.send(1000, after: 0)
  bench.send(2000, after: 1000)
  bench.driver.load_mix(0, targets_of([(0, 1000)]))
  bench.feed(1000, ticks: 499)
  expect bench.driver.mix_position(0) == 1000 and bench.power == 0

  bench.driver.unload_mix(0)
  bench.feed(1000)
  expect bench.driver.mix_position(0) == 1500 and bench.driver.stored_mix(0) is none
}

test "a mix that's loaded partway through a fade joins it in the middle" {
  var bench = Bench()
  bench.driver.locate(1000)
  bench.driver.load_mix(0, scene)
  bench.feed(1000)
  expect bench.driver.mix_position(0) == 1500
}

test "the playhead stays at the end of time" {
  var bench = Bench()
  bench.driver.load_mix(0, targets_of([(0, 0), (1 << 48, 4095)]))
  bench.driver.locate((1 << 48) - 2)
  bench.driver.play()
  bench.feed(1000, ticks: 5)
  expect bench.driver.playhead == 1 << 48 and bench.driver.mix_position(0) == 4095
}

type Gap = Int where 1 <= it <= 40

test "a mix plays its straight lines from any time" (steps: List<(Gap, Position)>, start: u8) {
  var targets = targets_of([(20, 1000)]), bench = Bench()
  for (gap, position) in steps {
    targets.push(Target { time: targets[targets.size - 1].time + gap, position })
  }

  bench.driver.load_mix(0, targets)
  bench.driver.play()
  bench.feed(1000, ticks: 100)
  bench.driver.locate(start)
  for time in Int(start) + 1..Int(start) + 300 {
    bench.feed(1000)
    expect bench.driver.playhead == time
    expect bench.driver.mix_position(0) is some(level)
      and (F64(level) - level_at(targets, time)).abs() < 1.0
  }
}

test "no stop or locate is mistaken for a hand" (seed: Int, top_speed: Speed) {
  var studio = Studio(seed, Settings { top_speed }), rng = random.new(seed)
  for slider in 0..16 {
    targets =
      List.filled_by(12, at => Target { time: at * 50 * (slider + 1), position: rng.below(4096) })
    studio.driver.load_mix(slider, targets)
  }

  for _ in 0..2000 {
    match rng.below(300) {
      0 | 1 => studio.driver.play()
      2 => studio.driver.stop()
      3 => studio.driver.locate(rng.below(3000))
      else => {}
    }

    studio.run_with_no_hold(1)
  }
}
