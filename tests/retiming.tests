// Retiming a scene for another frame rate.

import faders { Driver, Settings, Target }
import ./bench { Bench }
import ./scene { dip, mix_of, play_until, scene, scene_studio, targets_of }
import ./studio { Studio }

const end_of_time = 1 << 48

// The scene's levels, at other times.
fn scene_at(times: [Int]) -> List<Target> {
  List.filled_by(scene.size, at => Target { ..scene[at], time: times[at] })
}

// Plays a pass from the start, in which a finger dips slider 0, and leaves it playing.
fn play_dip(edit studio: Studio) {
  studio.driver.locate(0)
  studio.run(500)
  play_until(edit studio, 1000)
  _ = dip(edit studio)
  play_until(edit studio, 2500)
}

test "the mix and the playhead move together, so a resting slider isn't disturbed" (seed: Int) {
  var studio = scene_studio(seed)
  studio.driver.locate(2000)
  studio.run(1500)
  powered = studio.powered_ticks[0]

  studio.driver.retime(24, 25)
  expect mix_of(studio) == scene_at([0, 3840, 5760, 6720]) and studio.driver.playhead == 1920
  studio.run(200)
  expect studio.driver.mix_position(0) == 2000 and studio.powered_ticks[0] == powered

  studio.driver.play()
  studio.run(960)
  expect studio.driver.mix_position(0) == 2500 and studio.edits[0].is_empty()
}

test "a scene can be slowed down and brought back" {
  var studio = scene_studio(1)
  studio.driver.retime(25, 24)
  expect mix_of(studio) == scene_at([0, 4167, 6250, 7292])

  studio.driver.retime(24, 25)
  expect mix_of(studio) == scene
}

test "a half rounds up, for targets and the playhead" {
  var driver = Driver()
  driver.load_mix(0, targets_of([(5, 100), (15, 200), (1001, 300)]))
  driver.locate(9)
  driver.retime(1, 2)
  expect driver.stored_mix(0) == targets_of([(3, 100), (8, 200), (501, 300)])[..]
  expect driver.playhead == 5
}

test "a retime can put the playhead on the other side of a cut" {
  var bench = Bench()
  bench.driver.load_mix(0, targets_of([(0, 0), (1012, 0), (1013, 4000), (5000, 4000)]))
  bench.driver.locate(1013)
  bench.feed(1000)
  expect bench.driver.mix_position(0) == 4000

  bench.driver.retime(24, 25)
  bench.feed(1000)
  expect bench.driver.playhead == 972 and bench.driver.mix_position(0) == 0
}

test "a retime waits for the stop, and forfeits the undo unless the rates are equal" {
  var studio = scene_studio(1, :touch)
  play_dip(edit studio)
  expect studio.driver.retime(24, each(24, 25)) fails :playing
  expect studio.driver.is_playing and studio.driver.playhead == 2500 and mix_of(studio) == scene

  studio.driver.stop()
  first = mix_of(studio)
  studio.driver.retime(25, 25)
  expect mix_of(studio) == first and first != scene
  studio.driver.undo()
  expect mix_of(studio) == scene

  play_dip(edit studio)
  studio.driver.stop()
  second = mix_of(studio)
  studio.driver.retime(24, 12)
  expect mix_of(studio) == second.map(target => Target { ..target, time: 2 * target.time })
  expect second != scene and studio.driver.mode(0) == :touch
  expect studio.driver.undo() fails :nothing_to_undo
}

test "streamed targets go on by the driver's own clock" {
  var studio = Studio(1)
  studio.driver.load_mix(0, scene)
  for target in targets_of([(0, 0), (4000, 2000)]) { studio.driver.add_target(1, target) }
  studio.run(1000)
  studio.driver.retime(24, 25)
  studio.run(1000)
  expect studio.driver.now == 2000
  expect studio.driver.mix_position(1) == 1000 and studio.driver.stored_mix(1) is none
}

test "one target that would go past the end of time stops every slider's retime" {
  longest = targets_of([(0, 0), (end_of_time, 4095)])
  var driver = Driver()
  driver.load_mix(0, scene)
  driver.load_mix(15, longest)
  driver.locate(2000)
  expect driver.retime(25, 24) fails :past_end_of_time
  expect driver.stored_mix(0) == scene[..] and driver.stored_mix(15) == longest[..]
  expect driver.playhead == 2000
}

test "a playhead that would go past the end of time stops a retime, and the undo is kept" {
  var studio = scene_studio(1, :touch)
  play_dip(edit studio)
  studio.driver.stop()
  written = mix_of(studio)
  studio.driver.locate(end_of_time / 2 + 1)
  expect studio.driver.retime(2, 1) fails :past_end_of_time
  expect mix_of(studio) == written and studio.driver.playhead == end_of_time / 2 + 1

  studio.driver.undo()
  expect mix_of(studio) == scene
}

test "a target and the playhead may land on the very end of time" {
  var driver = Driver()
  driver.load_mix(0, targets_of([(end_of_time / 2, 7)]))
  driver.locate(end_of_time / 2)
  driver.retime(10_000, 5000)
  expect driver.stored_mix(0) == targets_of([(end_of_time, 7)])[..]
  expect driver.playhead == end_of_time
}

test "sixteen mixes of an hour keep all their targets" {
  hour = List.filled_by(90_001, at => Target { time: 40 * at, position: at % 4096 })
  var driver = Driver()
  for slider in 0..16 { driver.load_mix(slider, hour) }

  driver.retime(24, 25)
  for slider in 0..16 {
    mix = driver.stored_mix(slider) else panic("it has a mix")
    expect mix.size == 90_001 and mix[90_000].time == 3_456_000
    expect mix[..3].map(target => Int(target.time)) == [0, 38, 77]
  }
}

test "a join that rounds to its first level's millisecond still leaves from the mix" {
  var bench = Bench()
  bench.driver.load_mix(0, targets_of([(0, 3000)]))
  bench.driver.set_mode(0, :latch)
  bench.driver.locate(1012)
  bench.driver.play()
  bench.feed(1000, capacitance: 1000, ticks: 988)
  bench.driver.stop()
  expect bench.driver.stored_mix(0)
    == targets_of([(0, 3000), (1012, 3000), (1013, 1000), (2000, 1000), (2500, 3000)])[..]

  bench.driver.retime(24, 25)
  expect bench.driver.stored_mix(0)
    == targets_of([(0, 3000), (972, 3000), (973, 1000), (1920, 1000), (2400, 3000)])[..]
}

test "a later pass writes into a retimed mix, with the same return time" {
  var bench = Bench()
  bench.driver.load_mix(0, scene)
  bench.driver.set_mode(0, :latch)
  bench.driver.locate(500)
  bench.driver.retime(2, 1)
  bench.driver.play()
  bench.feed(1000, capacitance: 1000, ticks: 500)
  bench.driver.stop()
  expect bench.driver.stored_mix(0)?.has(Target { time: 2000, position: 1500 }) == true

  bench.driver.undo()
  expect bench.driver.stored_mix(0) == scene_at([0, 8000, 12_000, 14_000])[..]
}

test "the host can still tell that a slider ran out of room" {
  var studio = scene_studio(1, :touch, Settings { room: 4 })
  play_dip(edit studio)
  studio.driver.stop()
  studio.driver.retime(24, 25)
  expect studio.driver.is_out_of_room(0)
}
