import faders { Settings, Speed }
import random
import /simulation { Mechanics }
import ./bench { Bench }
import ./studio { Studio }

test "a gloved hand that stops, reverses or hurries a glide cuts its power within 40 ms" (
  seed: Int,
) {
  var studio = Studio.learned(seed)
  studio.send(0, 3500, after: 1000)
  studio.run(300)

  studio.grab(0, is_gloved: true)
  hand_speed = each(0, -5, 15)
  studio.drag(0, hand_speed * 40, 40)
  powered = studio.powered_ticks[0]

  // A slider that's hurried past its aim just lands, and the hand shows once it can't be coasting.
  studio.drag(0, hand_speed * 80, 80)
  expect studio.driver.is_held(0) and studio.powered_ticks[0] == powered
}

// A still hand only resists as it's pressed on, so a slower fade takes longer to find it.
test "a still gloved hand is found before it's pushed a millimeter, however slow the fade" (
  seed: Int,
) {
  (fade_ticks, allowed_ticks) = each((1000, 40), (3000, 100), (10_000, 300), (30_000, 600))
  var studio = Studio.learned(seed), was_found = [false; 16]
  studio.send_all(3500, after: fade_ticks)
  studio.run(300 + seed.floor_mod(400))

  for slider in 0..16 { studio.grab(slider, is_gloved: true) }
  grabbed_at = studio.desk.sliders.map(slider => slider.position)
  for _ in 0..allowed_ticks {
    studio.run(1)
    for index, slider in studio.desk.sliders {
      expect slider.position.is_near(grabbed_at[index], 41.0)
      if studio.driver.is_held(index) { was_found[index] = true }
    }

    if was_found == [true; 16] { break }
  }

  expect was_found == [true; 16]

  // The fingertip springs back, but it was the motor that pressed it.
  studio.run(200)
  expect studio.edits.all(edits => edits.is_empty())
}

test "a gloved hand that holds a resting slider stops the push, and teaches nothing" (seed: Int) {
  var studio = Studio.learned(seed)
  learned = studio.driver.learned_friction(0)
  studio.grab(0, is_gloved: true, stiffness: each(12.0, 100.0))
  studio.send(0, 3000)
  studio.run(130)
  expect studio.driver.is_held(0) and studio.powers[0] == 0
  expect studio.driver.learned_friction(0) == learned

  studio.let_go(0)
  studio.run(1100)
  expect studio.distance(0, 3000) <= 12.0
}

test "a slider that doesn't come loose under 65% power counts as held" {
  var bench = Bench(), hardest = 0
  bench.send(each(0, 2000))
  for _ in 0..200 {
    bench.feed(1000)
    hardest = max(hardest, bench.power.abs())
  }

  expect bench.is_held() and hardest / 10 == 65
}

test "a gloved hand moves a resting slider with no fight" (seed: Int) {
  var studio = Studio(seed)
  studio.send(0, 1000)
  studio.run(100)
  studio.grab(0, is_gloved: true)
  studio.drag(0, each(-100, 2000), 1000)
  expect studio.driver.is_held(0) and studio.powered_ticks[0] == 0
}

test "a gloved hand that stays is tried less and less often" {
  var studio = Studio.learned(1), waits = List<Int>()
  studio.grab(0, is_gloved: true)
  studio.send(0, 3000)
  for _ in 0..5 {
    while not studio.driver.is_held(0) { studio.run(1) }
    start = studio.driver.now
    while studio.driver.is_held(0) { studio.run(1) }
    waits.push(studio.driver.now - start)
  }

  expect waits == [500, 1000, 2000, 4000, 4000]
}

test "a slider that gets dirty, or is cleaned, is learned again" {
  clean = Mechanics { sticking: 120.0, sliding: 100.0 }
  dirty = Mechanics { sticking: 450.0, sliding: 300.0 }
  var studio = Studio(1)
  for mechanics in [clean, dirty, clean] {
    studio.desk.sliders[0].mechanics = mechanics
    for move in 0..10 {
      target = if move % 2 == 0 { 3000 } else { 500 }
      studio.send(0, target)
      studio.run(if move == 0 { 2500 } else { 600 })
      expect studio.distance(0, target) <= 12.0
    }

    expect studio.driver.learned_friction(0) is some(learned)
      and learned.sticking.is_near(mechanics.sticking, 40.0)
  }
}

test "no mix is mistaken for a hand" (seed: Int, top_speed: Speed) {
  var studio = Studio(seed, Settings { top_speed }), rng = random.new(seed)
  studio.send_wild_mix(edit rng, 2500)
  studio.run_with_no_hold(3000)
}

test "a loose slider that coasts on after the mix has turned isn't mistaken for a held one" {
  var studio = Studio(1, Settings { top_speed: 16 })
  studio.desk.sliders[0].mechanics = Mechanics { sticking: 120.0, sliding: 100.0, inertia: 350.0 }
  studio.send(0, 4095)
  studio.send(0, 4095, after: 200)
  studio.send(0, 0, after: 201)
  studio.run(600)
  expect not studio.driver.is_held(0) and studio.distance(0, 0) <= 12.0
}

test "lone spikes during a glide aren't mistaken for a hand" (seed: Int) {
  var studio = Studio(seed)
  studio.send(0, 4000)
  for now in 0..700 {
    var readings = studio.desk.read()
    if now % 37 == 0 {
      readings[0].position = if now % 2 == 0 { 0 } else { 4095 }
    }

    studio.tick(readings)
    expect not studio.driver.is_held(0)
  }

  expect studio.distance(0, 4000) <= 12.0
}

test "a gloved hand that holds a slider half a millimeter from the mix isn't tugged at for ever" {
  var studio = Studio.learned(1)
  for slider in 0..16 { studio.grab(slider, is_gloved: true) }
  studio.starts = [0; 16]
  studio.send_all(526)
  studio.run(3000)
  expect studio.starts.all(starts => starts <= 3)
}

test "a move that springs back teaches nothing" {
  var studio = Studio.learned(1)
  studio.desk.sliders[0].mechanics = Mechanics { sticking: 120.0, sliding: 100.0 }
  learned = studio.driver.learned_friction(0)
  studio.grab(0, is_gloved: true, stiffness: 4.0)
  studio.send(0, 550)
  studio.run(300)
  expect studio.driver.is_held(0) and studio.driver.learned_friction(0) == learned
}

// The waits leave room for three tries. A soft hand can let a move or two finish before it's found.
test "a still gloved hand hears only a few motor starts, wherever the mix stands" (seed: Int) {
  var studio = Studio.learned(seed), rng = random.new(seed)
  for slider in 0..16 {
    studio.grab(slider, is_gloved: true, stiffness: 3.0 * F64(16).pow(rng.float()))
    reach = [40, 100, 500][rng.below(3)]
    studio.send(slider, 500 + rng.below(2 * reach + 1) - reach)
  }

  studio.starts = [0; 16]
  studio.run(2000)
  for slider, starts in studio.starts { expect starts <= 8 and studio.edits[slider].is_empty() }
}

test "a mix that pauses and then races on isn't mistaken for a hand" {
  var studio = Studio(1, Settings { top_speed: 16 })
  studio.send(2, 2000)
  studio.send(2, 2000, after: 230)
  studio.send(2, 4000, after: 231)
  studio.run(500)
  expect not studio.driver.is_held(2)
}

test "no mix that stops and goes is mistaken for a hand, even with lone spikes" (
  seed: Int,
  top_speed: Speed,
) {
  var studio = Studio(seed, Settings { top_speed }), rng = random.new(seed)
  for slider in 0..16 {
    var after = 1, position = 1000, way = 1
    while after < 1500 {
      studio.send(slider, position, after)
      after += 1 + rng.below(100)
      studio.send(slider, position, after)
      if position == 0 or position == 4095 { way = -way }
      position = (position + way * (1 + rng.below(900))).clamp(0, 4095)
      after += 1 + rng.below([1, 40][rng.below(2)])
    }
  }

  for now in 0..1500 {
    var readings = studio.desk.read()
    if now % 23 == 0 {
      for edit reading in readings { reading.position = rng.below(4096) }
    }

    studio.tick(readings)
    studio.expect_no_hold()
  }
}
