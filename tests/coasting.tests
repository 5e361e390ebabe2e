// A slider that coasts for longer than any from `Mechanics.draw` still mustn't make an edit.

import faders { Settings }
import math { pi }
import random
import /simulation { Desk, Mechanics }
import ./studio { Studio }

const heavy = Mechanics { sticking: 70.0, sliding: 50.0, inertia: 450.0, drag: 8.0 }
const slippery = Mechanics { sticking: 55.0, sliding: 40.0, inertia: 350.0, drag: 5.0 }

// Slider 0 is about to cross the desk at the highest speed.
fn racing_studio(mechanics: Mechanics) -> Studio {
  var studio = Studio(1, Settings { top_speed: 16 })
  studio.desk = Desk(seed: 1)
  studio.desk.sliders[0].mechanics = mechanics
  studio.send(0, 4000)
  studio
}

test "a heavy slider that's still coasting 64 ms after its mix is cleared makes no edit" {
  var studio = racing_studio(heavy)
  studio.run(150)
  studio.driver.clear_targets(0)
  studio.run(500)
  expect studio.edits[0].is_empty() and not studio.driver.is_held(0)
}

test "a slider that's slippery enough to seem pulled along makes no edit" {
  var studio = racing_studio(slippery)
  studio.run(2000)
  expect studio.edits[0].is_empty()
}

test "a lone spike at any point of a long coast makes no edit" {
  var cut = racing_studio(heavy)
  cut.run(150)
  cut.driver.clear_targets(0)
  spike = each(0, 4095)
  for delay in 0..100 {
    var studio = copy cut
    studio.run(delay)
    var readings = studio.desk.read()
    readings[0].position = spike
    studio.tick(readings)
    studio.run(130 - delay)
    expect studio.desk.sliders[0].speed == 0.0 and studio.edits[0].is_empty()
  }
}

test "worn sliders make no edit, whichever way they're going when their power is cut" (seed: Int) {
  (from, to) = each((0, 4095), (4095, 0))
  var studio = Studio(seed, Settings { top_speed: 16 }), rng = random.new(seed)
  studio.desk = Desk(seed, from)
  studio.wear_out(edit rng)
  studio.send_all(to)
  for slider in 0..16 {
    studio.run(15)
    studio.driver.clear_targets(slider)
  }

  studio.run(400)
  expect studio.edits.all(edits => edits.is_empty())
}

test "a hand that takes over a moving slider is recorded without having to stop it" (seed: Int) {
  var studio = Studio(seed)
  studio.send(0, 4000)
  studio.run(180)

  studio.grab(0)
  hand_speed = each(-5, 1, 6, 12)
  studio.drag(0, hand_speed * 97, 97)

  // The hand's own braking can add a third span to the wait. After that, the next 9 counts are its.
  waited_at = studio.driver.position(0) else panic("it has been read")
  while studio.driver.position(0) is some(position) and (position - waited_at).abs() <= 8 {
    studio.drag(0, hand_speed, 1)
  }

  expect studio.edits[0].first()?.kind == :start
}

test "a gloved hand that pulls a moving slider back is recorded after the longer wait" (seed: Int) {
  var studio = Studio(seed)
  studio.send(0, 4000)
  studio.run(250)

  studio.grab(0, is_gloved: true)
  while not studio.driver.is_held(0) { studio.drag(0, -5, 1) }
  studio.drag(0, -5 * 101, 101)
  expect studio.edits[0].first()?.kind == :start
}

test "a gloved hand that pulls a steadily gliding slider 2 cm in 200 ms can make an edit" {
  var studio = Studio.learned(each(1, 2))
  studio.send(0, 3500, after: 3000)
  studio.run(800)

  // It speeds up and slows down smoothly.
  studio.grab(0, is_gloved: true)
  for step in 0..20 {
    studio.drag(0, (-63.0 * ((F64(step) + 0.5) * pi / 20.0).sin()).to_int_clamped(), 10)
  }

  studio.run(100)
  expect studio.edits[0].first()?.kind == :start
}
