import faders { Settings, Speed, Target }
import random
import /simulation { Desk, Mechanics }
import ./meddlers { Meddlers }
import ./studio { Studio }

test "a slider that's brushed at top speed coasts a long way, and makes no edit" {
  var studio = Studio(1, Settings { top_speed: 16 })
  studio.desk.sliders[0].mechanics = Mechanics {
    sticking: 88.0,
    sliding: 80.0,
    inertia: 350.0,
    drag: 11.0,
  }

  studio.send(0, 4000)
  studio.run(150)

  studio.grab(0, stiffness: 0.0)
  brushed_at = studio.desk.sliders[0].position
  studio.run(each(1, 20, 500))
  studio.let_go(0)
  studio.run(45)
  expect studio.desk.sliders[0].position > brushed_at + 200.0

  studio.run(600)
  expect studio.edits[0].is_empty() and studio.distance(0, 4000) <= 12.0
}

test "a hand that only stops a slider makes no edit, however the motor tugs at it" (seed: Int) {
  var studio = Studio(seed)
  for slider in 0..16 { studio.send(slider, 4000) }
  studio.run(200)
  for slider in 0..16 { studio.grab(slider, is_gloved: slider > 3) }
  studio.run(2000)
  expect studio.edits.all(edits => edits.is_empty())
}

test "a relaxed finger that keeps still makes no edit when it springs back" {
  var studio = Studio(1, Settings { top_speed: 16 })
  studio.desk.sliders[0].mechanics = Mechanics { sticking: 90.0, sliding: 80.0, inertia: 350.0 }
  studio.send(0, 4000)
  studio.run(150)
  studio.grab(0, is_gloved: each(false, true), stiffness: 0.9)
  studio.run(400)
  expect studio.edits[0].is_empty()
}

// The seeds are fixed because of the limit in README.md: up to once in 2,000 times, one of the
// softer fingers springs back so slowly that it outlasts the wait.
test "no finger that keeps still makes an edit, however soft, and whatever move it meets" {
  (seed, top_speed) = (each(0..30), each(6, 16))
  var studio = Studio(seed, Settings { top_speed }), rng = random.new(seed)
  studio.desk = Desk(seed, 2000)
  for slider in 0..16 {
    reach = [300, 2000][rng.below(2)]
    studio.send(slider, 2000, after: 0)
    studio.send(
      slider,
      2000 + rng.below(2 * reach + 1) - reach,
      1 + rng.below([1, 2000][rng.below(2)]),
    )
  }

  studio.run(100 + rng.below(100))
  for slider in 0..16 {
    studio.grab(slider, rng.chance(0.5), [0.5, 0.7, 1.0, 1.4, 3.0, 50.0][rng.below(6)])
  }

  studio.run(1500)
  expect studio.edits.all(edits => edits.is_empty())
}

test "a gesture comes back as a few edits, and replaying them retraces it" (
  seed: Int,
  is_gloved: Bool,
) {
  var studio = Studio(seed), path = List<F64>()
  for target in [1500, 1000] {
    studio.send(0, target)
    studio.run(500)
  }

  studio.grab(0, is_gloved)
  for time in 0..1600 {
    studio.drag(0, if time < 500 { 3 } else if 800 <= time < 1500 { -1 } else { 0 }, 1)
    path.push(studio.desk.sliders[0].position)
  }

  studio.let_go(0)
  studio.run(1400)
  edits = copy studio.edits[0]
  expect 4 <= edits.size <= 20 and edits[edits.size - 1].kind == :end

  for made in edits {
    studio.driver.add_target(0, Target { time: made.time + 3000, position: made.position })
  }

  for time, position in path {
    studio.run(1)

    // It's within 1 mm, or 5 mm while it's making up for the time that a push took.
    is_starting = time < 200 or 800 <= time < 1000
    expect studio.desk.sliders[0].position.is_near(position, if is_starting { 205.0 } else { 41.0 })
  }

  expect studio.edits[0] == edits
}

// Studio checks the rules in each tick.
test "the rules hold while sixteen fingers meddle with a wild mix" (seed: Int, top_speed: Speed) {
  var studio = Studio(seed, Settings { top_speed }), rng = random.new(seed)
  var meddlers = Meddlers { gloved_share: 0.5, stiffnesses: [0.0, 6.0, 12.0, 50.0] }
  studio.send_wild_mix(edit rng, 3000)
  for _ in 0..3000 { meddlers.tick(edit studio, edit rng) }

  // Whatever they did, each gesture ends, and each slider comes back to the mix.
  for slider in 0..16 {
    studio.let_go(slider)
    studio.send(slider, 2000)
  }

  studio.run(6000)
  expect studio.edits.any(edits => not edits.is_empty())
  for slider in 0..16 {
    expect studio.distance(slider, 2000) <= 20.0
    if studio.edits[slider].last() is some(latest) { expect latest.kind == :end }
  }
}
