import random
import /simulation { Finger, Mechanics, Slider }

type Rig { slider: Slider, servo: Servo }

fn Rig.new(seed: Int) -> Rig {
  var rng = random.new(seed)
  Rig { slider: Slider(1000, Mechanics.draw(edit rng), seed), servo: Servo() }
}

// Returns the power in each tick.
fn Rig.seek(edit self, target: Position, ticks: Size) -> List<Int> {
  List.filled_by(ticks, _ => {
    goal = Goal { now: target, ahead: target }
    expect @servo.follow(goal, @slider.read().position, Settings {}, may_show_hold_up: false)
      is none
    @slider.advance(@servo.power)
    @servo.power
  })
}

test "a slider goes to its target, and rests there unpowered" (seed: Int, target: Position) {
  var rig = Rig(seed)
  _ = rig.seek(if target < 2000 { 4095 } else { 0 }, 800)
  _ = rig.seek(target, 800)
  expect (rig.slider.position - F64(target)).abs() <= 12.0
  expect rig.seek(target, 500).all(power => power == 0)
}

test "noise doesn't wake a slider at the very edge of its tolerance" (seed: Int) {
  var rig = Rig(seed)
  expect rig.seek(1012, 2000).all(power => power == 0)
  expect rig.seek(988, 2000).all(power => power == 0)
  expect rig.seek(1021, 50).any(power => power > 0)
}

test "a few moves teach it the slider's friction" (seed: Int) {
  var rig = Rig(seed)
  expect rig.servo.friction is none
  for target in [2000, 500, 3000, 1000] { _ = rig.seek(target, 600) }

  learned = rig.servo.friction else panic("it has moved")
  expect (learned.sticking / rig.slider.mechanics.sticking - 1.0).abs() < 0.25

  // Friction varies by 10% along the travel, and braking a slider that's lighter than the nominal
  // one looks like up to 25 more.
  sliding = rig.slider.mechanics.sliding
  expect (learned.sliding - sliding).abs() < 0.1 * sliding + 25.0
}

test "a sticky slider starts much sooner once it's been learned" {
  var rig = Rig {
    slider: Slider(1000, Mechanics { sticking: 400.0, sliding: 300.0 }),
    servo: Servo(),
  }

  var delays = List<Int>()
  for target in [2000, 3000] {
    start = rig.slider.position
    var delay = 0
    while rig.slider.position < start + 5.0 {
      _ = rig.seek(target, 1)
      delay += 1
    }

    delays.push(delay)
    _ = rig.seek(target, 600)
  }

  expect delays[0] > 90 and delays[1] < 40
}

test "a hand that helps a slider along doesn't teach it less friction than none" {
  var rig = Rig {
    slider: Slider(1000, Mechanics { sticking: 100.0, sliding: 80.0 }),
    servo: Servo(),
  }

  _ = rig.seek(3000, 80)
  for tick in 0..600 {
    // Its pull builds to 40 more than the friction.
    lead = 3.0 * rig.slider.speed + F64(min(tick, 120))
    rig.slider.finger = Finger { position: rig.slider.position + lead, stiffness: 1.0 }
    _ = rig.seek(3000, 1)
    if rig.servo.is_resting() { break }
  }

  rig.slider.finger = none
  _ = rig.seek(3000, 100)
  expect rig.servo.friction?.sliding == 0.0
}

test soften {
  0, 500       => 40
  300, 500     => 340
  300, 100     => 100
  300, -500    => -40
  -300, -500.0 => -340
}
