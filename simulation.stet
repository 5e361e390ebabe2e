// Simulated sliders, with sticking, noisy sensors and fingers, to run the driver against.
// Lengths are in counts, times in ticks, and forces in the motor power that would match them.

pub module

import random
import ./faders { Position, Power, Reading }
import ./src/units { max_position, position_noise, slider_count }

const steps_per_tick = 4
const idle_capacitance = 400
const skin_capacitance = 900
const capacitance_noise = 60

// Friction is halfway from sticking to sliding at this speed.
const slip_speed = 0.15

// A fingertip's damping, as a multiple of its stiffness.
const finger_damping = 3.0

pub data Mechanics {
  sticking: F64 = 240.0,   // The force that starts it moving.
  sliding: F64 = 180.0,    // The force that keeps it moving.
  unevenness: F64 = 0.05,  // The fraction by which both vary along the travel.
  inertia: F64 = 280.0,    // The force for each unit of acceleration.
  drag: F64 = 14.0,        // The force for each unit of speed.
}

// Draws from the whole range of sliders that the driver is tuned for.
pub fn Mechanics.draw(edit rng: random.Rng) -> Mechanics {
  sliding = 80.0 + 220.0 * rng.float()
  Mechanics {
    sticking: sliding * (1.1 + 0.4 * rng.float()),
    sliding,
    unevenness: 0.1 * rng.float(),
    inertia: 210.0 + 140.0 * rng.float(),
    drag: 11.0 + 6.0 * rng.float(),
  }
}

// A finger pulls the cap toward its own position, like a damped spring.
pub data Finger {
  position: F64,
  stiffness: F64 = 12.0,    // This is about 1 N/mm. With 0, the finger only brushes the cap.
  is_gloved: Bool = false,  // The touch sensor can't see a gloved finger.
}

pub type Slider {
  pub mechanics: Mechanics,
  pub finger: Finger? = none,
  pub readonly position: F64,
  pub readonly speed: F64 = 0.0,
  noise: random.Rng,
}

pub fn Slider.new(
  position: Position,
  mechanics: Mechanics = Mechanics {},
  seed: Int = 0,
) -> Slider {
  Slider { mechanics, position: F64(position), noise: random.new(seed) }
}

pub fn Slider.read(edit self) -> Reading {
  jitter = (@noise.float() - @noise.float()) * F64(position_noise)
  skin = if @finger is some(finger) and not finger.is_gloved { skin_capacitance } else { 0 }
  Reading {
    position: (@position + jitter).round().to_int_clamped(0, max_position),
    capacitance: u16(idle_capacitance + skin + @noise.below(capacitance_noise)),
  }
}

// Lets one tick pass with the motor at this power.
pub fn Slider.advance(edit self, power: Power) {
  for _ in 0..steps_per_tick { @step(F64(power), 1.0 / F64(steps_per_tick)) }
}

fn Slider.step(edit self, motor: F64, duration: F64) {
  force = motor + @finger_force() - @mechanics.drag * @speed
  friction = @friction()
  if @speed == 0.0 and force.abs() <= friction { return }

  direction = if @speed == 0.0 { force.sign() } else { @speed.sign() }
  speed = @speed + (force - friction * direction) / @mechanics.inertia * duration

  // Friction can stop a slider, but can't turn it around.
  @speed = if speed * direction > 0.0 { speed } else { 0.0 }
  unstopped = @position + @speed * duration
  @position = unstopped.clamp(0.0, F64(max_position))
  if @position != unstopped { @speed = 0.0 }
}

fn Slider.finger_force(self) -> F64 {
  finger = @finger else return 0.0
  finger.stiffness * (finger.position - @position - finger_damping * @speed)
}

fn Slider.friction(self) -> F64 {
  slip = @speed / slip_speed
  even = @mechanics.sliding + (@mechanics.sticking - @mechanics.sliding) / (1.0 + slip * slip)
  even * (1.0 + @mechanics.unevenness * (@position / 150.0).sin())
}

pub data Desk { sliders: [Slider; slider_count] }

// Sixteen sliders at one position, each with mechanics of its own.
pub fn Desk.new(seed: Int, position: Position = 0) -> Desk {
  var rng = random.new(seed), sliders = [Slider(position); slider_count]
  for edit slider in sliders {
    slider = Slider(position, Mechanics.draw(edit rng), rng.below(1 << 60))
  }

  Desk { sliders }
}

pub fn Desk.read(edit self) -> [Reading; slider_count] {
  var readings = [Reading { position: 0, capacitance: 0 }; slider_count]
  for index in 0..slider_count { readings[index] = @sliders[index].read() }
  readings
}
