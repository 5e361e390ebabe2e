// The driver on a simulated desk. Every tick is checked against the rules, using what really
// happened on the desk and not what the driver believes.

import faders { Driver, HandEdit, Position, Settings, SliderIndex, Target }
import random
import /simulation { Desk, Finger, Mechanics }

pub data Studio {
  driver: Driver,
  desk: Desk,
  powers: [Int; 16] = [0; 16],
  powered_ticks: [Int; 16] = [0; 16],
  starts: [Int; 16] = [0; 16],  // How many times each motor has been switched on.
  edits: List<List<HandEdit>> = List.filled(16, List<HandEdit>()),
  resting_ticks: [Int; 16] = [0; 16],  // How long each slider has been still and unpowered.

  // Whether a finger has exerted any force on each slider since its motor last ran.
  was_pushed: [Bool; 16] = [false; 16],
}

// No motor can move a slider with these.
pub const jam = Mechanics { sticking: 2000.0, sliding: 2000.0 }

// How a hand's speed changes in a pull. A smooth one has the least jerk, which is how a hand
// reaches.
pub type Curve = steady | smooth | slowing | trailing_off

// How much of its distance a pull has covered, after this share of its time.
fn Curve.share(self, time: F64) -> F64 {
  match self {
    :steady => time
    :smooth => time.powi(3) * (10.0 - 15.0 * time + 6.0 * time * time)
    :slowing => 1.0 - (1.0 - time).powi(2)
    :trailing_off => 1.0 - (1.0 - time).powi(3)
  }
}

// Every slider starts at 1000.
pub fn Studio.new(seed: Int, settings: Settings = Settings {}) -> Studio {
  Studio { driver: Driver(settings), desk: Desk(seed, 1000) }
}

// Every slider has been learned, and is resting at 500.
pub fn Studio.learned(seed: Int) -> Studio {
  var studio = Studio(seed)
  studio.send_all(500)
  studio.run(500)
  studio
}

// Makes every slider looser and heavier than any from `Mechanics.draw`, so that it coasts longer.
pub fn Studio.wear_out(edit self, edit rng: random.Rng) {
  for edit slider in @desk.sliders {
    sliding = 30.0 + 40.0 * rng.float()
    slider.mechanics = Mechanics {
      sticking: 1.4 * sliding,
      sliding,
      inertia: 350.0 + 250.0 * rng.float(),
      drag: 12.0 * rng.float(),
    }
  }
}

pub fn Studio.send(edit self, slider: SliderIndex, position: Position, after: Int = 1) {
  @driver.add_target(slider, Target { time: @driver.now + after, position })
}

pub fn Studio.send_all(edit self, position: Position, after: Int = 1) {
  for slider in 0..16 { @send(slider, position, after) }
}

// Sends every slider jumps, fades, flutters and pauses, right up to both end stops.
pub fn Studio.send_wild_mix(edit self, edit rng: random.Rng, ticks: Int) {
  for slider in 0..16 {
    var after = 1, position = 1000
    while after < ticks {
      @send(slider, position, after)
      reach = [0, 0, 30, 300, 4000][rng.below(5)]
      position = (position + rng.below(2 * reach + 1) - reach).clamp(0, 4095)
      after += 1 + rng.below([1, 30, 200, 800][rng.below(4)])
    }
  }
}

pub fn Studio.distance(self, slider: SliderIndex, position: Int) -> F64 {
  (@desk.sliders[slider].position - F64(position)).abs()
}

// Puts a finger on the cap, wherever that is.
pub fn Studio.grab(edit self, slider: SliderIndex, is_gloved: Bool = false, stiffness: F64 = 12.0) {
  @desk.sliders[slider].finger = Finger {
    position: @desk.sliders[slider].position,
    stiffness,
    is_gloved,
  }
}

// Moves the finger on each of these sliders.
fn Studio.pull(edit self, sliders: [SliderIndex], distance: Int, ticks: Int, curve: Curve) {
  for tick in 0..ticks {
    share = curve.share(F64(tick + 1) / F64(ticks)) - curve.share(F64(tick) / F64(ticks))
    for slider in sliders {
      edit finger = @desk.sliders[slider].finger else panic("grab the slider first")
      finger.position += F64(distance) * share
    }

    @run(1)
  }
}

pub fn Studio.drag(edit self, slider: SliderIndex, distance: Int, ticks: Int) {
  @pull([slider], distance, ticks, :steady)
}

pub fn Studio.let_go(edit self, slider: SliderIndex) { @desk.sliders[slider].finger = none }

pub fn Studio.grab_all(edit self, is_gloved: Bool) {
  for slider in 0..16 { @grab(slider, is_gloved) }
}

pub fn Studio.pull_all(edit self, distance: Int, ticks: Int, curve: Curve = :steady) {
  @pull(List.filled_by(16, slider => SliderIndex(slider)), distance, ticks, curve)
}

pub fn Studio.let_all_go(edit self) {
  for slider in 0..16 { @let_go(slider) }
}

pub fn Studio.run(edit self, ticks: Int) {
  for _ in 0..ticks { @tick(@desk.read()) }
}

pub fn Studio.run_with_no_hold(edit self, ticks: Int) {
  for _ in 0..ticks {
    @run(1)
    @expect_no_hold()
  }
}

pub fn Studio.expect_no_hold(self) {
  for slider in 0..16 { expect not @driver.is_held(slider) }
}

// A slow call keeps the driver from ticking, so the motors run on at their last powers.
pub fn Studio.hold_up(edit self, ticks: Int) {
  for index, power in @powers {
    for _ in 0..ticks { @desk.sliders[index].advance(power) }
  }
}

pub fn Studio.tick(edit self, readings: [faders.Reading; 16]) {
  for index, response in @driver.tick(readings) {
    edit slider = @desk.sliders[index]
    if slider.finger is some(finger) and not finger.is_gloved { expect response.power == 0 }

    if @resting_ticks[index] >= 3 and @driver.mix_position(index) is some(wanted) {
      is_within = slider.position.is_near(F64(wanted), F64(@driver.settings.tolerance))
      if is_within { expect response.power == 0 }
    }

    before = @powers[index]
    expect response.power.abs() <= 40 + if before * response.power > 0 { before.abs() } else { 0 }

    if response.hand_edit is some(next) {
      expect @was_pushed[index] and response.power == 0
      expect_to_follow(@edits[index], next)
      @edits[index].push(next)
    }

    is_pushed = slider.finger is some(finger) and finger.stiffness > 0.0
    @was_pushed[index] = is_pushed or (@was_pushed[index] and response.power == 0)
    slider.advance(response.power)
    is_resting = response.power == 0 and slider.speed == 0.0
    @resting_ticks[index] = if is_resting { @resting_ticks[index] + 1 } else { 0 }
    @powers[index] = response.power
    if before == 0 and response.power != 0 { @starts[index] += 1 }
    if response.power != 0 { @powered_ticks[index] += 1 }
  }
}

fn expect_to_follow(earlier: [HandEdit], next: HandEdit) {
  if earlier.last() is some(latest) {
    expect next.time > latest.time
    expect (next.kind == :start) == (latest.kind == :end)
  } else {
    expect next.kind == :start
  }
}
