// Replays a fade on a simulated desk, and draws one slider as two fingers interrupt it.

import faders { Driver, HandEdit, Target, max_position, slider_count }
import faders/simulation { Desk, Finger, Slider }

const width = 48
const fade = [(0, 300), (200, 300), (1400, 3600), (2400, 3600), (3800, 600)]

fn main() {
  var driver = Driver(), desk = Desk(seed: 1, position: 300), edits = List<HandEdit>()
  for slider in 0..slider_count {
    for (time, position) in fade { driver.add_target(slider, Target { time, position }) }
  }

  Console.print("  ms  {"# is the slider, and + is the mix".pad_end(width)}  power")
  while driver.now < 4100 {
    move_finger(edit desk.sliders[0], driver.now)
    responses = driver.tick(desk.read())
    for slider, response in responses { desk.sliders[slider].advance(response.power) }

    if responses[0].hand_edit is some(made) { edits.push(made) }
    if driver.now % 100 == 0 {
      Console.print(draw(driver, desk.sliders[0], responses[0].power))
    }
  }

  Console.print("\nThe hand's edits:")
  for made in edits {
    Console.print("  {made.kind.name.pad_end(5)} at {made.time} ms, position {made.position}")
  }

  learned = driver.learned_friction(0) else panic("the slider has moved")
  real = desk.sliders[0].mechanics
  Console.print(
    "\nIt sticks until {real.sticking.round()}, and the driver learned {learned.sticking.round()}."
  )
  Console.print(
    "It slides at {real.sliding.round()}, and the driver learned {learned.sliding.round()}."
  )
}

// A bare finger catches the slider and pulls it down. Later a gloved one only stops it.
fn move_finger(edit slider: Slider, now: Int) {
  match now {
    900 => slider.finger = Finger { position: slider.position }
    1100..=1500 => if edit slider.finger is some(finger) { finger.position -= 3.0 }
    2800 => slider.finger = Finger { position: slider.position, is_gloved: true }
    1700 | 3100 => slider.finger = none
    else => {}
  }
}

fn draw(driver: Driver, slider: Slider, power: Int) -> Text {
  cap = driver.position(0).map(column_of)
  mix = driver.mix_position(0).map(column_of)
  var slot = ""
  for column in 0..width {
    slot.push(if cap == column { '#' } else if mix == column { '+' } else { '.' })
  }

  note = match slider.finger?.is_gloved {
    some(true) => "  gloved finger"
    some(false) => "  finger"
    none => if driver.is_held(0) { "  waiting" } else { "" }
  }

  "{"{driver.now}".pad_start(4)}  {slot}  {"{power}".pad_start(5)}{note}"
}

fn column_of(position: faders.Position) -> Int { position * width / (max_position + 1) }
