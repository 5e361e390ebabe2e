// Times the tick over ten minutes of a busy desk. Every slider gets a target for every tick, and
// each is dragged by a finger for one second in eight.

import faders { Driver, Reading, Target, slider_count }
import faders/simulation { Desk, Finger }

const ticks = 600_000

fn main() {
  readings = simulate_session()

  var driver = loaded_driver(), powered = 0, edits = 0
  start = Clock.monotonic()
  for reading in readings {
    for response in driver.tick(reading) {
      powered += Int(response.power != 0)
      edits += Int(response.hand_edit is not none)
    }
  }

  mean_nanos = (Clock.monotonic() - start).micros() * 1000 / ticks
  Console.print(
    "Motors were on for {powered * 100 / (ticks * slider_count)}% of the time, and there were {edits} edits."
  )
  Console.print("A tick took {mean_nanos} ns on average.")

  driver = loaded_driver()
  micros = readings
    .map(reading => {
      tick_start = Clock.monotonic()
      _ = driver.tick(reading)
      (Clock.monotonic() - tick_start).micros()
    })
    .sorted()

  Console.print(
    "99.9% took at most {micros[ticks * 999 / 1000]} us, and the slowest {micros[ticks - 1]} us."
  )
}

fn loaded_driver() -> Driver {
  var driver = Driver()
  for slider in 0..slider_count {
    for time in 1..=ticks {
      position = (2000.0 + 1800.0 * (F64(time) / F64(300 + 20 * slider)).sin()).to_int_clamped(
        0,
        faders.max_position,
      )
      driver.add_target(slider, Target { time, position })
    }
  }

  driver
}

// The driver is deterministic, so playing these readings to a new one times it without the desk.
fn simulate_session() -> List<[Reading; slider_count]> {
  var driver = loaded_driver(), desk = Desk(seed: 1, position: 2000)
  List.filled_by(ticks, now => {
    readings = desk.read()
    for index, response in driver.tick(readings) {
      edit slider = desk.sliders[index]
      slider.advance(response.power)
      is_dragged = (now + 500 * index) % 8000 < 1000
      slider.finger = if is_dragged {
        Finger { position: slider.position + 45.0 * (F64(now) / 80.0).sin() }
      } else {
        none
      }
    }

    readings
  })
}
