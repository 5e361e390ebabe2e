// Times the ticks of a pass in which all sixteen sliders write, with a minute's mix and with an
// hour's. It fails if they take much longer with the hour's. It times a stop and a retime too.

import faders { Driver, Reading, Settings, Target, slider_count }

const pass_ticks = 20_000
const tries = 5

// The best of several tries, in nanoseconds, so that a busy machine doesn't count.
data Timing { first_tick: Int, mean_tick: Int, stop: Int, retime: Int }

fn main() -> u8 {
  (minute, hour) = (time_passes(60_000), time_passes(3_600_000))
  for (name, timing) in [("a minute", minute), ("an hour", hour)] {
    Console.print(
      "With {name}: the first tick took {timing.first_tick} ns, a tick {timing.mean_tick} ns on average, the stop {timing.stop / 1000} us, and a retime {timing.retime / 1000} us."
    )
  }

  // Walking half an hour of targets would take a hundred times this allowance.
  is_steady =
    hour.first_tick <= minute.first_tick + 10_000 and hour.mean_tick <= 3 * minute.mean_tick
  if is_steady { 0 } else { 1 }
}

fn time_passes(length: Int) -> Timing {
  mix = List.filled_by(length / 40 + 1, at => Target { time: 40 * at, position: at * 7 % 4096 })
  var driver = Driver(Settings { room: pass_ticks })
  for slider in 0..slider_count {
    driver.load_mix(slider, mix)
    driver.set_mode(slider, :latch)
  }

  var best = time_pass(edit driver, length / 2)
  for _ in 1..tries {
    next = time_pass(edit driver, length / 2)
    best = Timing {
      first_tick: min(best.first_tick, next.first_tick),
      mean_tick: min(best.mean_tick, next.mean_tick),
      stop: min(best.stop, next.stop),
      retime: min(best.retime, next.retime),
    }
  }

  best
}

fn time_pass(edit driver: Driver, start: Int) -> Timing {
  driver.locate(start)
  driver.play()
  first_tick = nanos_of(() => wiggle(edit driver, 1))
  mean_tick = nanos_of(() => wiggle(edit driver, pass_ticks)) / pass_ticks
  stop = nanos_of(() => driver.stop())
  driver.undo()
  retime = nanos_of(() => driver.retime(25, 24))
  driver.retime(24, 25)
  Timing { first_tick, mean_tick, stop, retime }
}

// A bare finger moves each slider up and down, five times a second.
fn wiggle(edit driver: Driver, ticks: Int) {
  for _ in 0..ticks {
    position = 1000 + 5 * (driver.now % 200 - 100).abs()
    _ = driver.tick([Reading { position, capacitance: 1300 }; slider_count])
  }
}

fn nanos_of<E>(work: fn() fails E) -> Int {
  start = Clock.monotonic()
  work()
  (Clock.monotonic() - start).micros() * 1000
}
