// Movements that are too small, or too slow, to tell from noise.

import ./bench { Bench }
import ./scene { full_studio, mixes_of, targets_of }
import ./studio { Studio }

const two_fades =
  targets_of([(0, 2000), (30_000, 2000), (34_000, 3500), (50_000, 3500), (55_000, 0)])

fn brush(edit studio: Studio, distance: Int = 15) {
  studio.grab_all(is_gloved: true)
  studio.pull_all(distance, 200)
  studio.let_all_go()
}

test "a brush of a glove doesn't wipe a mix long afterward" {
  var studio = full_studio(2, two_fades, :latch)
  brush(edit studio)
  studio.run(5000)
  edits = copy studio.edits

  studio.driver.play()
  studio.run(60_000)
  studio.driver.stop()
  expect studio.edits == edits and edits[9].is_empty() and edits[0].is_empty()
  expect mixes_of(studio).all(mix => mix == two_fades)
}

test "a brush during a pass starts no gesture more than 2 s afterward" {
  var studio = full_studio(each(0..8), two_fades, :latch)
  studio.driver.play()
  studio.run(1000)
  brush(edit studio)
  brushed_at = studio.driver.now
  studio.run(28_000)
  for edits in studio.edits {
    expect edits.all(made => made.kind != :start or made.time <= brushed_at + 2000)
  }
}

type Nudge = Int where -8 <= it <= 8

test "the worst noise starts no gesture 2 s after any nudge, even in a long hold" (
  nudge: Nudge,
  wait: u8,
  is_resisting: Bool,
) {
  var bench = Bench()
  if is_resisting {
    bench.send(2000)
    bench.feed(1000, ticks: 4300)
  }

  bench.feed(1000, ticks: 8 * Int(wait))
  bench.feed(1000 + nudge, ticks: 2000)
  for noise in [4, -4, 4] { bench.feed(1000 + nudge + noise, ticks: 5) }
  expect bench.edits.is_empty()
}

test "a glove at 1 mm a second, or a quarter of that, is recorded, and a bare finger far slower" {
  (is_gloved, distance, ticks) = each((true, 164, 4000), (true, 82, 8000), (false, 60, 60_000))
  var studio = full_studio(1, targets_of([(0, 2000)]), :touch)
  studio.grab_all(is_gloved)
  studio.pull_all(distance, ticks)
  for edits in studio.edits {
    expect edits.first() is some(start) and (start.position - 2000).abs() <= 8
  }
}

test "a creep of 17 counts in 900 ms is noticed through the worst noise, whenever it begins" (
  wait: u8,
) {
  var bench = Bench()
  bench.feed(1004, ticks: 2000 + 4 * Int(wait))
  for tick in 0..900 { bench.feed(996 + tick * 18 / 900) }
  expect bench.edits.first()?.kind == :start
}
