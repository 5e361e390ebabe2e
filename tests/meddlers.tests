// Sixteen fingers that take, move and leave their sliders at random.

import random
import ./studio { Studio }

pub data Meddlers { gloved_share: F64, stiffnesses: List<F64>, speeds: [F64; 16] = [0.0; 16] }

// Lets each finger act, and then runs one tick.
pub fn Meddlers.tick(edit self, edit studio: Studio, edit rng: random.Rng) {
  for slider in 0..16 {
    match rng.below(600) {
      0 => studio.grab(
        slider,
        rng.chance(@gloved_share),
        @stiffnesses[rng.below(@stiffnesses.size)],
      )
      1 | 2 => studio.let_go(slider)
      3..=8 => @speeds[slider] = [0.0, 0.2, 3.0, 20.0][rng.below(4)] * (rng.float() - 0.5)
      else => if edit studio.desk.sliders[slider].finger is some(finger) {
        finger.position += @speeds[slider]
      }
    }
  }

  studio.run(1)
}
