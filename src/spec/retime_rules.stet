// What a retime may do to a mix, for the claims. None of this runs.

import ../retime { RateChange }
import ../track { Target }

pub spec fn is_retimed(before: [Target], after: [Target], change: RateChange) -> Bool {
  opaque

  keeps_targets(before, after, change) and makes_up_nothing(before, after, change)
}

// Each target goes to its new time, unless the one before it lands there. If that never happens,
// there's nothing else in the mix.
pub spec fn keeps_targets(before: [Target], after: [Target], change: RateChange) -> Bool {
  after.size <= before.size
    and every at in 0..before.size {
      is_crowded_out(before, at, change)
        or any target in after { is_moved(before[at], target, change, slack: 0) }
    }
    and if every at in 0..before.size { not is_crowded_out(before, at, change) } {
      after.size == before.size
        and every at in 0..before.size { is_moved(before[at], after[at], change, slack: 0) }
    }
}

// However its targets crowd, the mix begins and ends as it did, and every target is an old one. So
// is every line that's long enough to play a level between its ends.
pub spec fn makes_up_nothing(before: [Target], after: [Target], change: RateChange) -> Bool {
  before.size > 0
    and after.size > 0
    and is_moved(before[0], after[0], change, slack: 0)
    and is_moved(before[before.size - 1], after[after.size - 1], change, slack: 1)
    and every target in after { is_old_target(before, target, change) }
    and every at in 1..after.size { is_old_line(before, after[at - 1], after[at], change) }
}

pub spec fn is_old_target(before: [Target], target: Target, change: RateChange) -> Bool {
  any source in before { is_moved(source, target, change, slack: 1) }
}

pub spec fn is_old_line(before: [Target], from: Target, to: Target, change: RateChange) -> Bool {
  to.time == from.time + 1 or any at in 1..before.size {
    is_moved(before[at - 1], from, change, slack: 1) and is_moved(before[at], to, change, slack: 0)
  }
}

pub spec fn is_crowded_out(targets: [Target], at: Int, change: RateChange) -> Bool {
  0 < at < targets.size and change.scale(targets[at - 1].time) == change.scale(targets[at].time)
}

// Whether it has the same level, and is at most `slack` milliseconds after its new time.
pub spec fn is_moved(source: Target, target: Target, change: RateChange, slack: Int) -> Bool {
  target.position == source.position and 0 <= target.time - change.scale(source.time) <= slack
}
