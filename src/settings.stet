import ./units { Speed, max_position }

// A sticky slider jumps some 25 counts as it comes loose. With a smaller tolerance than this, it
// would hop back and forth over its target.
pub type Tolerance = Int where 12 <= it <= max_position

pub type ReturnTime = Int where 1 <= it <= 5000

pub data Settings {
  // A slider that's resting this many counts from its target, or fewer, stays unpowered.
  tolerance: Tolerance = 12,

  // A lower speed is quieter, and takes longer over a jump in the mix.
  top_speed: Speed = 12,

  // A touch begins when the capacitance reaches the first, and ends when it falls to the second.
  touch_capacitance: u16 = 1000,
  release_capacitance: u16 = 700,

  // When writing ends, a mix takes this many milliseconds to get back to its old level.
  return_time: ReturnTime = 500,

  // How many points each slider may write in a pass, counting its joins and returns. The memory for
  // them is set aside when its mix is loaded.
  room: Size = 10_000,
} where release_capacitance < touch_capacitance
