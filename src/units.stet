// The numbers that pass between the driver and the hardware. Other sliders would need these
// checked, and the constants in glide.stet, friction.stet, coast.stet and hand.stet too.

pub const slider_count = 16
pub const max_position = 4095
pub const max_power = 1000

// Power builds by at most this much in a tick, since a sudden push makes the belt click.
pub const max_power_rise = 40

// How far a position reading may be from the truth, apart from a lone spike.
pub const position_noise = 4

// Two readings of a slider that hasn't moved can differ by this much.
pub const jitter = 2 * position_noise

pub type SliderIndex = Int where 0 <= it < slider_count

// A count of 1 ms ticks. The range is nearly 9,000 years, and lets a time multiply a distance.
pub const last_tick = 1 << 48
pub type Tick = Int where 0 <= it <= last_tick

// Counts along the slider's 100 mm of travel, so about 41 to a millimeter.
pub type Position = Int where 0 <= it <= max_position

// Counts in each tick. A sticky slider comes loose at about the lowest of these, and the motor
// can't brake from above the highest without a jolt.
pub type Speed = Int where 4 <= it <= 16

// Thousandths of the motor's full power. A positive one pushes toward higher positions.
pub type Power = Int where -max_power <= it <= max_power

// What one slider's sensors say in one tick.
pub data Reading { position: Position, capacitance: u16 }
