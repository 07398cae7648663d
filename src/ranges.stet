// What a cook's measurements can be. These ranges are far wider than any dessert, and keep the
// conversions to the grid's units within 128 bits.

pub type Length = Int where 1 <= it <= 10_000        // in millimeters
pub type Drop = Int where 0 <= it <= 10_000          // in millimeters
pub type Nudge = Int where 0 <= it <= 10_000         // in millimeters a second
pub type Firmness = Int where 1 <= it <= 10_000_000  // Young's modulus, in pascals
pub type ParticleCount = Int where 1 <= it <= 10_000_000
pub type StepTime = Duration where 1us <= it <= 1s, "must be from 1us to 1s"
