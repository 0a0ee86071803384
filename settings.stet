// The ranges of the settings that both limiters have. A delivery limiter narrows the first two.

pub module

pub type Ceiling = Int where 1 <= it <= i32.max_value()

// The limit, which is over twelve hours at 48 kHz, lets a window's gains add up in an Int.
pub type LookAhead = Int where 0 <= it < 1 << 31

pub type Release = Int where it >= 1
