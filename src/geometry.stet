// Points and rectangles, in whole units of the caller's choosing. x grows to the right, and y grows
// downward.

// Lengths and positions that come from the caller are limited, so that adding up a layout can't
// overflow.
pub type Length = Int where 0 <= it <= 1_000_000

pub data Extent { width: Length, height: Length }
