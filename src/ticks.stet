// The game moves in fixed steps, called ticks. Its rates are all given per tick.

pub const per_second = 25
pub const length = 1s / per_second

// Rounds up, so that a countdown shows 0 only when it's over.
pub fn to_seconds(ticks: Int) -> Int { ticks.ceil_div(per_second) }
