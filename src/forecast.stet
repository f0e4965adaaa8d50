// Places along a river.

// A distance downstream from the top of a river.
pub type Kilometers = Decimal(1)
pub type Km = Kilometers where 0 <= it <= 10_000
