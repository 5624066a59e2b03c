// Power and energy are exact to a millionth, so draining the reserve involves no rounding.
pub type Amount = Decimal(6)
pub const units_per_whole = 1_000_000

pub type Watts = Amount where it >= 0
pub type Joules = Amount where it >= 0, "can't be negative"
