// How far a good pressure may be off.

import ./runs

pub type Percent = Decimal(6)
pub type Tolerance = Percent where 0 < it < 100

// A hundred percent, in a Percent's units.
pub const whole = 100_000_000

// It's read like a run's numbers, so it's rounded to six places before its range is checked.
pub fn parse(text: Str) -> Tolerance? {
  Tolerance.of(Percent.units(try runs.parse_millionths(text)))
}
