// The numbers that the package takes in, and those that it works out.

// A number from the caller. The controller multiplies two of these by a time and adds up the
// products, and the range keeps all of that inside an F64. If any finite number were let in, one
// wild reading could be stored, and make the arithmetic overflow for every good one after it.
pub type Bounded = F64 where -1e100 <= it <= 1e100

pub fn is_bounded(number: F64) -> Bool { Bounded.of(number) is not none }

// A number that's worked out from Bounded ones. It can't overflow, since a step adds less than
// 1e214 to any total, and no program lasts for 1e94 steps. That isn't proved, so each one is tested
// as it's made.
pub type Finite = F64 where it.is_finite()
