// The ranges of measurements. Each is beyond any real tree, and together they keep every sum in
// the library from overflowing.

pub const max_length_cm = 20_000
pub const max_diameter_cm = 2_000
pub const max_diameter_mm = 10 * max_diameter_cm

// A length along a trunk, or a distance from its butt.
pub type LengthCm = Int where 0 <= it <= max_length_cm
pub type DiameterMm = Int where 0 <= it <= max_diameter_mm
pub type DiameterCm = Int where 0 <= it <= max_diameter_cm

// A price for a cubic meter, of up to a million euros.
pub const max_price_cents = 100_000_000
pub type PriceCents = Int where 0 <= it <= max_price_cents

// These have room for the largest log at the highest price.
pub const max_log_liters = 100_000_000
pub type Liters = Int where 0 <= it <= max_log_liters
pub const max_log_cents = 10_000_000_000_000
pub type LogCents = Int where 0 <= it <= max_log_cents

// Every log is at least 1 cm long, so this has room for all of a trunk's.
pub const max_plan_cents = max_length_cm * max_log_cents
pub type PlanCents = Int where 0 <= it <= max_plan_cents

// A number of liters or of logs that one trunk could deliver. No plan breaks a larger quota.
pub type Amount = Int where 0 <= it <= max_length_cm * max_log_liters
