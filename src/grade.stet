// What a mill buys, in the form that its price list is compiled to, and a log that it has bought.

import ./profile { Flaws, Profile }
import ./rules { is_priced_by, meets_limits }
import ./scaling
import ./units { DiameterCm, DiameterMm, LengthCm, Liters, LogCents, PriceCents }

// One quality of log that one mill buys.
pub data Grade {
  mill: Size,
  name: Text,
  limits: Limits,
  // A log is cut this much longer than the length that's paid for, so that the mill can trim it.
  allowance_cm: LengthCm,
  rows: List<Row>,
}

// These hold at every point of a log, including its allowance and any wood that's left on.
pub data Limits { thinnest_mm: DiameterMm, thickest_mm: DiameterMm, flaws: Flaws }

// The prices for logs of one length.
pub data Row { length_cm: LengthCm, prices: List<Price> } where length_cm > 0

// The price of a cubic meter, for logs whose middle is in a range that includes both its ends.
pub data Price { thinnest_cm: DiameterCm, thickest_cm: DiameterCm, cents: PriceCents }

// A log, with its buyer and what's needed to write the invoice.
pub data Log {
  // Where it begins and ends, in centimeters from the butt. This includes the allowance, and any
  // wood that's left on to save a cut.
  from_cm: LengthCm,
  to_cm: LengthCm,
  // The numbers of the mill that buys it, and of the grade that it's sold as.
  mill: Size,
  grade: Size,
  // The length that's paid for, and the diameter at the middle of that length.
  sold_length_cm: LengthCm,
  middle_cm: DiameterCm,
  liters: Liters,
  // The price of a cubic meter.
  price_cents: PriceCents,
  value_cents: LogCents,
}

// Tells whether the centimeter of wood that begins at `at_cm` is within the limits.
pub fn Limits.allow(self, profile: Profile, at_cm: Int) -> Bool {
  require 0 <= at_cm < profile.length_cm
  claim result == meets_limits(profile.trunk, self, at_cm, at_cm + 1)

  profile.thicknesses[at_cm].is_between(@thinnest_mm, @thickest_mm)
    and profile.thicknesses[at_cm + 1].is_between(@thinnest_mm, @thickest_mm)
    and profile.flaws[at_cm].are_within(@flaws)
}

// Tells whether every centimeter of wood between two positions is within the limits.
pub fn Limits.allow_between(self, profile: Profile, from_cm: LengthCm, to_cm: Int) -> Bool {
  require to_cm <= profile.length_cm
  claim result == (to_cm <= from_cm or meets_limits(profile.trunk, self, from_cm, to_cm))

  for at_cm in from_cm..to_cm {
    if not @allow(profile, at_cm) { return false }
  }

  true
}

// Returns the log that a row's length would give at `from_cm`, or none if the row has no price for
// its thickness. `number` is the grade's own. It's up to the caller to check the grade's limits.
pub fn appraise(grade: Grade, number: Size, row: Row, profile: Profile, from_cm: LengthCm) -> Log? {
  require from_cm + row.length_cm + grade.allowance_cm <= profile.length_cm

  // It finds the one log that the row prices there, if there is one.
  claim every log: Log {
    (result == log)
      == (log.from_cm == from_cm
        and log.grade == number
        and log.mill == grade.mill
        and is_priced_by(log, row, grade.allowance_cm, profile.trunk))
  }

  middle_cm = profile.thicknesses[from_cm + row.length_cm / 2].down_mm / 10
  price = try row.prices.first_where(price => price.thinnest_cm <= middle_cm <= price.thickest_cm)
  liters = scaling.volume(middle_cm, row.length_cm)
  Log {
    from_cm,
    to_cm: from_cm + row.length_cm + grade.allowance_cm,
    mill: grade.mill,
    grade: number,
    sold_length_cm: row.length_cm,
    middle_cm,
    liters,
    price_cents: price.cents,
    value_cents: scaling.value(liters, price.cents),
  }
}
