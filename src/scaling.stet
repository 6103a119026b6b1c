// Works out a log's volume and value as the timber trade does, in whole numbers, so that every
// machine gets the same cents.

import ./units { DiameterCm, LengthCm, Liters, LogCents, PriceCents }

// This fraction is pi, to 14 digits.
const pi_numerator = 5_419_351
const pi_denominator = 1_725_033

// The claim on `volume` uses the same fraction as its code, so it couldn't see a slip in that.
claim (10_000_000_000_000 * pi_numerator + pi_denominator / 2) / pi_denominator
  == 31_415_926_535_898

// Huber's formula: a log counts as a cylinder that's as thick as its middle. A half is rounded up.
pub fn volume(middle_cm: DiameterCm, length_cm: LengthCm) -> Liters {
  // It's within half a liter of a quarter of pi, times the diameter squared, times the length.
  claim (4000 * result * pi_denominator - pi_numerator * middle_cm * middle_cm * length_cm).abs()
    <= 2000 * pi_denominator

  divisor = 4 * pi_denominator * 1000
  (middle_cm * middle_cm * length_cm * pi_numerator + divisor / 2) / divisor
}

// Returns what a volume costs at a price for a cubic meter. Half a cent is rounded up.
pub fn value(liters: Liters, price_cents: PriceCents) -> LogCents {
  claim -500 < 1000 * result - liters * price_cents <= 500

  (liters * price_cents + 500) / 1000
}
