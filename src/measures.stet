// The ways to say how severe a stress is.
import ./stress { Stress }

// The one number that a measure gives for a stress, by which points are ranked and judged.
pub type Severity = F64 where it.is_finite()

// The choice of formula for a severity.
pub table Measure | heading: Str {
  mises           | "Von Mises"
  tension         | "Tension"
  compression     | "Compression"
  shear           | "Shear"
}

// A severity counts as 0 if the largest component is more than this many times as large.
const noise_ratio = 1e6

// Returns none if a component isn't finite, or if the severity is too large for a float.
pub fn Measure.severity(self, stress: Stress) -> Severity? {
  if not stress.components().all(value => value.is_finite()) { return none }

  // With its largest component near 1, no step can overflow. A power of two doesn't round it.
  (magnitude, exponent) = stress.magnitude().frexp()
  value = @formula(stress.times_power_of_two(-exponent))
  if value * noise_ratio < magnitude or value <= 0.0 { return 0.0 }
  Severity.of(value.ldexp(exponent))
}

fn Measure.formula(self, stress: Stress) -> F64 {
  match self {
    :mises => stress.von_mises()
    :tension => stress.principals().largest
    :compression => -stress.principals().smallest
    :shear => {
      principals = stress.principals()
      (principals.largest - principals.smallest) / 2.0
    }
  }
}
