// How far the stress may fall within one zone.
import ./measures { Severity }

pub type Percent = F64 where 0.0 <= it <= 100.0, "must be from 0 to 100"

type Share = F64 where 0.0 <= it <= 1.0

// What's left after the drop, as the fraction `kept / whole`. One float wouldn't do: 1 - 0.18
// rounds up, so 82 would be more than 18 percent below 100.
pub type Drop { kept: Share, whole: Share } where kept <= whole

// A float can count this many exactly, which gives a percentage 13 decimal places.
const steps_per_percent = 10_000_000_000_000

pub fn Drop.new(percent: Percent) -> Drop {
  whole = 100 * steps_per_percent
  lost = (percent * F64(steps_per_percent)).round().to_int() else panic("it's at most 100 percent")
  divisor = whole.gcd(lost)

  // A power of two brings both to 1 or less without rounding, so that `allows` can't overflow.
  scale = F64(1 << (whole / divisor - 1).bit_width())
  Drop { kept: F64((whole - lost) / divisor) / scale, whole: F64(whole / divisor) / scale }
}

// Whether `severity` is no more than this far below `top`.
pub fn Drop.allows(self, top: Severity, severity: Severity) -> Bool {
  severity * @whole >= top * @kept
}

// Rounding never puts a point outside its own zone.
pub proof fn allows_tie(drop: Drop, top: Severity) {
  require top >= 0.0
  claim drop.allows(top, top)
}

// Nor does it let a higher point's zone reach further down than a lower point's.
pub proof fn lower_allows_more(drop: Drop, higher: Severity, lower: Severity, severity: Severity) {
  require lower <= higher, drop.allows(higher, severity)
  claim drop.allows(lower, severity)
}
