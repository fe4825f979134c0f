// Stress tensors: how load cases are combined, and how severe the result is.

// The six components of a symmetric stress tensor, in the model's own axes and units.
pub data Stress { xx: F64, yy: F64, zz: F64, xy: F64, yz: F64, zx: F64 }

pub const zero = Stress { xx: 0.0, yy: 0.0, zz: 0.0, xy: 0.0, yz: 0.0, zx: 0.0 }

pub fn Stress.of(components: [F64; 6]) -> Stress {
  [xx, yy, zz, xy, yz, zx] = components
  Stress { xx, yy, zz, xy, yz, zx }
}

pub fn Stress.components(self) -> [F64; 6] { [@xx, @yy, @zz, @xy, @yz, @zx] }

pub fn Stress.plus(self, other: Stress) -> Stress {
  claim every at in 0..6 {
    identical(component(result, at), component(self, at) + component(other, at))
  }

  Stress {
    xx: @xx + other.xx,
    yy: @yy + other.yy,
    zz: @zz + other.zz,
    xy: @xy + other.xy,
    yz: @yz + other.yz,
    zx: @zx + other.zx,
  }
}

pub fn Stress.times(self, factor: F64) -> Stress {
  Stress.of([@xx * factor, @yy * factor, @zz * factor, @xy * factor, @yz * factor, @zx * factor])
}

// The power itself needn't fit in a float.
pub fn Stress.times_power_of_two(self, exponent: Int) -> Stress {
  var scaled = @components()
  for edit value in scaled { value = value.ldexp(exponent) }
  Stress.of(scaled)
}

pub fn Stress.divided_by(self, count: F64) -> Stress {
  claim every at in 0..6 {
    identical(component(result, at), component(self, at) / count)
  }

  Stress.of([@xx / count, @yy / count, @zz / count, @xy / count, @yz / count, @zx / count])
}

// The overall severity. It isn't linear, so it must never be added up or averaged.
pub fn Stress.von_mises(self) -> F64 {
  severity = @scaled_von_mises(1.0)
  if severity < tiny { @scaled_von_mises(magnifier) / magnifier } else { severity }
}

// The squares of stresses far below this round to zero, unless they're magnified first.
const tiny = 1e-100
const magnifier = F64(2).powi(600)

fn Stress.scaled_von_mises(self, scale: F64) -> F64 {
  normal =
    squared(scale * (@xx - @yy)) + squared(scale * (@yy - @zz)) + squared(scale * (@zz - @xx))
  shear = squared(scale * @xy) + squared(scale * @yz) + squared(scale * @zx)
  (normal / 2.0 + 3.0 * shear).sqrt()
}

fn squared(value: F64) -> F64 { value * value }

// The size of the largest component.
pub fn Stress.magnitude(self) -> F64 {
  max(max(max(@xx.abs(), @yy.abs()), max(@zz.abs(), @xy.abs())), max(@yz.abs(), @zx.abs()))
}

// The largest and the smallest of the three principal stresses.
pub data Principals { largest: F64, smallest: F64 }

// Turns the axes until no shear is left, which is Jacobi's method. The cubic's formula would lose
// half of its digits where two principal stresses coincide. The components have to be finite, and
// far enough from the ends of a float's range to be added.
pub fn Stress.principals(self) -> Principals {
  negligible = @magnitude() * F64.epsilon()
  var turned = self
  while max(max(turned.xy.abs(), turned.yz.abs()), turned.zx.abs()) > negligible {
    if turned.xy.abs() > negligible { turned = turned.without_xy() }
    turned = turned.with_next_axes()
  }

  Principals {
    largest: max(max(turned.xx, turned.yy), turned.zz),
    smallest: min(min(turned.xx, turned.yy), turned.zz),
  }
}

// The same stress, in axes that are turned around z by up to 45 degrees, so that xy is zero.
fn Stress.without_xy(self) -> Stress {
  cotangent = (@yy - @xx) / (2.0 * @xy)  // This is of twice the angle.
  tangent = F64(1).copysign(cotangent) / (cotangent.abs() + (squared(cotangent) + 1.0).sqrt())
  cosine = 1.0 / (squared(tangent) + 1.0).sqrt()
  sine = tangent * cosine
  Stress {
    xx: @xx - tangent * @xy,
    yy: @yy + tangent * @xy,
    zz: @zz,
    xy: 0.0,
    yz: sine * @zx + cosine * @yz,
    zx: cosine * @zx - sine * @yz,
  }
}

// The same stress, with y, z and x renamed to x, y and z.
fn Stress.with_next_axes(self) -> Stress { Stress.of([@yy, @zz, @xx, @yz, @zx, @xy]) }

// One element's result in one load case, and the factor to apply to it.
pub data Load { factor: F64, stress: Stress? }

// Adds up the factored load cases of one element.
pub fn combine(loads: [Load]) -> Stress? {
  // One missing result makes the combination missing, even if its factor is zero.
  claim (result is none) == loads.any(load => load.stress is none)

  // Each component is the sum of that component of each load, times that load's factor.
  claim if result is some(combined) {
    every at in 0..6 { identical(component(combined, at), factored_sum(loads, at)) }
  }

  var total = zero
  for load in loads { total = total.plus((try load.stress).times(load.factor)) }

  total
}

spec fn factored_sum(loads: [Load], at: Int) -> F64 {
  last = loads.last() else return 0.0
  known = last.stress else return F64.nan()
  factored_sum(loads[..loads.size - 1], at) + component(known, at) * last.factor
}

spec fn component(stress: Stress, at: Int) -> F64 {
  match at {
    0 => stress.xx
    1 => stress.yy
    2 => stress.zz
    3 => stress.xy
    4 => stress.yz
    else => stress.zx
  }
}
