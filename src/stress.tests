import ./fixtures { tension }

test "von Mises stress has its textbook values" {
  expect tension(each(250.0, -250.0)).von_mises() == 250.0
  expect Stress.of([-80.0, -80.0, -80.0, 0.0, 0.0, 0.0]).von_mises() == 0.0
  expect Stress.of([10.0, 20.0, 30.0, 4.0, 5.0, 6.0]).von_mises() == F64(531).sqrt()
}

test "von Mises stress scales with the load, however small or large" (components: [i16; 6]) {
  [xx, yy, zz, xy, yz, zx] = components
  load = Stress.of([F64(xx), F64(yy), F64(zz), F64(xy), F64(yz), F64(zx)])

  // A power of two scales a float without rounding it.
  for exponent in -1000..=480 by 5 {
    factor = F64(2).powi(exponent)
    expect load.times(factor).von_mises() == load.von_mises() * factor
  }
}

test "principal stresses have their textbook values" {
  expect zero.principals() == Principals { largest: 0.0, smallest: 0.0 }
  expect Stress.of([3.0, -7.0, 5.0, 0.0, 0.0, 0.0]).principals()
    == Principals { largest: 5.0, smallest: -7.0 }
  expect Stress.of([50.0, -10.0, 0.0, 40.0, 0.0, 0.0]).principals()
    == Principals { largest: 70.0, smallest: -30.0 }

  pure_shear =
    each(Stress { ..zero, xy: 9.0 }, Stress { ..zero, yz: -9.0 }, Stress { ..zero, zx: 9.0 })
  expect pure_shear.principals() == Principals { largest: 9.0, smallest: -9.0 }
}

// The stress that has these principal values, in the axes that a quaternion turns to.
fn oriented(values: [F64; 3], quaternion: [i8; 4]) -> Stress {
  w = F64(quaternion[0]) + 0.5  // So that it's never all zeros.
  (x, y, z) = (F64(quaternion[1]), F64(quaternion[2]), F64(quaternion[3]))
  axes = [
    (w * w + x * x - y * y - z * z, 2.0 * (x * y + w * z), 2.0 * (x * z - w * y)),
    (2.0 * (x * y - w * z), w * w - x * x + y * y - z * z, 2.0 * (y * z + w * x)),
    (2.0 * (x * z + w * y), 2.0 * (y * z - w * x), w * w - x * x - y * y + z * z),
  ]

  var total = zero
  for at, (a, b, c) in axes {
    total = total.plus(Stress.of([a * a, b * b, c * c, a * b, b * c, c * a]).times(values[at]))
  }

  total.divided_by(squared(w * w + x * x + y * y + z * z))
}

test "principal stresses are found in any axes, however close they are" (
  first: i16,
  other: i16,
  quaternion: [i8; 4],
) {
  base = F64(first)
  for gap in [0.0, 1e-14, 1e-11, 1e-8, -1e-8, 1e-5, -0.5, 3.0] {
    for third in [F64(other), base, base * (1.0 - gap), 0.0] {
      second = base * (1.0 + gap)
      load = oriented([base, second, third], quaternion)
      found = load.principals()
      allowed = 1e-13 * load.magnitude()
      expect (found.largest - max(max(base, second), third)).abs() <= allowed
      expect (found.smallest - min(min(base, second), third)).abs() <= allowed
    }
  }
}

test "each component is factored and added on its own" {
  torque = Load { factor: 2.0, stress: Stress.of([1.0, 2.0, 3.0, 4.0, 5.0, 6.0]) }
  preload = Load { factor: -0.5, stress: Stress.of([20.0, 40.0, 60.0, 80.0, 100.0, 120.0]) }
  expect combine([torque, preload]) == Stress.of([-8.0, -16.0, -24.0, -32.0, -40.0, -48.0])
}

test "opposite loads cancel, where their severities would have added up" {
  pull = Load { factor: 1.0, stress: tension(300.0) }
  push = Load { factor: 1.0, stress: tension(-300.0) }
  expect combine([pull, push])?.von_mises() == 0.0
}

test "a missing result isn't zero, whatever its factor" {
  known = Load { factor: 1.0, stress: tension(300.0) }
  expect combine([known, Load { factor: each(1.0, 0.0), stress: none }]) is none
  expect combine([known, Load { factor: 1.0, stress: zero }]) == tension(300.0)
}
