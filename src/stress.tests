fn tension(xx: F64) -> Stress { Stress { ..zero, xx } }

test "von Mises stress has its textbook values" {
  expect tension(each(250.0, -250.0)).von_mises() == 250.0
  expect Stress.of([-80.0, -80.0, -80.0, 0.0, 0.0, 0.0]).von_mises() == 0.0
  expect Stress.of([10.0, 20.0, 30.0, 4.0, 5.0, 6.0]).von_mises() == F64(531).sqrt()
}

test "von Mises stress scales with the load, however small or large" (components: [i16; 6]) {
  [xx, yy, zz, xy, yz, zx] = components
  load = Stress.of([F64(xx), F64(yy), F64(zz), F64(xy), F64(yz), F64(zx)])

  // A power of two scales a float without rounding it.
  for exponent in -1000..=480 by 5 {
    factor = F64(2).powi(exponent)
    expect load.times(factor).von_mises() == load.von_mises() * factor
  }
}

test "each component is factored and added on its own" {
  torque = Load { factor: 2.0, stress: Stress.of([1.0, 2.0, 3.0, 4.0, 5.0, 6.0]) }
  preload = Load { factor: -0.5, stress: Stress.of([20.0, 40.0, 60.0, 80.0, 100.0, 120.0]) }
  expect combine([torque, preload]) == Stress.of([-8.0, -16.0, -24.0, -32.0, -40.0, -48.0])
}

test "opposite loads cancel, where their severities would have added up" {
  pull = Load { factor: 1.0, stress: tension(300.0) }
  push = Load { factor: 1.0, stress: tension(-300.0) }
  expect combine([pull, push])?.von_mises() == 0.0
}

test "a missing result isn't zero, whatever its factor" {
  known = Load { factor: 1.0, stress: tension(300.0) }
  expect combine([known, Load { factor: each(1.0, 0.0), stress: none }]) is none
  expect combine([known, Load { factor: 1.0, stress: zero }]) == tension(300.0)
}
