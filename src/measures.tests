import ./fixtures { tension }

// Von Mises, tension, compression and shear.
fn all_of(stress: Stress) -> List<F64> {
  Measure.all.map(measure => F64(measure.severity(stress) else panic("it should be finite")))
}

fn stress_of(components: [i16; 6]) -> Stress {
  [xx, yy, zz, xy, yz, zx] = components
  Stress.of([F64(xx), F64(yy), F64(zz), F64(xy), F64(yz), F64(zx)])
}

test "each measure has its textbook value" {
  expect all_of(Stress.of([50.0, -10.0, 0.0, 40.0, 0.0, 0.0]))
    == [F64(7900).sqrt(), 70.0, 30.0, 50.0]
  expect all_of(tension(200.0)) == [200.0, 200.0, 0.0, 100.0]
  expect all_of(tension(-200.0)) == [200.0, 0.0, 200.0, 100.0]
  expect all_of(tension(0.0)) == [0.0, 0.0, 0.0, 0.0]
}

test "a severity that's negative counts as 0" {
  expect all_of(Stress.of([-8.0, -8.0, -8.0, 0.0, 0.0, 0.0])) == [0.0, 0.0, 8.0, 0.0]
  expect all_of(Stress.of([8.0, 8.0, 8.0, 0.0, 0.0, 0.0])) == [0.0, 8.0, 0.0, 0.0]
}

test "a severity under a millionth of the largest component counts as 0" {
  expect all_of(Stress { ..tension(-1e6), yy: 1.0 })[1] == 1.0
  expect all_of(Stress { ..tension(-1e6), yy: 0.999999 })[1] == 0.0
  expect all_of(Stress { ..tension(1e6), zz: -0.999999 })[2] == 0.0
  expect all_of(Stress.of([1e6, 1e6, 1e6, 0.0, 0.5, 0.0])) == [0.0, 1000000.5, 0.0, 0.0]

  // This is a plain push along a diagonal, so any tension would be from rounding.
  expect all_of(Stress.of([-0.1; 6]))[1] == 0.0
}

test "von Mises stress is the one that extract ranks by" (components: [i16; 6]) {
  load = stress_of(components).times(each(1.0, 0.1, 1e-200, 1e140))
  expect all_of(load)[0] == load.von_mises()
}

test "every measure scales with the load, however small or large" (components: [i16; 6]) {
  load = stress_of(components)
  for exponent in [-1074, -1040, -1000, -530, -1, 515, 1005] {
    expect all_of(load.times(F64(1).ldexp(exponent)))
      == all_of(load).map(value => value.ldexp(exponent))
  }
}

test "the largest float can be measured" {
  most = F64.max_value()
  expect all_of(Stress.of([most, most, most, 0.0, 0.0, 0.0])) == [0.0, most, 0.0, 0.0]
  expect Measure.shear.severity(Stress { ..tension(most), yy: -most }) == most
  expect Measure.tension.severity(Stress.of([most; 6])) is none
}

test "a stress that isn't finite has no severity" {
  var components = [1.0; 6]
  components[each(0..6)] = each(F64.nan(), F64.infinity(), -F64.infinity())
  expect each(Measure.all).severity(Stress.of(components)) is none
}
