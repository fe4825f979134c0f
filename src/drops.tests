test "a severity that's exactly the percentage below is allowed, and a lower one isn't" {
  for hundredths in 0..=10_000 {
    drop = Drop(F64(hundredths) / 100.0)
    for unit in [1.0, 3.0, 1237.0, F64(1).ldexp(-1000), F64(1).ldexp(1010)] {
      edge = F64(10_000 - hundredths) * unit
      expect drop.allows(10_000.0 * unit, edge)
      expect not drop.allows(10_000.0 * unit, edge - 1e-10 * unit)
    }
  }
}

test "a drop of 0 allows a tie, but no dip at all" (bits: u64) {
  top = Severity.of(F64.from_bits(bits).abs()) else return
  expect Drop(0.0).allows(top, top)
  expect not Drop(0.0).allows(top, top.nextafter(-1.0))
}

test "a drop of 0 tells neighboring floats apart just below a power of two, and just above" {
  var top = each(F64(1.9), 1.1)
  for _ in 0..100 {
    lower = top.nextafter(0.0)
    expect not Drop(0.0).allows(top, lower)
    top = lower
  }
}

test "a drop of 100 allows everything" {
  expect Drop(100.0).allows(F64.max_value(), 0.0)
  expect not Drop(99.9999999999999).allows(F64.max_value(), 0.0)
}

test "any percentage allows a tie" (percent: Percent) {
  top = each(F64(5e-324), 0.1, F64.max_value())
  expect Drop(percent).allows(top, top)
}
