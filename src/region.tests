import ./fixtures { brick, bronze_gear, steel_gear, steel_shaft }

fn range(low: F64, high: F64) -> Range { Range { low, high } }

test "a region with no conditions has every element" (element: Element) {
  expect Region {}.contains(element)
}

test "an element is judged by its center, and a range includes its ends" {
  cube = brick(1, steel_gear, 2, 4, 6)
  expect Region { x: range(2.5, 2.5), y: range(4.5, 9.0), z: range(0.0, 6.5) }.contains(cube)
  expect not Region { x: range(2.6, 9.0) }.contains(cube)
  expect not Region { y: range(0.0, 4.4) }.contains(cube)
  expect not Region { z: range(6.6, 7.0) }.contains(cube)
}

test "an element needs one of the parts and one of the materials" {
  region = Region { parts: [7, 1], materials: [1] }
  expect region.contains(brick(1, steel_gear, 0))
  expect not region.contains(brick(1, bronze_gear, 0))
  expect not region.contains(brick(1, steel_shaft, 0))
}

test "radius and angle are measured from the axis" {
  // The center is 3 to the left of the axis and 4 above it, which is at about 126.9 degrees.
  cube = brick(1, steel_gear, 1, 6)
  around = Region { axis: Axis { x: 4.5, y: 2.5 } }
  expect Region {
    ..around,
    radius: range(5.0, 5.0),
    angle: Arc { from: 126.0, to: 127.0 },
  }.contains(cube)

  expect not Region { ..around, radius: range(5.1, 9.0) }.contains(cube)
  expect not Region { ..around, angle: Arc { from: 127.0, to: 126.0 } }.contains(cube)
}

fn is_on_arc(from: F64, to: F64, degrees: F64) -> Bool { Arc { from, to }.contains(degrees) }

test is_on_arc {
  -10.0, 10.0, 0.0     => true
  350.0, 10.0, -5.0    => true
  350.0, 10.0, 10.0    => true
  350.0, 10.0, 11.0    => false
  10.0, 350.0, 0.0     => false
  170.0, 190.0, -175.0 => true
  0.0, 360.0, -90.0    => true
  -180.0, 180.0, 45.0  => true
  30.0, 30.0, 31.0     => false
  253.9, 270.0, -90.0  => true
  253.9, 269.9, -90.0  => false
}

test "an arc includes both of its ends, however they're written" {
  // Only at multiples of 45 degrees can a center lie exactly on an end.
  for degrees in -180..=180 by 45 {
    for turns in -1..=1 {
      end = degrees + 360 * turns
      for tenths in 0..3600 by 7 {
        expect is_on_arc(F64(10 * end - tenths) / 10.0, F64(end), F64(degrees))
        expect is_on_arc(F64(end), F64(10 * end + tenths) / 10.0, F64(degrees))
      }
    }
  }
}

test "ranges, arcs and axes are read from the command line's text" {
  expect Range.read("-1.5:2e3") == range(-1.5, 2000.0)
  expect Range.read(each("2:1", "1", "1:", "a:b", "nan:1", "0:1e999", "1:2:3")) is none
  expect Arc.read("350:10") == Arc { from: 350.0, to: 10.0 }
  expect Axis.read("120,-4") == Axis { x: 120.0, y: -4.0 }
}
