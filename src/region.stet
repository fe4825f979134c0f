// Which elements a designer has asked for.
import ./mesh { Element, Vector }

const full_turn = 360.0

// An element is in the region if it meets every condition that's given. An empty list allows all.
pub data Region {
  parts: List<u32> = [],
  materials: List<u32> = [],
  x: Range? = none,
  y: Range? = none,
  z: Range? = none,
  radius: Range? = none,
  angle: Arc? = none,
  axis: Axis = Axis { x: 0.0, y: 0.0 },
}

// Elements are never split, so each is judged by its center.
pub fn Region.contains(self, element: Element) -> Bool {
  is_allowed(@parts, element.group.part)
    and is_allowed(@materials, element.group.material)
    and @surrounds(element.center())
}

fn Region.surrounds(self, place: Vector) -> Bool {
  across = place.x - @axis.x
  up = place.y - @axis.y
  if @x is some(range) and not range.contains(place.x) { return false }
  if @y is some(range) and not range.contains(place.y) { return false }
  if @z is some(range) and not range.contains(place.z) { return false }
  if @radius is some(range) and not range.contains(across.hypot(up)) { return false }
  if @angle is some(arc) and not arc.contains(up.atan2(across).to_degrees()) { return false }
  true
}

fn is_allowed(allowed: [u32], number: u32) -> Bool { allowed.is_empty() or allowed.has(number) }

// Includes both of its ends.
pub data Range { low: F64, high: F64 }

fn Range.contains(self, value: F64) -> Bool { @low <= value <= @high }

pub Range is Shown {
  fn text(self) -> Text { "{@low}:{@high}" }
}

pub Range is FromText {
  misfit = "must be LOW:HIGH, with the lower number first"

  fn read(text: Str) -> Range? {
    (low, high) = try read_pair(text, ':')
    if low <= high { Range { low, high } } else { none }
  }
}

// Runs counterclockwise from `from` to `to`, in degrees from the x direction.
pub data Arc { from: F64, to: F64 }

fn Arc.contains(self, degrees: F64) -> Bool {
  // Below, the far end and the same angle a turn away could round differently.
  if (degrees - @to).floor_mod(full_turn) == 0.0 { return true }

  sweep = @to - @from
  sweep >= full_turn or (degrees - @from).floor_mod(full_turn) <= sweep.floor_mod(full_turn)
}

pub Arc is Shown {
  fn text(self) -> Text { "{@from}:{@to}" }
}

pub Arc is FromText {
  misfit = "must be FROM:TO, in degrees"

  fn read(text: Str) -> Arc? { read_pair(text, ':').map(((from, to)) => Arc { from, to }) }
}

// A gear's axis, which is parallel to z.
pub data Axis { x: F64, y: F64 }

pub Axis is Shown {
  fn text(self) -> Text { "{@x},{@y}" }
}

pub Axis is FromText {
  misfit = "must be X,Y"

  fn read(text: Str) -> Axis? { read_pair(text, ',').map(((x, y)) => Axis { x, y }) }
}

fn read_pair(text: Str, separator: Ascii) -> (F64, F64)? {
  (first, second) = text.cut(separator)
  (try first.to_float(), try (try second).to_float())
}
