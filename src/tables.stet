// Prints a model's tables as CSV.
import csv
import io
import printf
import ./model { Face, Model, Point, Solid, Term }

pub table Table | header: Str {
  points        | "point,node,part,material,x,y,z,xx,yy,zz,xy,yz,zx,von_mises"
  elements      | "element,part,material,points,nodes"
  faces         | "element,kind,points,nodes"
  loads         | "case,factor,name"
}

pub fn print(model: Model, wanted: Table, add: fn([u8]) fails io.Error) {
  add("{wanted.header}\n")
  match wanted {
    :points => for row, point in model.points { add(point_line(row, point)) }
    :elements => for solid in model.solids { add(solid_line(model, solid)) }
    :faces => for face in model.faces { add(face_line(model, face)) }
    :loads => for term in model.combination { add(term_line(term)) }
  }
}

fn point_line(row: Int, point: Point) -> Text {
  // An empty cell would count as zero in a spreadsheet's formulas.
  var values = ["NaN"; 7].join(",")
  if point.stress is some(known) {
    values = known.components().map(value => "{value},").join("") + "{known.von_mises()}"
  }

  at = point.node.position
  "{row},{u32(point.node.number)},{point.group.part},{point.group.material},"
    + "{at.x},{at.y},{at.z},{values}\n"
}

fn solid_line(model: Model, solid: Solid) -> Text {
  group = solid.group
  "{u32(solid.number)},{group.part},{group.material},{corner_cells(model, solid.corners)}\n"
}

fn face_line(model: Model, face: Face) -> Text {
  element = model.solids[face.solid].number
  "{u32(element)},{face.kind.name},{corner_cells(model, face.corners)}\n"
}

// The corners as rows of the points table, and again as the analysis's node numbers.
fn corner_cells(model: Model, rows: [Size]) -> Text {
  nodes = rows.map(row => "{u32(model.points[row].node.number)}")
  "{rows.map(row => "{row}").join(" ")},{nodes.join(" ")}"
}

fn term_line(term: Term) -> Text {
  // Given the whole row, the writer would quote the numbers whenever the factor is negative.
  var name = csv.Writer.for_people(',', line_ending: :lf)
  name.write_row([printf.replace_control_chars(term.load_case.name)])
  "{term.load_case.number},{term.factor},{name.take_text()}"
}
