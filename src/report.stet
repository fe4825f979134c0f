// What the extract and peaks commands print.
import printf
import unicode
import ./allowables { Judgment }
import ./extraction { Gap }
import ./measures { Measure }
import ./model { Model, Point, Term }
import ./peaks { Peak, Peaks }
import ./ranking { HotSpot }

const max_listed_elements = 10

pub fn describe(model: Model, spots: [HotSpot], gaps: [Gap]) -> Text {
  var sections = [summary(model)].list()
  if not spots.is_empty() { sections.push(hot_spot_table(spots)) }
  if model.unknown_count() > 0 { sections.push(warning(model, gaps)) }
  sections.join("\n")
}

pub fn describe_peaks(model: Model, measure: Measure, found: Peaks, judged: [Judgment]) -> Text {
  var sections: List<Text> = ["Peaks: {found.count.with_commas()}\n"]
  if not found.listed.is_empty() { sections.push(peak_table(model, measure, found.listed)) }
  if not judged.is_empty() { sections.push(judged.map(judgment_text).join("")) }

  warned = judged.filter(judgment => judgment.needs_cut_warning)
  if not warned.is_empty() { sections.push(warned.map(cut_text).join("")) }

  // A saved model doesn't say which elements had no result.
  if model.unknown_count() > 0 { sections.push(warning(model, [])) }
  sections.join("\n")
}

fn summary(model: Model) -> Text {
  elements = model.solids.size.with_noun("element", "elements")
  points = model.points.size.with_commas()
  faces = model.faces.size.with_commas()
  cuts = model.faces.count(face => face.kind == :cut).with_commas()
  "Region: {elements}, {points} points, {faces} outer faces ({cuts} cut)\n"
    + "Loads: {model.combination.map(term_text).join(" + ")}\n"
}

fn term_text(term: Term) -> Text {
  name = printf.replace_control_chars(term.load_case.name)
  "{term.factor} * case {term.load_case.number}" + if name.is_empty() { "" } else { " ({name})" }
}

fn hot_spot_table(spots: [HotSpot]) -> Text {
  var rows: List<List<Text>> = [place_headings(:mises)]
  for at, spot in spots { rows.push(place_cells(at + 1, spot.severity, spot.point)) }

  unicode.format_table(rows, [unicode.Align.right; 8])
}

fn peak_table(model: Model, measure: Measure, listed: [Peak]) -> Text {
  var rows: List<List<Text>> = [place_headings(measure) + ["Zone", "Notes"]]
  for at, peak in listed {
    top = peak.zone.peak
    cells = place_cells(at + 1, top.severity, model.points[top.row])
    rows.push(cells + ["{peak.zone.rows.size}", notes(peak.is_cut, peak.is_beside_missing)])
  }

  unicode.format_table(rows, [unicode.Align.right; 10])
}

table notes(is_cut: Bool, is_beside_missing: Bool) -> Str {
  true  | true  => "cut,missing"
  true  | false => "cut"
  false | true  => "missing"
  false | false => "-"
}

fn judgment_text(judgment: Judgment) -> Text {
  material = judgment.allowable.material
  highest = judgment.highest.map(severity => rounded(severity)) else "NaN"
  allowed = rounded(judgment.allowable.stress)
  "Material {material}: highest {highest}, allowed {allowed}, {judgment.verdict.word}\n"
}

fn cut_text(judgment: Judgment) -> Text {
  material = judgment.allowable.material
  "CUT: material {material} is highest on a cut face, and may be higher beyond it.\n"
}

fn place_headings(measure: Measure) -> List<Text> {
  ["Rank", measure.heading, "Node", "Part", "Material", "x", "y", "z"]
}

fn place_cells(rank: Int, severity: F64, point: Point) -> List<Text> {
  node = point.node
  [
    "{rank}",
    rounded(severity),
    "{u32(node.number)}",
    "{point.group.part}",
    "{point.group.material}",
    rounded(node.position.x),
    rounded(node.position.y),
    rounded(node.position.z),
  ]
}

// Significant digits suit any units, as fixed places wouldn't.
fn rounded(value: F64) -> Text { printf.format_double(value, 'g', 6) }

fn warning(model: Model, gaps: [Gap]) -> Text {
  unknown = model.unknown_count().with_commas()
  "INCOMPLETE: results are missing for {unknown} of {model.points.size.with_commas()} points.\n"
    + "They have no value and aren't ranked, so the true peak may be higher.\n"
    + gaps.map(gap_text).join("")
}

fn gap_text(gap: Gap) -> Text {
  count = gap.elements.size.with_noun("element", "elements")
  listed = gap.elements.first_items(max_listed_elements).map(number => "{u32(number)}")
  rest = if listed.size < gap.elements.size { ", ..." } else { "" }
  "Case {gap.case_number} has no result for {count}: {listed.join(", ")}{rest}\n"
}
