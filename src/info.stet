// Describes a result file, so that a designer can choose a region and load cases.
import unicode
import ./mesh { Group, Node }
import ./result_file { ResultFile }

pub fn describe(results: ResultFile) -> Text {
  nodes = results.nodes()
  var sizes = Map<Group, Int>()
  results.each_element(nodes, (_, element) => sizes.increment(element.group))

  var group_rows: List<List<Text>> = [["Part", "Material", "Elements"]]
  for entry in sizes.entry_list().sorted_by(entry => (entry.key.part, entry.key.material)) {
    group_rows.push(["{entry.key.part}", "{entry.key.material}", entry.value.with_commas()])
  }

  cases = results.cases().map(found => found.load_case)
  var case_rows: List<List<Text>> = [["Case", "Name"]]
  for load_case in cases { case_rows.push(["{load_case.number}", load_case.name]) }

  var sections: List<Text> = [
    "Nodes: {nodes.size.with_commas()}\n" + extent(nodes),
    unicode.format_table(group_rows, [:right, :right, :right]),
    unicode.format_table(case_rows, [:right, :left]),
  ]

  unwritten = Int(results.header.case_count) - cases.size
  if unwritten > 0 {
    sections.push("Load cases never written: {unwritten.with_commas()}\n")
  }

  sections.join("\n")
}

fn extent(nodes: [Node]) -> Text {
  axis_extent("x", nodes.map(node => F32(node.position.x)))
    + axis_extent("y", nodes.map(node => F32(node.position.y)))
    + axis_extent("z", nodes.map(node => F32(node.position.z)))
}

fn axis_extent(axis: Str, values: [F32]) -> Text {
  (some(low), some(high)) = (values.min(), values.max()) else return ""
  "{axis} from {low} to {high}\n"
}
