// Where a model was cut out of its analysis. The stress beyond a cut isn't in the model.
import ./mesh { NodeNumber }
import ./model { Face, Model }

// These are nodes and not points, since a cut face of any part or material counts.
pub fn cut_nodes(model: Model) -> Set<NodeNumber> {
  claim every node: NodeNumber {
    result.has(node) == model.faces.any(face => is_cut_at(model, face, node))
  }

  var nodes = Set<NodeNumber>()
  for face in model.faces {
    if face.kind != :cut { continue }
    for row in face.corners { nodes.add(model.points[row].node.number) }
  }

  nodes
}

spec fn is_cut_at(model: Model, face: Face, node: NodeNumber) -> Bool {
  face.kind == :cut and face.corners.any(row => model.points.get(row)?.node.number == node)
}

pub spec fn is_on_cut(model: Model, row: Size) -> Bool {
  model.points.get(row) is some(point)
    and model.faces.any(face => is_cut_at(model, face, point.node.number))
}
