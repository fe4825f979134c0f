// Cuts a region out of a result file, and reads only the results that it needs.
import ./averaging { Place }
import ./mesh { Element, ElementNumber, Group, Member, Node, NodeNumber }
import ./model { Model, Term }
import ./region { Region }
import ./result_file { ResultFile }
import ./stress { Load }

// A load case that the designer asked for, written as 20=1.5.
pub data Factored { case_number: u32, factor: F64 }

pub Factored is Shown {
  fn text(self) -> Text { "{@case_number}={@factor}" }
}

pub Factored is FromText {
  misfit = "must be CASE=FACTOR, as in 20=1.5"

  fn read(text: Str) -> Factored? {
    (number, factor) = text.cut('=')
    Factored { case_number: try u32.of(try number.to_u64()), factor: try (try factor).to_float() }
  }
}

// The request doesn't fit this file.
pub type Mismatch = no_case(u32) | no_part(u32) | no_material(u32) | empty_region

pub fn Mismatch.message(self) -> Text {
  match self {
    :no_case(number) => "the file has no load case {number}"
    :no_part(number) => "the file has no part {number}"
    :no_material(number) => "the file has no material {number}"
    :empty_region => "no element has its center in that region"
  }
}

// A term of the combination, or an element, with its row in the file.
data TermRow { row: Int, term: Term }
data ElementRow { row: Int, element: Element, is_inside: Bool }

// The elements that a load case has no result for, and that the model's values depend on.
pub data Gap { case_number: u32, elements: List<ElementNumber> }
pub data Extraction { model: Model, gaps: List<Gap> }

pub fn extract(results: ResultFile, region: Region, wanted: [Factored]) -> Extraction {
  // The model and the gaps come from just the members that were read, and are returned unchanged.
  claim if succeeds {
    any read_members(_, _, _) returned found {
      (any model.build(_, given) returned built {
        identical(given, found.0[..]) and identical(result.model, built)
      })
        and any find_gaps(of_model, given, lacking) returned listed {
          identical(of_model, result.model)
            and identical(given, found.0[..])
            and lacking == found.1
            and result.gaps == listed
        }
    }
  }

  terms = find_terms(results, wanted)
  (members, missing) = read_members(results, find_elements(results, region), terms)
  region_model = model.build(terms.map(found => found.term), members)
  gaps = find_gaps(region_model, members, missing)
  Extraction { model: region_model, gaps }
}

fn find_terms(results: ResultFile, wanted: [Factored]) -> List<TermRow> {
  cases = results.cases()
  wanted.map(factored => {
    number = factored.case_number
    found = cases.first_where(written => written.load_case.number == number)
      else fail Mismatch.no_case(number)
    TermRow { row: found.row, term: Term { load_case: found.load_case, factor: factored.factor } }
  })
}

// Returns the region's elements and their neighbors, in the file's order. A neighbor may come
// before the element that it touches, so this takes two passes.
fn find_elements(results: ResultFile, region: Region) -> List<ElementRow> {
  nodes = results.nodes()
  region_nodes = nodes_of_region(results, nodes, region)

  var found = List<ElementRow>()
  results.each_element(nodes, (row, element) => {
    if element.corners.any(corner => region_nodes.has(corner.number)) {
      found.push(ElementRow { row, element, is_inside: region.contains(element) })
    }
  })

  found
}

fn nodes_of_region(results: ResultFile, nodes: [Node], region: Region) -> Set<NodeNumber> {
  var region_nodes = Set<NodeNumber>(), groups = Set<Group>()
  results.each_element(nodes, (_, element) => {
    groups.add(element.group)
    if region.contains(element) {
      for corner in element.corners { region_nodes.add(corner.number) }
    }
  })

  // A mistyped number beside a good one would otherwise leave a part out unnoticed.
  for part in region.parts {
    if not groups.any(group => group.part == part) { fail Mismatch.no_part(part) }
  }

  for material in region.materials {
    if not groups.any(group => group.material == material) { fail Mismatch.no_material(material) }
  }

  if region_nodes.is_empty() { fail Mismatch.empty_region }
  region_nodes
}

// Also returns, for each term, the positions of the members that it has no result for.
fn read_members(
  results: ResultFile,
  elements: [ElementRow],
  terms: [TermRow],
) -> (List<Member>, List<List<Size>>) {
  // A member has no stress exactly if it's among the missing ones of some term.
  claim if succeeds {
    result.1.size == terms.size and accounts_for(result.1, result.0)
  }

  var members = List<Member>(), missing = terms.map(_ => List<Size>())
  for block in elements.chunks_by(found => found.row / result_file.records_per_block) {
    invariant missing.size == terms.size and accounts_for(missing, members)

    rows = block.map(found => found.row)
    by_term = terms.map(term => results.stresses(term.row, rows))
    for at, found in block {
      loads = List.filled_by(terms.size, term => {
        Load { factor: terms[term].term.factor, stress: by_term[term][at] }
      })

      for term, load in loads {
        invariant missing.size == terms.size

        if load.stress is none { missing[term].push(members.size) }
      }

      members.push(Member {
        element: found.element,
        stress: stress.combine(loads),
        is_inside: found.is_inside,
      })
    }
  }

  (members, missing)
}

spec fn accounts_for(missing: [List<Size>], members: [Member]) -> Bool {
  (every positions in missing {
    every at in positions { at < members.size and members[at].stress is none }
  })
    and every at, member in members {
      member.stress is not none or missing.any(positions => positions.has(at))
    }
}

// A neighbor of another part or material affects no value, so its missing results aren't gaps.
fn find_gaps(region_model: Model, members: [Member], missing: [List<Size>]) -> List<Gap> {
  // Each load case is blamed for just those of its own missing elements that leave a point without
  // a value. One that has none isn't named.
  claim every gap in result {
    not gap.elements.is_empty()
      and any term in 0..missing.size { is_gap_of(gap, region_model, members, missing, term) }
  }

  claim every term, positions in missing {
    blamed(region_model, members, positions).size == 0
      or result.any(gap => is_gap_of(gap, region_model, members, missing, term))
  }

  var unknown = Set<Place>(), gaps = List<Gap>()
  for at, point in region_model.points {
    invariant every place: Place {
      unknown.has(place) == region_model.points[..at].any(
        each => each.stress is none and model.place_of(each) == place
      )
    }

    if point.stress is none {
      unknown.add(Place { node: point.node.number, group: point.group })
    }
  }

  for term, positions in missing {
    elements = positions.filter_map(at => {
      element = members[at].element
      matters =
        element.corners.any(node => unknown.has(Place { node: node.number, group: element.group }))
      if matters { element.number } else { none }
    })

    prove elements == blamed(region_model, members, positions)
    case_number = region_model.combination[term].load_case.number
    if not elements.is_empty() { gaps.push(Gap { case_number, elements }) }
  }

  gaps
}

spec fn is_gap_of(
  gap: Gap,
  region_model: Model,
  members: [Member],
  missing: [List<Size>],
  term: Int,
) -> Bool {
  region_model.combination.get(term) is some(used)
    and gap.case_number == used.load_case.number
    and missing.get(term) is some(positions)
    and gap.elements == blamed(region_model, members, positions)
}

spec fn blamed(region_model: Model, members: [Member], positions: [Size]) -> List<ElementNumber> {
  positions.filter_map(at => {
    if members.get(at) is some(member)
        and region_model.points.any(
          point => point.stress is none and averaging.meets(member, model.place_of(point))
        ) {
      some(member.element.number)
    } else {
      none
    }
  })
}
