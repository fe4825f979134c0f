// Shows that the sides and their sorted keys stand for the facets that the claims are about.
part of faces

spec fn is_key_of(key: Key, nodes: [u32]) -> Bool {
  key[0] < key[1] < key[2] <= key[3] and are_same(key, nodes)
}

proof fn keys_match(first: Key, first_nodes: [u32], second: Key, second_nodes: [u32]) {
  require is_key_of(first, first_nodes), is_key_of(second, second_nodes)
  claim (first == second) == are_same(first_nodes, second_nodes)
}

spec fn describes(side: Side, facet: Facet, members: [Member]) -> Bool {
  side.member == facet.member
    and side.is_inside == facet.is_inside
    and is_key_of(side.key, facet.nodes)
    and members.get(side.member) is some(member)
    and member.is_inside == side.is_inside
    and sides_of(member.element).get(side.number) == facet.slots
}

spec fn all_describe(sides: [Side], facets: [Facet], members: [Member]) -> Bool {
  sides.size == facets.size
    and every at in 0..sides.size { describes(sides[at], facets[at], members) }
}

// Looking a side up by its key finds the same sides as comparing its nodes does.
proof fn same_uses(sides: [Side], facets: [Facet], members: [Member], side: Side, facet: Facet) {
  require all_describe(sides, facets, members), is_key_of(side.key, facet.nodes)
  claim uses_inside(sides, side.key)
    == facets.count(other => other.is_inside and are_same(other.nodes, facet.nodes))
  claim sides.any(other => not other.is_inside and other.key == side.key) == is_cut(facet, facets)

  if sides.size > 0 {
    last = sides.size - 1
    same_uses(sides[..last], facets[..last], members, side, facet)
    keys_match(sides[last].key, facets[last].nodes, side.key, facet.nodes)
  }
}

proof fn same_outer(sides: [Side], facets: [Facet], members: [Member], count: Int) {
  require all_describe(sides, facets, members), 0 <= count <= sides.size
  claim all_describe(
    sides[..count].filter(side => side.is_inside and uses_inside(sides, side.key) == 1),
    facets[..count].filter(facet => is_outer(facet, facets)),
    members,
  )

  if count > 0 {
    same_outer(sides, facets, members, count - 1)
    same_uses(sides, facets, members, sides[count - 1], facets[count - 1])
  }
}
