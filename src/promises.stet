// The words of the promises that are about a Mapping. They read its private fields, so they can't
// be in rules.stet, which has the rest. None of this is compiled.

part of mapping

// ## What `simplify` claims

// Each original edge is in exactly one chain or spur, and each of those is an unbroken route.
pub spec fn divides<Data: Owned>(mapping: Mapping, original: Network<Data>) -> Bool {
  rules.are_links_of(mapping.links, original.edges)
    and mapping.node_homes.size == original.node_count
    and rules.is_division(mapping.links, mapping.chains, mapping.spur_chains)
}

// The mapping pairs just the edges that are twins, and none unless the caller asked it to.
pub spec fn knows_twins(mapping: Mapping, options: Options) -> Bool {
  rules.names_twins(mapping.links, options.pair_twins)
}

// Each simplified edge has its chain's ends, length and direction.
pub spec fn has_an_edge_for_each_chain<Data: Owned>(
  mapping: Mapping,
  simplified: Network<Data>,
) -> Bool {
  simplified.node_count == mapping.original_nodes.size
    and simplified.edges.size == mapping.chains.size
    and every number, chain in mapping.chains {
      edge = simplified.edges[number]
      mapping.original_nodes.get(edge.from) == chain.from
        and mapping.original_nodes.get(edge.to) == chain.to
        and edge.length == chain.length
        and edge.direction == chain.direction
    }
}

// Between any two surviving nodes, there's a way within a limit just if there was one before.
pub spec fn keeps_distances<Data: Owned>(
  mapping: Mapping,
  original: Network<Data>,
  simplified: Network<Data>,
) -> Bool {
  every from, was_from in mapping.original_nodes {
    every to, was_to in mapping.original_nodes {
      every limit: Int {
        is_within(simplified.edges, from, to, limit)
          == is_within(original.edges, was_from, was_to, limit)
      }
    }
  }
}

// Each node that's gone was free to go, and each spur was free to be trimmed.
pub spec fn only_removes_what_it_may(mapping: Mapping, options: Options) -> Bool {
  (every node, home in mapping.node_homes {
    home is :kept(_) or rules.may_go(mapping.links, options, mapping.spur_chains, node)
  }) and every spur in mapping.spur_chains { rules.may_be_trimmed(mapping.links, options, spur) }
}

pub spec fn keeps_edges_short(mapping: Mapping, options: Options) -> Bool {
  every chain in mapping.chains { rules.is_short_enough(options, chain) }
}

pub spec fn keeps_ends_clear(mapping: Mapping) -> Bool {
  every chain in mapping.chains { rules.has_clear_ends(chain) }
}

// No chain or spur runs through a change of kind.
pub spec fn keeps_kinds_apart<E>(mapping: Mapping, judge: fn(Step, Step) -> Bool fails E) -> Bool {
  (every chain in mapping.chains { rules.is_of_one_kind(chain, judge) })
    and every spur in mapping.spur_chains { rules.is_of_one_kind(spur.chain, judge) }
}

// ## What the translations of paths claim

// The leg covers some of a trimmed edge, or all of one that has no length.
spec fn travels_on_spur(map: Mapping, leg: Leg) -> Bool {
  map.edge_homes.get(leg.edge) is some(home)
    and home.fate is :trimmed(_)
    and (leg.low < leg.high or map.links[leg.edge].length == 0)
}

spec fn length_off_spurs(homes: [EdgeHome], path: [Leg]) -> Int {
  path.sum(leg => if homes.get(leg.edge) is some(home) and home.fate is :fused(_) {
    leg.high - leg.low
  } else {
    0
  })
}

// ## What the laws say of spurs

spec fn are_one_road(links: [Link], a: Spur, b: Spur) -> Bool {
  a.root == b.root
    and a.tip == b.tip
    and a.edges.size == b.edges.size
    and every i, edge in a.edges { rules.are_twins(links, edge, b.edges[i]) }
}

spec fn is_on_spur(placed: Placement, spur: Int, distance: Int, root: Placement) -> Bool {
  placed is :trimmed(found)
    and found.spur == spur
    and found.distance == distance
    and root == :kept(found.root)
}
