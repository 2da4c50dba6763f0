// What the claims of `simplify` mean for a user. Each law's claims only make the calls that a user
// can make, and its requirements are claims of `simplify`. None of this is compiled.

part of mapping

// An original edge is listed once by the fused edge or the spur that `edge_fate` names, and by no
// other.
pub proof fn each_edge_has_one_owner(
  original: Network<Int>,
  small: Network<Int>,
  map: Mapping,
  edge: Int,
) {
  require divides(map, original), has_an_edge_for_each_chain(map, small)
  require 0 <= edge < original.edges.size
  claim match map.edge_fate(edge) {
    :fused(number) => 0 <= number < small.edges.size
    :trimmed(number) => 0 <= number < map.spurs().size
  }

  claim every number in 0..small.edges.size {
    map.original_edges(number).count(step => step.edge == edge)
      == Int(map.edge_fate(edge) == :fused(number))
  }

  claim every number, spur in map.spurs() {
    spur.edges.count(other => other == edge) == Int(map.edge_fate(edge) == :trimmed(number))
  }

  prove every number, spur in map.spur_chains {
    rules.uses_in_chain(spur.chain, edge) == Int(map.edge_homes[edge].fate == :trimmed(number))
  } by {
    counts_spur(map.spur_chains, number, number, edge)
  }
}

// A fused edge is a walk along its `original_edges`, and has their direction and total length.
pub proof fn fused_edge_is_a_walk(
  original: Network<Int>,
  small: Network<Int>,
  map: Mapping,
  number: Int,
) {
  require divides(map, original), has_an_edge_for_each_chain(map, small)
  require 0 <= number < small.edges.size

  spec fused = small.edges[number]
  spec steps = map.original_edges(number)
  claim is_walk(original.edges, map.original_node(fused.from), steps, map.original_node(fused.to))
  claim steps.size > 0 and length_of(original.edges, steps) == fused.length
  claim every step in steps { original.edges[step.edge].direction == fused.direction }

  chain = map.chains[number]
  lemmas.chain_is_a_walk(original.edges, map.links, chain, chain.pieces.size)
  prove steps == rules.steps_of(chain)[..chain.pieces.size]
}

// The surviving nodes and the simplified ones match one to one.
pub proof fn node_numbers_lead_back(original: Network<Int>, small: Network<Int>, map: Mapping) {
  require divides(map, original), has_an_edge_for_each_chain(map, small)
  claim every node in 0..original.node_count {
    if map.simplified_node(node) is some(number) {
      0 <= number < small.node_count and map.original_node(number) == node
    }
  }

  claim every number in 0..small.node_count {
    map.simplified_node(map.original_node(number)) == number
  }
}

// A node is only gone if the rules let it go.
pub proof fn node_stays(original: Network<Int>, options: Options, map: Mapping, node: Int) {
  require divides(map, original), only_removes_what_it_may(map, options)
  require 0 <= node < original.node_count
  claim map.simplified_node(node) is not none
    or rules.may_go(map.links, options, map.spur_chains, node)
}
