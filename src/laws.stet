// What the claims of `simplify` mean for the calls that a user makes. Each law assumes only claims
// of `simplify`, and of Mapping itself. `map.links` is the original's edges without their data.
// None of this is compiled.

part of mapping

// The distance between two surviving nodes is the same as it was, and so is whether there's a way.
pub proof fn distance_is_unchanged(
  original: Network<Int>,
  small: Network<Int>,
  map: Mapping,
  from: Int,
  to: Int,
  limit: Int,
) {
  require keeps_distances(map, original, small)
  claim if map.simplified_node(from) returns some(new_from)
      and map.simplified_node(to) returns some(new_to) {
    is_within(small.edges, new_from, new_to, limit) == is_within(original.edges, from, to, limit)
  }
}

// An original edge is listed once by the fused edge or the spur that `edge_fate` names, and by no
// other.
pub proof fn each_edge_has_one_owner(
  original: Network<Int>,
  small: Network<Int>,
  map: Mapping,
  edge: Int,
) {
  require divides(map, original), has_an_edge_for_each_chain(map, small)
  require 0 <= edge < original.edges.size
  claim match map.edge_fate(edge) {
    :fused(number) => 0 <= number < small.edges.size
    :trimmed(number) => 0 <= number < map.spurs().size
  }

  claim every number in 0..small.edges.size {
    map.original_edges(number).count(step => step.edge == edge)
      == Int(map.edge_fate(edge) == :fused(number))
  }

  claim every number, spur in map.spurs() {
    spur.edges.count(other => other == edge) == Int(map.edge_fate(edge) == :trimmed(number))
  }

  prove every number, spur in map.spur_chains {
    rules.uses_in_chain(spur.chain, edge) == Int(map.edge_homes[edge].fate == :trimmed(number))
  } by {
    counts_spur(map.spur_chains, number, number, edge)
  }
}

// A fused edge is a walk along its `original_edges`, and has their direction and total length.
pub proof fn fused_edge_is_a_walk(
  original: Network<Int>,
  small: Network<Int>,
  map: Mapping,
  number: Int,
) {
  require divides(map, original), has_an_edge_for_each_chain(map, small)
  require 0 <= number < small.edges.size

  spec fused = small.edges[number]
  spec steps = map.original_edges(number)
  claim is_walk(original.edges, map.original_node(fused.from), steps, map.original_node(fused.to))
  claim steps.size > 0 and length_of(original.edges, steps) == fused.length
  claim every step in steps { original.edges[step.edge].direction == fused.direction }

  chain = map.chains[number]
  lemmas.chain_is_a_walk(original.edges, map.links, chain, chain.pieces.size)
}

// The surviving nodes and the simplified ones match one to one.
pub proof fn node_numbers_lead_back(original: Network<Int>, small: Network<Int>, map: Mapping) {
  require divides(map, original), has_an_edge_for_each_chain(map, small)
  claim every node in 0..original.node_count {
    if map.simplified_node(node) is some(number) {
      0 <= number < small.node_count and map.original_node(number) == node
    }
  }

  claim every number in 0..small.node_count {
    map.simplified_node(map.original_node(number)) == number
  }
}

// A node is only gone if the rules let it go.
pub proof fn node_stays(original: Network<Int>, options: Options, map: Mapping, node: Int) {
  require divides(map, original), only_removes_what_it_may(map, options)
  require 0 <= node < original.node_count
  claim map.simplified_node(node) is not none
    or rules.may_go(map.links, options, map.spur_chains, node)
}

// A position is translated if it's in its network, and is refused if it isn't.
pub proof fn just_real_points_translate(
  original: Network<Int>,
  small: Network<Int>,
  map: Mapping,
  point: Position,
) {
  require divides(map, original), has_an_edge_for_each_chain(map, small)
  claim (map.simplified_position(point) succeeds) == has_point(original, point)
  claim (map.original_position(point) succeeds) == has_point(small, point)
}

// A node that survives is still a node.
pub proof fn survivor_keeps_its_place(map: Mapping, node: Int) {
  claim if map.simplified_node(node) returns some(number) {
    map.simplified_position(:node(node)) == :kept(:node(number))
      and map.original_position(:node(number)) == :node(node)
  }
}

// A point is as far along its fused edge as a walk along `original_edges` finds it. Here the walk
// has taken `index` steps, and has `gone` some way into the next.
pub proof fn point_keeps_its_place(
  original: Network<Int>,
  small: Network<Int>,
  map: Mapping,
  number: Int,
  index: Int,
  gone: Length,
) {
  require divides(map, original), has_an_edge_for_each_chain(map, small)
  require 0 <= number < small.edges.size

  spec steps = map.original_edges(number)

  require 0 <= index < steps.size

  spec step = steps[index]
  spec length = original.edges[step.edge].length

  require gone <= length

  spec point = Position.edge(step.edge, if step.is_reversed { length - gone } else { gone })
  spec walked = length_of(original.edges, steps[..index])
  claim map.simplified_position(point) == :kept(:edge(number, walked + gone))
  claim if 0 < gone < length { map.original_position(:edge(number, walked + gone)) == point }
  claim if index > 0 {
    map.simplified_position(:node(start_of(original.edges, step))) == :kept(:edge(number, walked))
  }

  chain = map.chains[number]
  lemmas.chain_is_a_walk(original.edges, map.links, chain, index)
  lemmas.offsets_grow(map.links, chain)
  prove step == chain.pieces[index].step and walked == chain.pieces[index].start
}

// A simplified point comes back from the original network unchanged.
pub proof fn point_comes_back(map: Mapping, point: Position) {
  claim if map.original_position(point) returns found {
    map.simplified_position(found) == :kept(point)
  }
}

// A spur's edges lead from a junction to a dead end, and add up to less than the limit. None of the
// nodes along it is protected, and the root is the only one that's left in the simplified network.
pub proof fn spur_is_a_short_dead_end(
  original: Network<Int>,
  options: Options,
  map: Mapping,
  number: Int,
) {
  require divides(map, original), only_removes_what_it_may(map, options)
  require 0 <= number < map.spurs().size

  spec spur = map.spurs()[number]
  claim node_after(original.edges, spur.root, spur.edges) == spur.tip
  claim length_along(original.edges, spur.edges) == spur.length < options.trim_shorter_than
  claim rules.degree(map.links, spur.root) >= 3 and rules.is_dead_end(map.links, spur.tip)
  claim map.simplified_position(:node(spur.root)) is :kept(_)
  claim every count in 0..=spur.edges.size {
    node = node_after(original.edges, spur.root, spur.edges[..count])
    not options.protected.has(node) and (count == 0 or map.simplified_node(node) is none)
  }

  found = map.spur_chains[number]
  follow_spur(original.edges, map.links, found, spur.edges, spur.edges.size)
  prove every count in 0..=spur.edges.size {
    node = node_after(original.edges, spur.root, spur.edges[..count])
    0 <= node < map.node_homes.size
      and not options.protected.has(node)
      and (count == 0 or map.node_homes[node] is :removed(_))
  } by {
    follow_spur(original.edges, map.links, found, spur.edges, count)
    spur_node_is_gone(
      map,
      options,
      number,
      if found.starts_at_root { count } else { spur.edges.size - count },
    )
  }
}

// A point on a spur is as far from the root as a walk along the spur's edges finds it.
pub proof fn spur_point_keeps_its_place(
  original: Network<Int>,
  options: Options,
  map: Mapping,
  number: Int,
  index: Int,
  gone: Length,
) {
  require divides(map, original), only_removes_what_it_may(map, options)
  require 0 <= number < map.spurs().size

  spec spur = map.spurs()[number]

  require 0 <= index < spur.edges.size

  spec edge = original.edges[spur.edges[index]]

  require gone <= edge.length

  spec is_forward = edge.from == node_after(original.edges, spur.root, spur.edges[..index])
  spec walked = length_along(original.edges, spur.edges[..index])
  claim is_on_spur(
    map.simplified_position(
      :edge(spur.edges[index], if is_forward { gone } else { edge.length - gone })
    ),
    number,
    walked + gone,
    map.simplified_position(:node(spur.root)),
  )
  claim is_on_spur(
    map.simplified_position(:node(if is_forward { edge.to } else { edge.from })),
    number,
    walked + edge.length,
    map.simplified_position(:node(spur.root)),
  )

  found = map.spur_chains[number]
  at = if found.starts_at_root { index } else { spur.edges.size - 1 - index }
  prove lists_from_root(found, spur.edges)
  follow_spur(original.edges, map.links, found, spur.edges, index)
  spur_has_no_loop(map.links, options, found, at)
  prove spur.edges[index] == found.chain.pieces[at].step.edge
  prove is_forward == (found.chain.pieces[at].step.is_reversed != found.starts_at_root)
  prove map.simplified_position(:node(spur.root)) == :kept(map.root_position(found))
}

spec fn is_on_spur(placed: Placement, spur: Int, distance: Int, root: Placement) -> Bool {
  placed is :trimmed(found)
    and found.spur == spur
    and found.distance == distance
    and root == :kept(found.root)
}

// No edge of a ring is trimmed. Each is part of a fused edge that has only edges of the ring, so
// the ring survives whole, along with the nodes at which those fused edges end.
pub proof fn ring_survives(original: Network<Int>, map: Mapping, ring: [Int], edge: Int) {
  require divides(map, original), is_ring(original.edges, ring), ring.has(edge)
  claim map.edge_fate(edge) is :fused(number)
    and every step in map.original_edges(number) { ring.has(step.edge) }

  prove every other in ring { rules.uses_in_spurs(map.spur_chains, other) == 0 } by {
    ring_edge_is_fused(map, original, ring, other)
  }

  ring_edge_is_fused(map, original, ring, edge)
  if map.edge_homes[edge].fate is :fused(number) {
    chain = map.chains[number]
    ring_has_all_or_none(
      original.edges,
      map.links,
      map.spur_chains,
      chain,
      ring,
      map.edge_homes[edge].index,
    )
    prove every i, piece in chain.pieces { ring.has(piece.step.edge) } by {
      ring_has_all_or_none(original.edges, map.links, map.spur_chains, chain, ring, i)
    }
  }
}
