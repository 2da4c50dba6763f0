// What the claims of `simplify` mean for the calls that a user makes. Each law assumes only claims
// of `simplify`, and of Mapping itself. `map.links` is the original's edges without their data,
// and with their twins if the caller asked for those. None of this is compiled.

part of mapping

// The distance between two surviving nodes is the same as it was, and so is whether there's a way.
pub proof fn distance_is_unchanged(
  original: Network<Int>,
  small: Network<Int>,
  map: Mapping,
  from: Int,
  to: Int,
  limit: Int,
) {
  require keeps_distances(map, original, small)
  claim if map.simplified_node(from) returns some(new_from)
      and map.simplified_node(to) returns some(new_to) {
    is_within(small.edges, new_from, new_to, limit) == is_within(original.edges, from, to, limit)
  }
}

// An original edge is listed once by the fused edge or the spur that `edge_fate` names, and by no
// other.
pub proof fn each_edge_has_one_owner(
  original: Network<Int>,
  small: Network<Int>,
  map: Mapping,
  edge: Int,
) {
  require divides(map, original), has_an_edge_for_each_chain(map, small)
  require 0 <= edge < original.edges.size
  claim match map.edge_fate(edge) {
    :fused(number) => 0 <= number < small.edges.size
    :trimmed(number) => 0 <= number < map.spurs().size
  }

  claim every number in 0..small.edges.size {
    map.original_edges(number).count(step => step.edge == edge)
      == Int(map.edge_fate(edge) == :fused(number))
  }

  claim every number, spur in map.spurs() {
    spur.edges.count(other => other == edge) == Int(map.edge_fate(edge) == :trimmed(number))
  }

  prove every number, spur in map.spur_chains {
    rules.uses_in_chain(spur.chain, edge) == Int(map.edge_homes[edge].fate == :trimmed(number))
  }
}

// A fused edge is a walk along its `original_edges`, and has their direction and total length.
pub proof fn fused_edge_is_a_walk(
  original: Network<Int>,
  small: Network<Int>,
  map: Mapping,
  number: Int,
) {
  require divides(map, original), has_an_edge_for_each_chain(map, small)
  require 0 <= number < small.edges.size

  spec fused = small.edges[number]
  spec steps = map.original_edges(number)
  claim is_walk(original.edges, map.original_node(fused.from), steps, map.original_node(fused.to))
  claim steps.size > 0 and length_of(original.edges, steps) == fused.length
  claim every step in steps { original.edges[step.edge].direction == fused.direction }

  chain = map.chains[number]
  lemmas.chain_is_a_walk(original.edges, map.links, chain, chain.pieces.size)
}

// No fused edge is longer than the limit, unless it's a single original edge.
pub proof fn fused_edge_is_within_limit(
  small: Network<Int>,
  options: Options,
  map: Mapping,
  number: Int,
) {
  require has_an_edge_for_each_chain(map, small), keeps_edges_short(map, options)
  require 0 <= number < small.edges.size
  claim if options.max_fused_length is some(limit) {
    small.edges[number].length <= limit or map.original_edges(number).size == 1
  }
}

// Twins are fused together, over the same nodes in opposite order, and never into each other. A
// fused edge has a twin just if its original edges do.
pub proof fn twins_are_fused_together(
  original: Network<Int>,
  small: Network<Int>,
  options: Options,
  map: Mapping,
  number: Int,
) {
  require divides(map, original), has_an_edge_for_each_chain(map, small), knows_twins(map, options)
  require 0 <= number < small.edges.size

  spec steps = map.original_edges(number)
  claim if map.twin_edge(number) is some(twin) {
    back = map.original_edges(twin)
    options.pair_twins
      and twin != number
      and map.twin_edge(twin) == number
      and back.size == steps.size
      and small.edges[twin].from == small.edges[number].to
      and small.edges[twin].to == small.edges[number].from
      and every i, step in steps {
        rules.are_twins(map.links, step.edge, back[steps.size - 1 - i].edge)
      }
  }

  claim if options.pair_twins and map.twin_edge(number) is none {
    every step in steps {
      every other in 0..map.links.size { not rules.are_twins(map.links, step.edge, other) }
    }
  }

  twin_chain(map, number)
}

// Twins are never fused with others if either has no length.
pub proof fn fused_twins_have_length(original: Network<Int>, map: Mapping, number: Int) {
  require divides(map, original)
  claim if map.twin_edge(number) returns some(_) and map.original_edges(number).size > 1 {
    every step in map.original_edges(number) { original.edges[step.edge].length > 0 }
  }
}

// If an edge is trimmed, its twin is in another spur, which has the same root and tip and is made
// of the twins of the first.
pub proof fn twins_are_trimmed_together(options: Options, map: Mapping, edge: Int, twin: Int) {
  require knows_twins(map, options), options.pair_twins, rules.are_twins(map.links, edge, twin)
  claim if map.edge_fate(edge) is :trimmed(number) {
    map.edge_fate(twin) is :trimmed(other)
      and other != number
      and are_one_road(map.links, map.spurs()[number], map.spurs()[other])
  }

  prove map.links[edge].twin == twin

  if map.edge_homes[edge].fate is :trimmed(number) {
    twin_spur(map, number)
    spur = map.spur_chains[number]
    other = twin_of(map, spur.chain)
    prove map.edge_homes[twin].fate == :trimmed(other)
    prove lists_from_root(spur, map.spurs()[number].edges)
      and lists_from_root(map.spur_chains[other], map.spurs()[other].edges)
  }
}

// The surviving nodes and the simplified ones match one to one.
pub proof fn node_numbers_lead_back(original: Network<Int>, small: Network<Int>, map: Mapping) {
  require divides(map, original), has_an_edge_for_each_chain(map, small)
  claim every node in 0..original.node_count {
    if map.simplified_node(node) is some(number) {
      0 <= number < small.node_count and map.original_node(number) == node
    }
  }

  claim every number in 0..small.node_count {
    map.simplified_node(map.original_node(number)) == number
  }
}

// A node is only gone if the rules let it go.
pub proof fn node_stays(original: Network<Int>, options: Options, map: Mapping, node: Int) {
  require divides(map, original), only_removes_what_it_may(map, options)
  require 0 <= node < original.node_count
  claim map.simplified_node(node) is not none
    or rules.may_go(map.links, options, map.spur_chains, node)
}

// A position is translated if it's in its network, and is refused if it isn't.
pub proof fn just_real_points_translate(
  original: Network<Int>,
  small: Network<Int>,
  map: Mapping,
  point: Position,
) {
  require divides(map, original), has_an_edge_for_each_chain(map, small)
  claim (map.simplified_position(point) succeeds) == has_point(original, point)
  claim (map.original_position(point) succeeds) == has_point(small, point)
}

// So is a request for a node's places, or for an edge's twin.
pub proof fn just_real_numbers_are_known(
  original: Network<Int>,
  small: Network<Int>,
  map: Mapping,
  number: Int,
) {
  require divides(map, original), has_an_edge_for_each_chain(map, small)
  claim (map.simplified_places(number) succeeds) == (0 <= number < original.node_count)
  claim (map.twin_edge(number) succeeds) == (0 <= number < small.edges.size)
}

// A node translates to the first of its places.
pub proof fn node_is_its_first_place(map: Mapping, node: Int) {
  claim if map.simplified_places(node) returns places {
    places.first() == map.simplified_position(:node(node))
  }
}

// A node that survives is still a node.
pub proof fn survivor_keeps_its_place(map: Mapping, node: Int) {
  claim if map.simplified_node(node) returns some(number) {
    map.simplified_position(:node(node)) == :kept(:node(number))
      and map.simplified_places(node).size == 1
      and map.original_position(:node(number)) == :node(node)
  }
}

// A point is as far along its fused edge as a walk along `original_edges` finds it. Here the walk
// has taken `index` steps, and has `gone` some way into the next.
pub proof fn point_keeps_its_place(
  original: Network<Int>,
  small: Network<Int>,
  map: Mapping,
  number: Int,
  index: Int,
  gone: Length,
) {
  require divides(map, original), has_an_edge_for_each_chain(map, small)
  require 0 <= number < small.edges.size

  spec steps = map.original_edges(number)

  require 0 <= index < steps.size

  spec step = steps[index]
  spec length = original.edges[step.edge].length

  require gone <= length

  spec point = Position.edge(step.edge, if step.is_reversed { length - gone } else { gone })
  spec walked = length_of(original.edges, steps[..index])
  claim map.simplified_position(point) == :kept(:edge(number, walked + gone))
  claim if 0 < gone < length { map.original_position(:edge(number, walked + gone)) == point }

  chain = map.chains[number]
  lemmas.chain_is_a_walk(original.edges, map.links, chain, index)
  lemmas.offsets_grow(map.links, chain)
  prove step == chain.pieces[index].step and walked == chain.pieces[index].start
}

// So is a node that was fused away. If the edge has a twin, the node has a place on that too, the
// lower-numbered one is first, and both translate back to the node.
pub proof fn fused_node_keeps_its_places(
  original: Network<Int>,
  small: Network<Int>,
  map: Mapping,
  number: Int,
  index: Int,
) {
  require divides(map, original), has_an_edge_for_each_chain(map, small)
  require 0 <= number < small.edges.size

  spec steps = map.original_edges(number)

  require 0 < index < steps.size

  spec node = start_of(original.edges, steps[index])
  spec walked = length_of(original.edges, steps[..index])
  spec places = map.simplified_places(node)
  spec twin = map.twin_edge(number)
  claim places.size == if twin is none { 1 } else { 2 }
  claim places[Int(twin is some(other) and other < number)] == :kept(:edge(number, walked))
  claim twin is none or map.original_position(:edge(number, walked)) == :node(node)

  chain = map.chains[number]
  lemmas.chain_is_a_walk(original.edges, map.links, chain, index)
  lemmas.offsets_grow(map.links, chain)
  prove node == chain.pieces[index].from and walked == chain.pieces[index].start
  inner_node_places(map, number, index)
  prove twin is none or chain.pieces[index - 1].start < chain.pieces[index - 1].end
}

// A path reads either end of a fused edge as the surviving node there, so a node that was fused
// away is never placed at one.
pub proof fn fused_node_is_at_neither_end(
  original: Network<Int>,
  small: Network<Int>,
  map: Mapping,
  number: Int,
  index: Int,
) {
  require divides(map, original), has_an_edge_for_each_chain(map, small), keeps_ends_clear(map)
  require 0 <= number < small.edges.size

  spec steps = map.original_edges(number)

  require 0 < index < steps.size

  claim 0 < length_of(original.edges, steps[..index]) < small.edges[number].length

  lemmas.chain_is_a_walk(original.edges, map.links, map.chains[number], index)
}

// A simplified point comes back from the original network unchanged, unless it's a node's second
// place.
pub proof fn point_comes_back(map: Mapping, point: Position) {
  claim if map.original_position(point) returns found {
    map.simplified_position(found) == :kept(point)
      or (point is :edge(number, _)
        and map.twin_edge(number) is some(twin)
        and twin < number
        and found is :node(node)
        and map.simplified_places(node).get(1) == :kept(point))
  }

  if point is :edge(number, offset) and 0 <= number < map.chains.size {
    chain = map.chains[number]
    if 0 <= offset <= chain.length {
      next = chain.first_piece_reaching(offset) + 1
      if next < chain.pieces.size { inner_node_places(map, number, next) }
    }
  }
}

// A spur's edges lead from a junction to a dead end, and add up to less than the limit. None of the
// nodes along it is protected, and the root is the only one that's left in the simplified network.
pub proof fn spur_is_a_short_dead_end(
  original: Network<Int>,
  options: Options,
  map: Mapping,
  number: Int,
) {
  require divides(map, original), only_removes_what_it_may(map, options)
  require 0 <= number < map.spurs().size

  spec spur = map.spurs()[number]
  claim node_after(original.edges, spur.root, spur.edges) == spur.tip
  claim length_along(original.edges, spur.edges) == spur.length < options.trim_shorter_than
  claim rules.degree(map.links, spur.root) >= 3 and rules.is_dead_end(map.links, spur.tip)
  claim map.simplified_position(:node(spur.root)) is :kept(_)
  claim every count in 0..=spur.edges.size {
    node = node_after(original.edges, spur.root, spur.edges[..count])
    not options.protected.has(node) and (count == 0 or map.simplified_node(node) is none)
  }

  found = map.spur_chains[number]
  root_has_its_position(map, number)
  follow_spur(original.edges, map.links, found, spur.edges, spur.edges.size)
  prove every count in 0..=spur.edges.size {
    node = node_after(original.edges, spur.root, spur.edges[..count])
    0 <= node < map.node_homes.size
      and not options.protected.has(node)
      and (count == 0 or map.node_homes[node] is :removed(_))
  } by {
    follow_spur(original.edges, map.links, found, spur.edges, count)
    spur_node_is_gone(
      map,
      options,
      number,
      if found.starts_at_root { count } else { spur.edges.size - count },
    )
  }
}

// A spur says that it can be traveled just the ways that each of its edges allows.
pub proof fn spur_goes_as_its_edges_do(
  original: Network<Int>,
  options: Options,
  map: Mapping,
  number: Int,
  index: Int,
) {
  require divides(map, original), only_removes_what_it_may(map, options)
  require 0 <= number < map.spurs().size

  spec spur = map.spurs()[number]

  require 0 <= index < spur.edges.size

  spec edge = original.edges[spur.edges[index]]
  spec nearer = node_after(original.edges, spur.root, spur.edges[..index])
  claim (spur.direction != :toward_root) == (edge.direction == :two_way or edge.from == nearer)
  claim (spur.direction != :away_from_root) == (edge.direction == :two_way or edge.to == nearer)

  found = map.spur_chains[number]
  at = if found.starts_at_root { index } else { spur.edges.size - 1 - index }
  follow_spur(original.edges, map.links, found, spur.edges, index)
  spur_has_no_loop(map.links, options, found, at)
  prove spur.edges[index] == found.chain.pieces[at].step.edge
}

// Each place on a spur says what the spur does.
pub proof fn place_goes_as_its_spur_does(map: Mapping, point: Position, node: Int) {
  claim if map.simplified_position(point) returns :trimmed(found) {
    found.direction == map.spurs()[found.spur].direction
  }

  claim if map.simplified_places(node) returns places {
    every place in places {
      if place is :trimmed(found) { found.direction == map.spurs()[found.spur].direction }
    }
  }
}

// A point on a spur is as far from the root as a walk along the spur's edges finds it. So is a
// node, which has a place on the spur's twin too if there's one, and the lower-numbered is first.
pub proof fn spur_point_keeps_its_place(
  original: Network<Int>,
  options: Options,
  map: Mapping,
  number: Int,
  index: Int,
  gone: Length,
) {
  require divides(map, original), only_removes_what_it_may(map, options)
  require 0 <= number < map.spurs().size

  spec spur = map.spurs()[number]

  require 0 <= index < spur.edges.size

  spec edge = original.edges[spur.edges[index]]

  require gone <= edge.length

  spec is_forward = edge.from == node_after(original.edges, spur.root, spur.edges[..index])
  spec walked = length_along(original.edges, spur.edges[..index])
  claim is_on_spur(
    map.simplified_position(
      :edge(spur.edges[index], if is_forward { gone } else { edge.length - gone })
    ),
    number,
    walked + gone,
    map.simplified_position(:node(spur.root)),
  )
  spec places = map.simplified_places(if is_forward { edge.to } else { edge.from })
  spec twin = map.links[spur.edges[index]].twin
  claim places.size == if twin is none { 1 } else { 2 }
  claim is_on_spur(
    places[Int(twin is some(other) and map.edge_fate(other) is :trimmed(lower) and lower < number)],
    number,
    walked + edge.length,
    map.simplified_position(:node(spur.root)),
  )

  found = map.spur_chains[number]
  at = if found.starts_at_root { index } else { spur.edges.size - 1 - index }
  follow_spur(original.edges, map.links, found, spur.edges, index)
  spur_has_no_loop(map.links, options, found, at)
  prove spur.edges[index] == found.chain.pieces[at].step.edge
  root_has_its_position(map, number)
  beyond = if found.starts_at_root { at + 1 } else { at }
  prove invariants.node_at(found.chain, beyond) == if is_forward { edge.to } else { edge.from }
  spur_node_places(map, number, beyond)
  twin_spur(map, number)
  prove if twin is some(other) {
    map.edge_homes[other].fate == :trimmed(twin_of(map, found.chain))
  }
}

// No edge of a ring is trimmed. Each is part of a fused edge that has only roads of the ring, so
// the ring survives whole, along with the nodes at which those fused edges end.
pub proof fn ring_survives(original: Network<Int>, map: Mapping, ring: [Int], edge: Int) {
  require divides(map, original), is_ring(map.links, ring), ring.has(edge)
  claim map.edge_fate(edge) is :fused(number)
    and every step in map.original_edges(number) { has_road(map.links, ring, step.edge) }

  prove every other in ring { rules.uses_in_spurs(map.spur_chains, other) == 0 } by {
    ring_edge_is_fused(map, ring, other)
  }

  ring_edge_is_fused(map, ring, edge)
  if map.edge_homes[edge].fate is :fused(number) {
    chain = map.chains[number]
    ring_has_all_or_none(map.links, map.spur_chains, chain, ring, map.edge_homes[edge].index)
    prove every i, piece in chain.pieces { has_road(map.links, ring, piece.step.edge) }
  }
}
