// Why distances between surviving nodes don't change. A simplified walk is just as long when each
// edge is replaced by its chain. An original walk may also turn around inside a chain, change to
// its twin or visit a spur, so it's followed a step at a time, by a simplified walk that's never
// any longer.

part of mapping

pub proof fn distances_are_kept<Data: Owned>(
  map: Mapping,
  original: Network<Data>,
  small: Network<Data>,
) {
  require is_pair(map, original, small)
  claim keeps_distances(map, original, small)

  prove every from, was_from in map.original_nodes {
    every to, was_to in map.original_nodes {
      every limit: Int {
        is_within(small.edges, from, to, limit)
          == is_within(original.edges, was_from, was_to, limit)
      }
    }
  } by {
    distance_is_kept(map, original, small, from, to, limit)
  }
}

spec fn is_pair<Data: Owned>(map: Mapping, original: Network<Data>, small: Network<Data>) -> Bool {
  divides(map, original) and has_an_edge_for_each_chain(map, small)
}

proof fn distance_is_kept<Data: Owned>(
  map: Mapping,
  original: Network<Data>,
  small: Network<Data>,
  from: Int,
  to: Int,
  limit: Int,
) {
  require is_pair(map, original, small), 0 <= from < small.node_count, 0 <= to < small.node_count

  spec was_from = map.original_nodes[from]
  spec was_to = map.original_nodes[to]
  claim is_within(small.edges, from, to, limit)
    == is_within(original.edges, was_from, was_to, limit)

  prove every walk: Walk {
    if is_walk(small.edges, from, walk.steps, to) and length_of(small.edges, walk.steps) <= limit {
      is_within(original.edges, was_from, was_to, limit)
    }
  } by {
    no_shortcut(map, original, small, from, walk.steps, to)
  }

  prove every walk: Walk {
    if is_walk(original.edges, was_from, walk.steps, was_to)
        and length_of(original.edges, walk.steps) <= limit {
      is_within(small.edges, from, to, limit)
    }
  } by {
    no_detour(map, original, small, from, walk.steps, was_to)
  }
}

// A simplified walk has an original one that's as short.
proof fn no_shortcut<Data: Owned>(
  map: Mapping,
  original: Network<Data>,
  small: Network<Data>,
  from: Int,
  steps: [Step],
  to: Int,
) {
  require is_pair(map, original, small), 0 <= from < small.node_count, 0 <= to < small.node_count
  require is_walk(small.edges, from, steps, to)
  decreases steps.size

  spec was_from = map.original_nodes[from]
  claim is_within(original.edges, was_from, map.original_nodes[to], length_of(small.edges, steps))

  if steps.last() is some(last) {
    before = steps[..steps.size - 1]
    chain = map.chains[last.edge]
    no_shortcut(map, original, small, from, before, start_of(small.edges, last))
    cross_chain(
      original.edges,
      map.links,
      chain,
      last.is_reversed,
      was_from,
      length_of(small.edges, before),
      chain.pieces.size,
    )
  }
}

// Goes on from one end of a chain along `count` of its pieces.
proof fn cross_chain<Data: Owned>(
  edges: [Edge<Data>],
  links: [Link],
  chain: Chain,
  is_reversed: Bool,
  from: Int,
  limit: Int,
  count: Int,
) {
  require rules.are_links_of(links, edges),
    rules.is_route(links, chain),
    0 <= count <= chain.pieces.size
  require not is_reversed or chain.direction == :two_way
  require is_within(edges, from, if is_reversed { chain.to } else { chain.from }, limit)
  decreases count

  spec at = if is_reversed { chain.pieces.size - count } else { count }
  spec gone = if is_reversed {
    chain.length - invariants.offset_at(chain, at)
  } else {
    invariants.offset_at(chain, at)
  }

  claim is_within(edges, from, invariants.node_at(chain, at), limit + gone)

  if count > 0 {
    cross_chain(edges, links, chain, is_reversed, from, limit, count - 1)
    step = if is_reversed { rules.undone(chain.pieces[at].step) } else { chain.pieces[at - 1].step }
    via = invariants.node_at(chain, if is_reversed { at + 1 } else { at - 1 })
    within_after_move(
      edges,
      from,
      via,
      step,
      invariants.node_at(chain, at),
      limit + gone - edges[step.edge].length,
    )
  }
}

// In the simplified network, a point on an edge can be reached within the limit, by way of one of
// the edge's ends.
spec fn reaches_offset<Data: Owned>(
  edges: [Edge<Data>],
  from: Int,
  number: Int,
  offset: Int,
  limit: Int,
) -> Bool {
  edge = edges.get(number) else return false
  is_within(edges, from, edge.from, limit - offset)
    or (edge.direction == :two_way
      and is_within(edges, from, edge.to, limit - (edge.length - offset)))
}

// The node that's `at` pieces along a chain can be reached within the limit, on that chain or on
// its twin.
spec fn reaches_place<Data: Owned>(
  map: Mapping,
  edges: [Edge<Data>],
  from: Int,
  number: Int,
  at: Int,
  limit: Int,
) -> Bool {
  chain = map.chains.get(number) else return false
  twin = twin_of(map, chain)
  reaches_offset(edges, from, number, invariants.offset_at(chain, at), limit)
    or (chain.twin is not none
      and map.chains.get(twin) is some(back)
      and reaches_offset(
        edges,
        from,
        twin,
        invariants.offset_at(back, chain.pieces.size - at),
        limit,
      ))
}

// The root of the spur that a node is out on, or else the node itself.
spec fn anchor(map: Mapping, node: Int) -> Int {
  if map.node_homes.get(node) is some(:removed(exit))
      and map.edge_homes.get(exit.edge) is some(home)
      and home.fate is :trimmed(number) {
    rules.root_of(map.spur_chains[number])
  } else {
    node
  }
}

// In the simplified network, the place of an original node that isn't out on a spur can be reached
// within the limit.
spec fn reaches<Data: Owned>(
  map: Mapping,
  edges: [Edge<Data>],
  from: Int,
  node: Int,
  limit: Int,
) -> Bool {
  found = map.node_homes.get(node) else return false
  match found {
    :kept(number) => is_within(edges, from, number, limit)
    :removed(exit) => map.edge_homes.get(exit.edge) is some(home)
      and home.fate is :fused(number)
      and reaches_place(map, edges, from, number, home.index, limit)
  }
}

// An original walk from a surviving node has a simplified one that's as short.
proof fn no_detour<Data: Owned>(
  map: Mapping,
  original: Network<Data>,
  small: Network<Data>,
  from: Int,
  steps: [Step],
  to: Int,
) {
  require is_pair(map, original, small), 0 <= from < small.node_count
  require is_walk(original.edges, map.original_nodes[from], steps, to)
  decreases steps.size
  claim reaches(map, small.edges, from, anchor(map, to), length_of(original.edges, steps))

  if steps.last() is some(last) {
    before = steps[..steps.size - 1]
    via = start_of(original.edges, last)
    limit = length_of(original.edges, before)
    no_detour(map, original, small, from, before, via)
    match map.edge_homes[last.edge].fate {
      :fused(_) => move_along_chain(map, original, small, from, via, last, to, limit)
      // A step on a spur adds length, and gets nowhere in the simplified network.
      :trimmed(_) => spur_edge_has_one_anchor(map, last.edge)
    }
  }
}

proof fn spur_edge_has_one_anchor(map: Mapping, edge: Int) {
  require 0 <= edge < map.links.size, map.edge_homes[edge].fate is :trimmed(_)
  claim anchor(map, map.links[edge].from) == anchor(map, map.links[edge].to)

  home = map.edge_homes[edge]
  if home.fate is :trimmed(number) {
    anchor_on_spur(map, number, home.index)
    anchor_on_spur(map, number, home.index + 1)
  }
}

proof fn anchor_on_spur(map: Mapping, number: Int, at: Int) {
  require 0 <= number < map.spur_chains.size

  spec spur = map.spur_chains[number]

  require 0 <= at <= spur.chain.pieces.size

  claim anchor(map, invariants.node_at(spur.chain, at)) == rules.root_of(spur)

  twin_spur(map, number)
  if at == if spur.starts_at_root { 0 } else { spur.chain.pieces.size } {
    root_exit(map, number)
  } else {
    spur_node_exit(map, number, at)
  }
}

// One step of an original walk, on an edge that was fused.
proof fn move_along_chain<Data: Owned>(
  map: Mapping,
  original: Network<Data>,
  small: Network<Data>,
  from: Int,
  via: Int,
  step: Step,
  to: Int,
  limit: Int,
) {
  require is_pair(map, original, small), is_move(original.edges, via, step, to)
  require map.edge_homes[step.edge].fate is :fused(_)
  require reaches(map, small.edges, from, anchor(map, via), limit)

  spec further = limit + map.links[step.edge].length
  claim reaches(map, small.edges, from, anchor(map, to), further)

  home = map.edge_homes[step.edge]
  if home.fate is :fused(number) {
    chain = map.chains[number]
    is_forward = chain.pieces[home.index].step.is_reversed == step.is_reversed
    (start, end) = if is_forward {
      (home.index, home.index + 1)
    } else {
      (home.index + 1, home.index)
    }

    prove via == invariants.node_at(chain, start) and to == invariants.node_at(chain, end)

    enter_chain(map, small, from, number, start, limit)
    move_one_piece(map, small, from, number, home.index, is_forward, limit)
    leave_chain(map, small, from, number, end, further)
  }
}

// A node inside a chain is reached just if its place there is.
proof fn inner_node_is_its_place<Data: Owned>(
  map: Mapping,
  edges: [Edge<Data>],
  from: Int,
  number: Int,
  at: Int,
  limit: Int,
) {
  require 0 <= number < map.chains.size, 0 < at < map.chains[number].pieces.size

  spec node = map.chains[number].pieces[at].from
  claim anchor(map, node) == node
  claim reaches(map, edges, from, node, limit) == reaches_place(map, edges, from, number, at, limit)

  inner_node_exit(map, number, at)
}

// Whoever reaches a node that a chain can be traveled from reaches its place on that chain.
proof fn enter_chain<Data: Owned>(
  map: Mapping,
  small: Network<Data>,
  from: Int,
  number: Int,
  at: Int,
  limit: Int,
) {
  require has_an_edge_for_each_chain(map, small), 0 <= number < map.chains.size

  spec chain = map.chains[number]

  require 0 <= at <= chain.pieces.size, at < chain.pieces.size or chain.direction == :two_way
  require reaches(map, small.edges, from, anchor(map, invariants.node_at(chain, at)), limit)

  claim reaches_place(map, small.edges, from, number, at, limit)

  if 0 < at < chain.pieces.size {
    inner_node_is_its_place(map, small.edges, from, number, at, limit)
  }
}

// A step moves the offset by its own length, whichever end the chain was entered by. Whoever came
// along the twin has been at the next node already, and sooner.
proof fn move_one_piece<Data: Owned>(
  map: Mapping,
  small: Network<Data>,
  from: Int,
  number: Int,
  index: Int,
  is_forward: Bool,
  limit: Int,
) {
  require has_an_edge_for_each_chain(map, small), 0 <= number < map.chains.size

  spec chain = map.chains[number]

  require 0 <= index < chain.pieces.size, is_forward or chain.direction == :two_way

  spec start = if is_forward { index } else { index + 1 }
  spec end = if is_forward { index + 1 } else { index }
  spec further = limit + chain.pieces[index].end - chain.pieces[index].start

  require reaches_place(map, small.edges, from, number, start, limit)

  claim reaches_place(map, small.edges, from, number, end, further)

  if chain.twin is not none {
    twin_chain(map, number)
    twin = twin_of(map, chain)
    back = map.chains[twin]
    prove chain.direction == :one_way and back.direction == :one_way
  }
}

// Whoever reaches the place of one of a chain's nodes reaches that node.
proof fn leave_chain<Data: Owned>(
  map: Mapping,
  small: Network<Data>,
  from: Int,
  number: Int,
  at: Int,
  limit: Int,
) {
  require has_an_edge_for_each_chain(map, small), 0 <= number < map.chains.size

  spec chain = map.chains[number]

  require 0 <= at <= chain.pieces.size, at > 0 or chain.direction == :two_way
  require reaches_place(map, small.edges, from, number, at, limit)

  claim reaches(map, small.edges, from, anchor(map, invariants.node_at(chain, at)), limit)

  if 0 < at < chain.pieces.size {
    inner_node_is_its_place(map, small.edges, from, number, at, limit)
  }

  twin_chain(map, number)

  edge = small.edges[number]
  within_after_move(
    small.edges,
    from,
    edge.from,
    Step { edge: number, is_reversed: false },
    edge.to,
    limit - edge.length,
  )
  if edge.direction == :two_way {
    within_after_move(
      small.edges,
      from,
      edge.to,
      Step { edge: number, is_reversed: true },
      edge.from,
      limit - edge.length,
    )
  }
}
