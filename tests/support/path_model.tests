// A slow, plain model of paths, written from the rules. It shares no code with the package.

import passthrough { Edge, Leg, Mapping, Position }
import ./roads { Road }
import ./samples { SharedNode }

// ## Which paths can be traveled

pub fn can_be_traveled(edges: [Edge<Road>], path: [Leg], shared: [SharedNode] = []) -> Bool {
  path.all(leg => edges.get(leg.edge) is some(edge) and 0 <= leg.low <= leg.high <= edge.length)
    and joins(edges, path, shared)
}

// Each leg starts where the one before it ends, and none goes against a one-way edge.
pub fn joins(edges: [Edge<Road>], path: [Leg], shared: [SharedNode] = []) -> Bool {
  for at in 1..path.size {
    (reached, start) = (end_of(edges, path[at - 1], false), end_of(edges, path[at], true))
    if not is_one_point(reached, start, shared) { return false }
  }

  path.all(leg => not leg.is_reversed or edges[leg.edge].direction == :two_way)
}

fn is_one_point(a: Position, b: Position, shared: [SharedNode]) -> Bool {
  a == b or shared.any(x => x.place == a and shared.has(SharedNode { node: x.node, place: b }))
}

// The point at which a leg starts, or else ends.
pub fn end_of(edges: [Edge<Road>], leg: Leg, is_start: Bool) -> Position {
  edge = edges[leg.edge]
  is_low = is_start != leg.is_reversed
  offset = if is_low { leg.low } else { leg.high }
  if 0 < offset < edge.length { return :edge(leg.edge, offset) }
  :node(if offset == 0 and (edge.length > 0 or is_low) { edge.from } else { edge.to })
}

// ## Comparing routes

// The path as moves of one unit, so that two ways of writing a route can be compared.
pub fn unit_moves(path: [Leg]) -> List<Leg> {
  path.flat_map(leg => {
    moves = List.filled_by(leg.high - leg.low, n => Leg {
      ..leg,
      low: leg.low + n,
      high: leg.low + n + 1,
    })

    if leg.is_reversed { moves.reversed() } else { moves }
  })
}

// Like `unit_moves`, but a leg on an edge of no length is a move too.
pub fn all_moves(path: [Leg]) -> List<Leg> {
  path.flat_map(leg => if leg.low == leg.high { [leg] } else { unit_moves([leg]) })
}

// The nodes that a path starts at or gets to, in order.
pub fn nodes_reached(edges: [Edge<Road>], path: [Leg]) -> List<Int> {
  var points = path.first_items(1).map(leg => end_of(edges, leg, true))
  for leg in path { points.push(end_of(edges, leg, false)) }
  points.filter_map(point => if point is :node(node) { node } else { none })
}

// The points at which a path starts, ends or turns around.
pub fn stops(edges: [Edge<Road>], path: [Leg]) -> List<Position> {
  var found = List<Position>()
  for at, leg in path {
    is_turn =
      at > 0 and path[at - 1].edge == leg.edge and path[at - 1].is_reversed != leg.is_reversed
    if at == 0 or is_turn { found.push(end_of(edges, leg, true)) }
    if at == path.size - 1 { found.push(end_of(edges, leg, false)) }
  }

  found
}

// The original edges of no length that were fused with others.
pub fn hidden_edges(edges: [Edge<Road>], mapping: Mapping) -> List<Edge<Road>> {
  var hidden = List<Edge<Road>>()
  for number, edge in edges {
    :fused(fused) = mapping.edge_fate(number) else continue
    if edge.length == 0 and mapping.original_edges(fused).size > 1 { hidden.push(edge) }
  }

  hidden
}

// The legs of an original path that aren't on spurs.
pub fn off_spurs(mapping: Mapping, path: [Leg]) -> List<Leg> {
  path.filter(leg => mapping.edge_fate(leg.edge) is :fused(_))
}
