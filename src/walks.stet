// Walks through a network, as the claims speak of them. None of this is compiled.

import ./mapping { Position }
import ./network { Edge, Link, Network }
import ./passages { Step }
import ./rules { same_road }

// The step follows an edge from one node to the other, and doesn't go against a one-way edge.
pub spec fn is_move<Data: Owned>(edges: [Edge<Data>], from: Int, step: Step, to: Int) -> Bool {
  step.edge < edges.size
    and if step.is_reversed {
      edges[step.edge].direction == :two_way
        and edges[step.edge].to == from
        and edges[step.edge].from == to
    } else {
      edges[step.edge].from == from and edges[step.edge].to == to
    }
}

pub spec fn start_of<Data: Owned>(edges: [Edge<Data>], step: Step) -> Int {
  if step.edge >= edges.size { return -1 }
  if step.is_reversed { edges[step.edge].to } else { edges[step.edge].from }
}

// The steps lead from one node to the other, each starting where the one before it ends.
pub spec fn is_walk<Data: Owned>(edges: [Edge<Data>], from: Int, steps: [Step], to: Int) -> Bool {
  last = steps.last() else return from == to
  via = start_of(edges, last)
  is_walk(edges, from, steps[..steps.size - 1], via) and is_move(edges, via, last, to)
}

pub spec fn length_of<Data: Owned>(edges: [Edge<Data>], steps: [Step]) -> Int {
  steps.sum(step => if step.edge < edges.size { edges[step.edge].length } else { 0 })
}

// A walk may have any number of steps, even more than a List can hold.
pub spec data Walk { steps: [Step] }

// There's a way from one node to the other that's no longer than the limit. Their distance is the
// lowest limit for which that's so.
pub spec fn is_within<Data: Owned>(edges: [Edge<Data>], from: Int, to: Int, limit: Int) -> Bool {
  opaque
  any walk: Walk {
    is_walk(edges, from, walk.steps, to) and length_of(edges, walk.steps) <= limit
  }
}

// The edges have no loose end: each is a loop, or at both of its ends meets another of them that
// isn't its twin. That's so of any ring, whether or not it's isolated, and whichever way its edges
// point.
pub spec fn is_ring(links: [Link], ring: [Int]) -> Bool {
  every number in ring {
    0 <= number < links.size
      and (links[number].from == links[number].to
        or (meets_another(links, ring, number, links[number].from)
          and meets_another(links, ring, number, links[number].to)))
  }
}

spec fn meets_another(links: [Link], ring: [Int], number: Int, node: Int) -> Bool {
  any other in ring {
    not same_road(links, number, other)
      and links.get(other) is some(link)
      and (link.from == node or link.to == node)
  }
}

// The ring has this edge, or its twin.
pub spec fn has_road(links: [Link], ring: [Int], edge: Int) -> Bool {
  any number in ring { same_road(links, edge, number) }
}

pub spec fn has_point<Data: Owned>(network: Network<Data>, position: Position) -> Bool {
  match position {
    :node(node) => 0 <= node < network.node_count
    :edge(edge, offset) =>
      0 <= edge < network.edges.size and 0 <= offset <= network.edges[edge].length
  }
}

// Where someone gets to who follows these edges from a node, whichever way each of them points.
pub spec fn node_after<Data: Owned>(edges: [Edge<Data>], from: Int, numbers: [Int]) -> Int {
  last = numbers.last() else return from
  edge = edges.get(last) else return -1
  at = node_after(edges, from, numbers[..numbers.size - 1])
  if at == edge.from { edge.to } else if at == edge.to { edge.from } else { -1 }
}

pub spec fn length_along<Data: Owned>(edges: [Edge<Data>], numbers: [Int]) -> Int {
  numbers.sum(number => if 0 <= number < edges.size { edges[number].length } else { 0 })
}

proof fn walk_is_within<Data: Owned>(
  edges: [Edge<Data>],
  from: Int,
  walk: Walk,
  to: Int,
  limit: Int,
) {
  require is_walk(edges, from, walk.steps, to), length_of(edges, walk.steps) <= limit
  claim is_within(edges, from, to, limit)
}

pub proof fn within_after_move<Data: Owned>(
  edges: [Edge<Data>],
  from: Int,
  via: Int,
  step: Step,
  to: Int,
  limit: Int,
) {
  require is_move(edges, via, step, to)

  spec further = limit + edges[step.edge].length
  claim if is_within(edges, from, via, limit) { is_within(edges, from, to, further) }

  prove every walk: Walk {
    if is_walk(edges, from, walk.steps, via) and length_of(edges, walk.steps) <= limit {
      is_within(edges, from, to, further)
    }
  } by {
    longer = walk.steps + [step]
    prove longer[..longer.size - 1] == walk.steps
    walk_is_within(edges, from, Walk { steps: longer }, to, further)
  }
}
