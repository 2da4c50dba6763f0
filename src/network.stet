// Networks as callers give them and get them back, and what makes one acceptable.

import ./invariants
import ./legs { Leg, PathError }
import ./rules

// Lengths are whole numbers, in any unit, so that adding them up never changes a distance.
pub type Length = Int where it >= 0

// A one-way edge can only be followed from `from` to `to`.
pub type Direction = two_way | one_way

pub data Edge<Data: Owned> {
  from: Int,
  to: Int,
  length: Int,
  data: Data,
  direction: Direction = :two_way,
}

// The nodes are numbered from 0, and an edge's number is its index in `edges`.
pub data Network<Data: Owned> { node_count: Size, edges: List<Edge<Data>> }

pub type NetworkError =
  | unknown_endpoint(Int)
  | negative_length(Int)
  | too_long
  | unknown_protected_node(Int)

NetworkError is Shown {
  fn text(self) -> Text {
    match self {
      :unknown_endpoint(edge) => "edge {edge} ends at a node that isn't in the network"
      :negative_length(edge) => "edge {edge} has a negative length"
      :too_long => "the edges' lengths add up to more than an Int can hold"
      :unknown_protected_node(node) => "protected node {node} isn't in the network"
    }
  }
}

// Makes a path of whole edges, from its first node and its edges' numbers, as a route finder
// returns them. A loop is followed forward.
pub fn Network.path_from(self, start: Int, edges: [Int]) -> List<Leg> fails PathError {
  claim never panics

  var path = List<Leg>(), at = start
  for index, number in edges {
    edge = @edges.get(number) else fail :unknown_edge(index)
    if at != edge.from and at != edge.to { fail :not_joined(index) }
    is_reversed = at != edge.from
    if is_reversed and edge.direction == :one_way { fail :wrong_way(index) }
    path.push(Leg { edge: number, low: 0, high: edge.length, is_reversed })
    at = if is_reversed { edge.from } else { edge.to }
  }

  path
}

// An edge without the caller's data. `twin` is the other direction of its road, if the caller has
// asked for one-way edges to be paired.
pub data Link { from: Size, to: Size, length: Length, direction: Direction, twin: Size? = none }

// Checks a network, and returns a link for each of its edges. Their total length fits in an Int, so
// the length of any chain of them does too.
pub fn links_of<Data: Owned>(network: Network<Data>) -> List<Link> fails NetworkError {
  claim if succeeds { rules.are_links_of(result, network.edges) }
  claim if succeeds {
    every link in result { link.twin is none }
  }

  claim if succeeds { invariants.ends_within(result, network.node_count) }
  claim if succeeds { invariants.total_length(result) <= Int.max_value() }
  claim succeeds == rules.is_valid(network)
  claim never panics

  var links = List<Link>(), total = 0
  links.reserve(network.edges.size)
  for number, edge in network.edges {
    if not (0 <= edge.from < network.node_count and 0 <= edge.to < network.node_count) {
      fail :unknown_endpoint(number)
    }

    length = Length.of(edge.length) else fail :negative_length(number)
    total = total.checked_add(length) else fail :too_long
    links.push(Link { from: edge.from, to: edge.to, length, direction: edge.direction })
  }

  links
}

// Returns a flag for each node, which is set if the node is listed as protected.
pub fn protection_flags(node_count: Size, protected: [Int]) -> List<Bool> fails NetworkError {
  claim if succeeds {
    result.size == node_count and every node, flag in result { flag == protected.has(node) }
  }

  claim succeeds == rules.are_nodes(protected, node_count)
  claim never panics

  var is_protected = List.filled(node_count, false)
  for node in protected {
    if not 0 <= node < node_count { fail :unknown_protected_node(node) }
    is_protected[node] = true
  }

  is_protected
}
