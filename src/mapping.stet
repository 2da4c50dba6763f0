// The map between an original network and its simplified one.

import ./chains { Chain }
import ./network { Edge, Link, Network }
import ./passages { Step }

// What became of an original node: its new number, or if it's gone, a step away from it.
type NodeHome = kept(Size) | removed(Step)

// An original edge is the piece at `index` of a chain.
data EdgeHome { chain: Size, index: Size }

pub type Mapping {
  node_homes: List<NodeHome>,
  edge_homes: List<EdgeHome>,
  // These are indexed by the simplified network's numbers.
  original_nodes: List<Size>,
  chains: List<Chain>,
}

pub type TranslationError = unknown_node(Int) | unknown_edge(Int)

TranslationError is Shown {
  fn text(self) -> Text {
    match self {
      :unknown_node(node) => "there's no node {node}"
      :unknown_edge(edge) => "there's no edge {edge}"
    }
  }
}

// Each chain becomes the simplified edge of the same number. The nodes that aren't inside a chain
// survive, and keep their order.
pub fn mapping_of(node_count: Size, links: [Link], take chains: List<Chain>) -> Mapping {
  var node_homes = List.filled(node_count, NodeHome.kept(0))
  var edge_homes = List<EdgeHome?>.filled(links.size, none)
  for number, chain in chains {
    for index, piece in chain.pieces {
      edge_homes[piece.step.edge] = EdgeHome { chain: number, index }
      if index > 0 { node_homes[piece.from] = :removed(piece.step) }
    }
  }

  var original_nodes = List<Size>()
  for node in 0..node_count {
    if node_homes[node] is :removed(_) { continue }
    node_homes[node] = :kept(original_nodes.size)
    original_nodes.push(node)
  }

  Mapping {
    node_homes,
    edge_homes: edge_homes.map(home => home else panic("every edge is in a chain")),
    original_nodes,
    chains,
  }
}

pub fn simplified_network<Data: Owned, E>(
  mapping: Mapping,
  data_of: fn(Chain) -> Data fails E,
) -> Network<Data> fails E {
  edges = mapping.chains.map(chain => Edge {
    from: mapping.survivor(chain.from),
    to: mapping.survivor(chain.to),
    length: chain.length,
    data: data_of(chain),
    direction: chain.direction,
  })

  Network { node_count: mapping.original_nodes.size, edges }
}

fn Mapping.survivor(self, node: Size) -> Size {
  :kept(number) = @node_homes[node] else panic("a chain ends at nodes that survive")
  number
}

// An original node's number in the simplified network, or none if it didn't survive.
pub fn Mapping.simplified_node(self, node: Int) -> Int? fails TranslationError {
  home = @node_homes.get(node) else fail :unknown_node(node)
  if home is :kept(number) { number } else { none }
}

// A simplified node's number in the original network.
pub fn Mapping.original_node(self, node: Int) -> Int fails TranslationError {
  @original_nodes.get(node) else fail :unknown_node(node)
}

// The simplified edge that an original edge is part of.
pub fn Mapping.simplified_edge(self, edge: Int) -> Int fails TranslationError {
  home = @edge_homes.get(edge) else fail :unknown_edge(edge)
  home.chain
}

// The original edges that make up a simplified edge, in order from its `from` to its `to`.
pub fn Mapping.original_edges(self, edge: Int) -> List<Step> fails TranslationError {
  chain = @chains.get(edge) else fail :unknown_edge(edge)
  chain.pieces.map(piece => piece.step)
}
