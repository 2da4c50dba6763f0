// The map between an original network and its simplified one.

part laws
part paths
part positions
part promises
part proofs/distances
part proofs/edges
part proofs/nodes
part proofs/rings
part proofs/spurs
part proofs/twins

import ./chains { Chain }
import ./division { Division, Options }
import ./invariants
import ./lemmas
import ./legs { Leg, PathError, check_path, is_pause }
import ./network { Edge, Length, Link, Network }
import ./passages { Step }
import ./rules
import ./spurs { Spur, SpurChain, SpurDirection }
import ./walks {
  Walk, is_move, is_ring, is_within, within_after_move, has_point, is_walk, length_along, length_of,
  node_after, start_of, has_road,
}

// What became of an original node: its new number, or if it's gone, a step away from it. If the
// node is on two chains, which are twins, the step is on the lower-numbered one.
type NodeHome = kept(Size) | removed(Step)

// An original edge is part of the simplified edge, or of the spur, that has this number.
pub type EdgeFate = fused(Int) | trimmed(Int)

// `index` says which piece of its chain an original edge is.
data EdgeHome { fate: EdgeFate, index: Size }

pub type Mapping {
  links: List<Link>,  // By original edge.
  node_homes: List<NodeHome>,
  edge_homes: List<EdgeHome>,
  original_nodes: List<Size>,  // By simplified node.
  chains: List<Chain>,         // By simplified edge.
  spur_chains: List<SpurChain>,
}
  claim rules.is_division(@links, @chains, @spur_chains)
  claim invariants.meet_only_at_ends(@links, @chains, @spur_chains)
  claim @edge_homes.size == @links.size and edges_are_housed(@edge_homes, @chains, @spur_chains)
  claim invariants.keeps_roads_whole(@links, @chains, @spur_chains)
  claim invariants.only_fuse_twins_with_length(@links, @chains)
  claim nodes_are_housed(@links, @edge_homes, @node_homes, @chains, @spur_chains)
  claim nodes_are_numbered(@node_homes, @original_nodes)

pub type TranslationError = unknown_node(Int) | unknown_edge(Int) | outside_edge(Int, Int)

TranslationError is Shown {
  fn text(self) -> Text {
    match self {
      :unknown_node(node) => "there's no node {node}"
      :unknown_edge(edge) => "there's no edge {edge}"
      :outside_edge(edge, offset) => "offset {offset} is outside edge {edge}"
    }
  }
}

// Each chain becomes the simplified edge of the same number.
pub fn mapping_of(node_count: Size, take links: List<Link>, take division: Division) -> Mapping {
  proved require rules.is_division(links, division.chains, division.spurs)
  proved require invariants.meet_only_at_ends(links, division.chains, division.spurs)
  proved require invariants.keeps_roads_whole(links, division.chains, division.spurs)
  proved require invariants.only_fuse_twins_with_length(links, division.chains)
  proved require invariants.ends_within(links, node_count)
  claim never panics
  claim terminates
  claim result.links == old links
    and result.chains == (old division).chains
    and result.spur_chains == (old division).spurs
  claim result.node_homes.size == node_count

  edge_homes = homes_of_edges(links, division)
  proof homes_match_pieces(links, division, edge_homes)
  var node_homes = removed_nodes(node_count, division, proof_only(links))
  original_nodes = number_survivors(edit node_homes)
  proof marks_match_pieces(links, division, edge_homes, node_homes)
  Division { chains, spurs } = take division
  Mapping { links, node_homes, edge_homes, original_nodes, chains, spur_chains: spurs }
}

// Marks the nodes that are inside a chain or at the tip of a spur. The rest aren't numbered yet.
fn removed_nodes(node_count: Size, division: Division, links: ProofOnly<[Link]>) -> List<NodeHome> {
  proved require rules.is_division(links, division.chains, division.spurs)
  proved require invariants.ends_within(links, node_count)
  claim never panics
  claim result.size == node_count
  claim every node, home in result { is_marked(division, node, home) }

  var homes = List.filled(node_count, NodeHome.kept(0))
  for at, chain in division.chains {
    invariant every node, home in homes {
      match home {
        :kept(_) => every done in 0..at { not invariants.is_inside(division.chains[done], node) }
        :removed(exit) => is_exit(division, node, exit)
      }
    }

    remove_inner_nodes(edit homes, chain)
  }

  for at, spur in division.spurs {
    invariant every node, home in homes {
      match home {
        :kept(_) => (every chain in division.chains { not invariants.is_inside(chain, node) })
          and every done in 0..at { not invariants.is_out_on(division.spurs[done], node) }
        :removed(exit) => is_exit(division, node, exit)
      }
    }

    remove_inner_nodes(edit homes, spur.chain)
    homes[spur.tip()].remove(spur.step_from_tip())
  }

  homes
}

fn remove_inner_nodes(edit homes: [NodeHome], chain: Chain) {
  proved require every piece in chain.pieces { piece.from < homes.size }
  claim never panics
  claim every node, home in homes {
    if invariants.is_inside(chain, node) and (old homes)[node] is :kept(_) {
      home is :removed(exit) and exits_by(chain, node, exit)
    } else {
      home == (old homes)[node]
    }
  }

  for index in 1..chain.pieces.size {
    piece = chain.pieces[index]
    homes[piece.from].remove(piece.step)
  }
}

// Twins both remove the same nodes, and the first to do so decides where they translate to.
fn NodeHome.remove(edit self, exit: Step) {
  if self is :kept(_) { self = :removed(exit) }
}

// Numbers the nodes that are kept, in order, and returns their original numbers.
fn number_survivors(edit homes: [NodeHome]) -> List<Size> {
  claim nodes_are_numbered(homes, result)
  claim every node, home in homes {
    if (old homes)[node] is :kept(_) { home is :kept(_) } else { home == (old homes)[node] }
  }

  var original_nodes = List<Size>()
  for node in 0..homes.size {
    if homes[node] is :removed(_) { continue }
    homes[node] = :kept(original_nodes.size)
    original_nodes.push(node)
  }

  original_nodes
}

fn homes_of_edges(links: [Link], division: Division) -> List<EdgeHome> {
  proved require rules.is_division(links, division.chains, division.spurs)
  claim never panics
  claim result.size == links.size
  claim every edge, home in result { is_home_of(division.chains, division.spurs, home, edge) }

  var homes = List<EdgeHome?>.filled(links.size, none)
  for number, chain in division.chains {
    invariant every edge, found in homes {
      found is not none or rules.uses_in_chains(division.chains[..number], edge) == 0
    }

    house_edges(edit homes, chain, :fused(number))
  }

  for number, spur in division.spurs {
    invariant every edge, found in homes {
      if found is some(home) { is_home_of(division.chains, division.spurs, home, edge) }
    }

    invariant every edge, found in homes {
      found is not none
        or rules.uses_in_chains(division.chains, edge)
            + rules.uses_in_spurs(division.spurs[..number], edge)
          == 0
    }

    house_edges(edit homes, spur.chain, :trimmed(number))
  }

  homes.map(home => home else panic("every edge is in a chain or a spur"))
}

fn house_edges(edit homes: [EdgeHome?], chain: Chain, fate: EdgeFate) {
  proved require every piece in chain.pieces { piece.step.edge < homes.size }
  claim never panics
  claim every edge, found in homes {
    if rules.uses_in_chain(chain, edge) == 0 {
      found == (old homes)[edge]
    } else {
      found is some(home) and home.fate == fate and has_piece(chain, home.index, edge)
    }
  }

  for index, piece in chain.pieces { homes[piece.step.edge] = EdgeHome { fate, index } }
}

pub fn simplified_network<Data: Owned, E>(
  mapping: Mapping,
  data_of: fn(Chain) -> Data fails E,
) -> Network<Data> fails E {
  claim if succeeds { has_an_edge_for_each_chain(mapping, result) }

  edges = mapping.chains.map(chain => Edge {
    from: mapping.survivor(chain.from),
    to: mapping.survivor(chain.to),
    length: chain.length,
    data: data_of(chain),
    direction: chain.direction,
  })

  Network { node_count: mapping.original_nodes.size, edges }
}

fn Mapping.survivor(self, node: Size) -> Size {
  :kept(number) = @node_homes[node] else panic("a chain ends at nodes that survive")
  number
}

// An original node's number in the simplified network, or none if it didn't survive.
pub fn Mapping.simplified_node(self, node: Int) -> Int? fails TranslationError {
  home = @node_homes.get(node) else fail :unknown_node(node)
  if home is :kept(number) { number } else { none }
}

// A simplified node's number in the original network.
pub fn Mapping.original_node(self, node: Int) -> Int fails TranslationError {
  @original_nodes.get(node) else fail :unknown_node(node)
}

// The simplified edge or the spur that an original edge is part of.
pub fn Mapping.edge_fate(self, edge: Int) -> EdgeFate fails TranslationError {
  home = @edge_homes.get(edge) else fail :unknown_edge(edge)
  home.fate
}

// The original edges that make up a simplified edge, in order from its `from` to its `to`.
pub fn Mapping.original_edges(self, edge: Int) -> List<Step> fails TranslationError {
  claim never panics

  chain = @chains.get(edge) else fail :unknown_edge(edge)
  chain.pieces.map(piece => piece.step)
}

// The simplified edge that's the other direction of the same road, or none if it has no twin.
pub fn Mapping.twin_edge(self, edge: Int) -> Int? fails TranslationError {
  claim never panics

  chain = @chains.get(edge) else fail :unknown_edge(edge)
  proof twin_chain(self, edge)
  twin = try @links[chain.pieces[0].step.edge].twin
  :fused(number) = @edge_homes[twin].fate else panic("twins are fused or trimmed together")
  number
}

// Lists the spurs that were trimmed. A spur's number is its index in this list.
pub fn Mapping.spurs(self) -> List<Spur> {
  claim never panics

  @spur_chains.map(spur => spur.spur())
}
