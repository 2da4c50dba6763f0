// Picks out the chains that are short dead ends.

import ./chains { Chain }
import ./invariants
import ./network { Link }
import ./passages { Meeting, Step }
import ./rules

// How a spur can be traveled. Each of two twin spurs only goes one way.
pub type SpurDirection = both_ways | away_from_root | toward_root

// A dead end that was trimmed. It led from the junction `root` to `tip`, along `edges` in that
// order. All of these numbers are the original network's.
pub data Spur {
  root: Int,
  tip: Int,
  length: Int,
  edges: List<Int>,
  direction: SpurDirection = :both_ways,
}

// A spur's chain, which may point either way.
pub data SpurChain { chain: Chain, starts_at_root: Bool }

// Returns the chains that are shorter than the limit and join a junction to a dead end, where
// neither of those is protected. A chain with two dead ends is all there is of its part of the
// network, so it isn't a spur. Twins are spurs only if both are short.
pub fn find_spurs(
  chains: [Chain],
  meetings: [Meeting],
  is_protected: [Bool],
  shorter_than: Int,
  links: ProofOnly<[Link]>,
) -> List<SpurChain> {
  proved require invariants.chains_are_paired(links, chains)
  proved require meetings.size == is_protected.size
  proved require every chain in chains { chain.from < meetings.size and chain.to < meetings.size }
  claim never panics
  claim every spur in result {
    chains.has(spur.chain) and as_spur(spur.chain, meetings, is_protected, shorter_than) == spur
  }

  claim invariants.spurs_are_paired(links, result)
  claim every edge: Int {
    rules.uses_in_spurs(result, edge) <= rules.uses_in_chains(chains, edge)
  }

  var spurs = List<SpurChain>()
  for at, chain in chains {
    invariant every done in chains[..at] {
      if as_spur(done, meetings, is_protected, shorter_than) is some(spur) { spurs.has(spur) }
    }

    if as_spur(chain, meetings, is_protected, shorter_than) is some(spur) { spurs.push(spur) }
  }

  // A spur's mirror image has the same ends and the same two lengths, so it's a spur too.
  prove every spur in spurs {
    every other in chains {
      if invariants.mirrors(links, spur.chain, other) {
        invariants.has_mirror_spur(links, spurs, spur)
      }
    }
  }

  spurs
}

fn as_spur(
  chain: Chain,
  meetings: [Meeting],
  is_protected: [Bool],
  shorter_than: Int,
) -> SpurChain? {
  if chain.length >= shorter_than { return none }
  if chain.twin is some(twin) and twin.length >= shorter_than { return none }
  if is_protected[chain.from] or is_protected[chain.to] { return none }
  match (meetings[chain.from], meetings[chain.to]) {
    (:junction, :dead_end(_)) => SpurChain { chain, starts_at_root: true }
    (:dead_end(_), :junction) => SpurChain { chain, starts_at_root: false }
    else => none
  }
}

// Returns a flag for each original edge, which is set if the edge is in a spur.
pub fn trimmed_flags(edge_count: Size, spurs: [SpurChain]) -> List<Bool> {
  proved require every spur in spurs {
    every piece in spur.chain.pieces { piece.step.edge < edge_count }
  }

  claim never panics
  claim result.size == edge_count
    and every edge, flag in result { flag == (rules.uses_in_spurs(spurs, edge) > 0) }

  var is_trimmed = List.filled(edge_count, false)
  for at, spur in spurs {
    invariant is_trimmed.size == edge_count
      and every edge, flag in is_trimmed { flag == (rules.uses_in_spurs(spurs[..at], edge) > 0) }

    for index, piece in spur.chain.pieces {
      invariant is_trimmed.size == edge_count and every edge, flag in is_trimmed {
        flag
          == (rules.uses_in_spurs(spurs[..at], edge) > 0
            or spur.chain.pieces[..index].count(done => done.step.edge == edge) > 0)
      }

      is_trimmed[piece.step.edge] = true
    }
  }

  is_trimmed
}

pub fn SpurChain.root(self) -> Size {
  if @starts_at_root { @chain.from } else { @chain.to }
}

pub fn SpurChain.tip(self) -> Size {
  if @starts_at_root { @chain.to } else { @chain.from }
}

// A one-way chain always points the way that it's traveled.
pub fn SpurChain.direction(self) -> SpurDirection {
  match @chain.direction {
    :two_way => :both_ways
    :one_way => if @starts_at_root { :away_from_root } else { :toward_root }
  }
}

pub fn SpurChain.step_from_tip(self) -> Step {
  pieces = @chain.pieces
  if @starts_at_root { pieces[pieces.size - 1].step.flipped() } else { pieces[0].step }
}

pub fn SpurChain.spur(self) -> Spur {
  claim result.root == rules.root_of(self)
    and result.tip == rules.tip_of(self)
    and result.length == @chain.length
    and result.direction == @direction()
  claim result.edges.size == @chain.pieces.size and every i, edge in result.edges {
    edge == @chain.pieces[if @starts_at_root { i } else { @chain.pieces.size - 1 - i }].step.edge
  }

  claim every edge: Int {
    result.edges.count(other => other == edge) == rules.uses_in_chain(@chain, edge)
  }

  var edges: List<Int> = @chain.pieces.map(piece => Int(piece.step.edge))
  if not @starts_at_root { edges.reverse() }
  Spur { root: @root(), tip: @tip(), length: @chain.length, edges, direction: @direction() }
}
