// Keeps the nodes that edges of no length would put at the very end of a fused edge. An offset
// couldn't tell such a node from the surviving one there.

import ./chains { Chain, Piece, trace_chains }
import ./invariants
import ./lemmas
import ./network { Link }
import ./passages { Passage }
import ./rules

// Closes the passages of those nodes, and traces the edges again. The first round finds them all,
// since what it leaves of a chain begins and ends with some length, or is a single edge.
pub fn keep_nodes_at_ends(
  links: [Link],
  is_trimmed: [Bool],
  edit passages: [Passage?],
  edit chains: List<Chain>,
) {
  proved require invariants.ends_within(links, passages.size)
  proved require invariants.total_length(links) <= Int.max_value()
  proved require invariants.twins_match(links) and invariants.flags_whole_roads(links, is_trimmed)
  proved require invariants.are_passages(links, is_trimmed, passages)
  proved require invariants.is_tracing(links, passages, is_trimmed, chains)
  claim never panics
  claim terminates
  claim invariants.only_closes(old passages, passages)
  claim invariants.is_tracing(links, passages, is_trimmed, chains)
  claim every chain in chains { rules.has_clear_ends(chain) }

  while chains.any(has_node_at_end) {
    invariant invariants.only_closes(old passages, passages)
    invariant invariants.is_tracing(links, passages, is_trimmed, chains)

    decreases passages.count(found => found is not none)

    spec before = passages
    close_ends(chains, edit passages, proof_only(links))
    proof lemmas.fewer_are_open(before, passages)
    chains = trace_chains(links, passages, is_trimmed)
  }

  prove every chain in chains { rules.has_clear_ends(chain) } by {
    lemmas.offsets_grow(links, chain)
  }
}

fn is_at_end(chain: Chain, piece: Piece) -> Bool { piece.start == 0 or piece.start == chain.length }

fn has_node_at_end(chain: Chain) -> Bool { chain.pieces[1..].any(piece => is_at_end(chain, piece)) }

fn close_ends(chains: [Chain], edit passages: [Passage?], links: ProofOnly<[Link]>) {
  proved require invariants.ends_within(links, passages.size)
  proved require every chain in chains { rules.is_route(links, chain) }
  claim never panics
  claim invariants.only_closes(old passages, passages)
  claim every chain in chains {
    every piece in chain.pieces[1..] {
      not (is_at_end(chain, piece) and invariants.has_passage(passages, piece.from))
    }
  }

  for chain in chains {
    for piece in chain.pieces[1..] {
      if not is_at_end(chain, piece) { continue }
      passages[piece.from] = none

      // The chain's start stays too, though in an isolated ring it has a passage.
      passages[chain.from] = none
    }
  }
}
