// Keeps the nodes that edges of no length would put at the very end of a fused edge. An offset
// couldn't tell such a node from the surviving one there.

import ./chains { Chain, Piece }
import ./invariants
import ./lemmas
import ./network { Link }
import ./passages { Passage }
import ./rules
import ./tracing { Tracing }

// The loop is there for the proof. One round keeps all the nodes, since what it leaves of a chain
// begins and ends with some length, or is a single edge. But that's so only because `trace_chains`
// makes each chain as long as it can, which is tested and isn't claimed. So the proof that no such
// node is left rests on the loop's condition.
pub fn keep_nodes_at_ends(links: [Link], edit tracing: Tracing) {
  proved require invariants.is_up_to_date(links, tracing)
  claim never panics
  claim terminates
  claim invariants.only_keeps_more(links, old tracing, tracing)
  claim every chain in tracing.chains { rules.has_clear_ends(chain) }

  while tracing.chains.any(has_node_at_end) {
    invariant invariants.only_keeps_more(links, old tracing, tracing)

    decreases tracing.passages.count(found => found is not none)

    spec before = tracing.passages
    close_ends(tracing.chains, edit tracing.passages, proof_only(links))
    proof lemmas.fewer_are_open(before, tracing.passages)
    tracing.retrace(links)
  }

  prove every chain in tracing.chains { rules.has_clear_ends(chain) } by {
    lemmas.offsets_grow(links, chain)
  }
}

fn is_at_end(chain: Chain, piece: Piece) -> Bool { piece.start == 0 or piece.start == chain.length }

fn has_node_at_end(chain: Chain) -> Bool { chain.pieces[1..].any(piece => is_at_end(chain, piece)) }

fn close_ends(chains: [Chain], edit passages: [Passage?], links: ProofOnly<[Link]>) {
  proved require invariants.ends_within(links, passages.size)
  proved require every chain in chains { rules.is_route(links, chain) }
  claim never panics
  claim invariants.only_closes(old passages, passages)
  claim every chain in chains {
    every piece in chain.pieces[1..] {
      not (is_at_end(chain, piece) and invariants.has_passage(passages, piece.from))
    }
  }

  for chain in chains {
    for piece in chain.pieces[1..] {
      if not is_at_end(chain, piece) { continue }
      passages[piece.from] = none

      // The chain's start stays too, though in an isolated ring it has a passage.
      passages[chain.from] = none
    }
  }
}
