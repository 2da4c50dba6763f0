// Keeps enough nodes that no fused edge is longer than the caller's limit.

import ./chains { Chain, Piece }
import ./lemmas
import ./network { Length, Link }
import ./passages { Passage, way_back }
import ./rules

// Closes the passages of the nodes that the limit keeps, so that the edges can be traced again. A
// node that one twin keeps is then a survivor for the other too.
pub fn keep_within_limit(links: [Link], chains: [Chain], limit: Int, edit passages: [Passage?]) {
  proved require rules.ends_within(links, passages.size) and rules.twins_match(links)
  proved require every chain in chains { rules.is_route(links, chain) }
  claim never panics
  claim terminates
  claim rules.only_closes(old passages, passages)
  claim every chain in chains { rules.is_parted(passages, chain, limit) }

  for chain in chains {
    if is_first_twin(links, chain) { keep_along_first_twin(links, chain, limit, edit passages) }
  }

  // In reverse, so that a first twin finds its nodes and its twin's all kept, and adds none.
  for at, chain in reverse chains {
    invariant every done in at..chains.size { rules.is_parted(passages, chains[done], limit) }

    spec before = passages
    keep_along(chain, limit, edit passages, proof_only(links))
    prove every done in at + 1..chains.size { rules.is_parted(passages, chains[done], limit) } by {
      lemmas.stays_parted(before, passages, chains[done], limit)
    }
  }
}

// Keeps each node where the next piece would take the length since the last survivor past the
// limit.
fn keep_along(chain: Chain, limit: Int, edit passages: [Passage?], links: ProofOnly<[Link]>) {
  proved require rules.ends_within(links, passages.size) and rules.is_route(links, chain)
  claim never panics
  claim rules.only_closes(old passages, passages) and rules.is_parted(passages, chain, limit)

  // The ends stay, though in an isolated ring they have a passage.
  passages[chain.from] = none
  passages[chain.to] = none

  proof lemmas.offsets_grow(links, chain)
  pieces = chain.pieces
  var last: Size = 0  // The piece that leaves the last survivor.
  for index, piece in pieces {
    invariant passages[chain.from] is none and passages[chain.to] is none
    invariant last <= index and last < pieces.size and passages[pieces[last].from] is none
    invariant every done in 1..index {
      every first in 0..done {
        pieces[done].end - pieces[first].start <= limit
          or not rules.is_open(passages, chain, first, done)
      }
    }

    if piece.end - pieces[last].start > limit { passages[piece.from] = none }
    if passages[piece.from] is none { last = index }
  }
}

// The chain has a twin, and is the lower-numbered of the two.
fn is_first_twin(links: [Link], chain: Chain) -> Bool {
  lowest = chain.lowest_edge()
  chain.pieces.all(piece => links[piece.step.edge].twin is some(twin) and lowest < twin)
}

// The same rule, where the last survivor may be one that the twin has yet to keep. The twin would
// set out from the node that's being judged, and keep the furthest one back that it can reach.
// Without counting that one, nodes would stay that neither direction needs.
fn keep_along_first_twin(links: [Link], chain: Chain, limit: Int, edit passages: [Passage?]) {
  proved require rules.ends_within(links, passages.size) and rules.twins_match(links)
  proved require rules.is_route(links, chain)
  claim never panics
  claim terminates
  claim rules.only_closes(old passages, passages)

  pieces = chain.pieces

  // The piece that leaves the last survivor, and how far back that node is along the twin.
  var last: Size = 0, back: i128 = 0
  for index in 1..pieces.size {
    invariant last < index and -last * Int.max_value() <= back <= index * Int.max_value()

    back += length_back(links, pieces[index - 1])
    while back > limit and last < index - 1 {
      back -= length_back(links, pieces[last])
      last += 1
    }

    if pieces[index].end - pieces[last].start > limit {
      passages[pieces[index].from] = none
      last = index
      back = 0
    }
  }
}

fn length_back(links: [Link], piece: Piece) -> Length {
  links[way_back(links, piece.step).edge].length
}
