// Keeps enough nodes that no fused edge is longer than the caller's limit.

import ./chains { Chain }
import ./invariants
import ./lemmas
import ./network { Length, Link }
import ./passages { Passage }
import ./rules
import ./tracing { Tracing }

pub fn keep_nodes_for_limit(links: [Link], limit: Int, edit tracing: Tracing) {
  proved require invariants.is_up_to_date(links, tracing)
  claim never panics
  claim terminates
  claim invariants.only_keeps_more(links, old tracing, tracing)
  claim every chain in (old tracing).chains { invariants.is_parted(tracing.passages, chain, limit) }

  part_chains(links, tracing.chains, limit, edit tracing.passages)
  tracing.retrace(links)
}

// Closes the passages of the nodes that the limit keeps. Of two twins, just the lower-numbered is
// followed, and it keeps nodes for both.
fn part_chains(links: [Link], chains: [Chain], limit: Int, edit passages: [Passage?]) {
  proved require invariants.ends_within(links, passages.size) and invariants.twins_match(links)
  proved require every chain in chains { rules.is_route(links, chain) }
  proved require invariants.chains_are_paired(links, chains)
  claim never panics
  claim terminates
  claim invariants.only_closes(old passages, passages)
  claim every chain in chains { invariants.is_parted(passages, chain, limit) }

  for at, chain in chains {
    invariant every done in chains[..at] {
      invariants.has_lower_twin(links, done)
        or invariants.is_parted_both_ways(links, passages, done, limit)
    }

    if is_second_twin(links, chain) { continue }
    spec before = passages
    proof lemmas.way_back_fits(links, chains, chain)
    keep_along(links, chain, limit, edit passages)
    prove every done in chains[..at] {
      invariants.has_lower_twin(links, done)
        or invariants.is_parted_both_ways(links, passages, done, limit)
    } by {
      lemmas.stays_parted_both_ways(links, before, passages, done, limit)
    }
  }

  prove every chain in chains { invariants.is_parted(passages, chain, limit) } by {
    lemmas.both_twins_are_parted(links, passages, chains, chain, limit)
  }
}

// The chain has a twin, and is the higher-numbered of the two. Chains are numbered in the order of
// their lowest edges, and the other chain is made of the twins of this one's edges. So that chain
// comes first just if one of those twins is lower than all of this one's edges.
fn is_second_twin(links: [Link], chain: Chain) -> Bool {
  proved require rules.is_route(links, chain)
  claim never panics
  claim result == invariants.has_lower_twin(links, chain)

  if chain.twin is none { return false }
  lowest = chain.lowest_edge()
  chain.pieces.any(piece => links[piece.step.edge].twin is some(twin) and twin < lowest)
}

// Keeps each node where the next piece would take the length since the last survivor past the
// limit, either along the chain or back along its twin.
fn keep_along(links: [Link], chain: Chain, limit: Int, edit passages: [Passage?]) {
  proved require invariants.ends_within(links, passages.size) and invariants.twins_match(links)
  proved require rules.is_route(links, chain)
  proved require invariants.length_back(links, chain, chain.pieces.size) <= Int.max_value()
  claim never panics
  claim invariants.only_closes(old passages, passages)
  claim invariants.is_parted_both_ways(links, passages, chain, limit)

  // The ends stay, though in an isolated ring they have a passage.
  passages[chain.from] = none
  passages[chain.to] = none

  proof lemmas.offsets_grow(links, chain)
  pieces = chain.pieces

  // The two lengths since the last survivor, which piece `last` leaves. If the chain has no twin,
  // `back` stays 0.
  var ahead: Length = 0, back: Length = 0
  spec var last = 0
  for index, piece in pieces {
    invariant passages[chain.from] is none and passages[chain.to] is none
    invariant 0 <= last <= index and last < pieces.size and passages[pieces[last].from] is none
    invariant ahead == invariants.offset_at(chain, index) - pieces[last].start
    invariant back
      == invariants.length_back(links, chain, index) - invariants.length_back(links, chain, last)
    invariant every done in 1..index {
      every first in 0..done {
        pieces[done].end - pieces[first].start <= limit
          or not invariants.is_open(passages, chain, first, done)
      }
    }

    invariant every done in 1..index {
      every first in 0..done {
        invariants.length_back(links, chain, done + 1) - invariants.length_back(links, chain, first)
            <= limit
          or not invariants.is_open(passages, chain, first, done)
      }
    }

    link = links[piece.step.edge]
    next_ahead = link.length
    next_back = if link.twin is some(twin) { links[twin].length } else { 0 }
    if ahead + next_ahead > limit or back + next_back > limit {
      passages[piece.from] = none
      ahead = 0
      back = 0
      spec last = index
    }

    ahead += next_ahead
    back += next_back
  }
}
