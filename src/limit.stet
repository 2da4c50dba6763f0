// Keeps enough nodes that no fused edge is longer than the caller's limit.

import ./chains { Chain }
import ./passages { Passage }

// Closes the passages of the nodes that the limit keeps, so that the edges can be traced again.
pub fn keep_within_limit(chains: [Chain], limit: Int, edit passages: [Passage?]) {
  for chain in chains { keep_along(chain, limit, edit passages) }
}

// Keeps each node where the next piece would take the length since the last survivor past the
// limit.
fn keep_along(chain: Chain, limit: Int, edit passages: [Passage?]) {
  // The ends stay, though in an isolated ring they have a passage.
  passages[chain.from] = none
  passages[chain.to] = none

  var last_kept: Int = 0
  for piece in chain.pieces {
    if piece.end - last_kept > limit { passages[piece.from] = none }
    if passages[piece.from] is none { last_kept = piece.start }
  }
}
