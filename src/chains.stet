// Divides a network's edges into chains, each of which runs between nodes that stay.

import ./network { Direction, Length, Link }
import ./passages { Passage, Step, source, target }

// An original edge's place in a chain. It leaves the node `from`, and covers the offsets from
// `start` to `end`, which are measured from the start of the chain.
pub data Piece { step: Step, from: Size, start: Length, end: Length }

// Converts an offset along the piece's edge to one along its chain.
pub fn Piece.chain_offset(self, offset: Length) -> Length {
  if @step.is_reversed { @end - offset } else { @start + offset }
}

// Converts an offset along the chain to one along the piece's edge.
pub fn Piece.edge_offset(self, offset: Length) -> Length {
  if @step.is_reversed { @end - offset } else { offset - @start }
}

// `from` and `to` are nodes of the original network, and are the same node in a ring.
pub data Chain { from: Size, to: Size, length: Length, direction: Direction, pieces: List<Piece> }

pub fn Chain.link(self) -> Link {
  Link { from: @from, to: @to, length: @length, direction: @direction }
}

// The index of the first piece that ends at this offset or beyond it.
pub fn Chain.first_piece_reaching(self, offset: Length) -> Size {
  @pieces.partition_point(piece => piece.end < offset)
}

// Puts each edge that isn't trimmed in one chain. The chains are in the order of their
// lowest-numbered edges, and each points the same way as that edge.
pub fn trace_chains(links: [Link], passages: [Passage?], is_trimmed: [Bool]) -> List<Chain> {
  var chains = List<Chain>(), is_taken = copy is_trimmed
  for edge in 0..links.size {
    if is_taken[edge] { continue }
    is_taken[edge] = true
    first = Step { edge, is_reversed: false }

    // In a ring, the walk ahead takes every edge, so the ring starts where `first` does.
    ahead = walk(links, passages, first, edit is_taken)
    behind = walk(links, passages, first.flipped(), edit is_taken)
    chains.push(chain_of(links, behind.reversed().map(step => step.flipped()) + [first] + ahead))
  }

  chains
}

// Takes the steps that follow `start`, as far as a node that stays or an edge that's been taken.
fn walk(links: [Link], passages: [Passage?], start: Step, edit is_taken: [Bool]) -> List<Step> {
  var steps = List<Step>(), step = start
  while passages[target(links, step)] is some(passage) {
    decreases is_taken.count(taken => not taken)

    step = passage.after(step)
    if is_taken[step.edge] { break }
    is_taken[step.edge] = true
    steps.push(step)
  }

  steps
}

fn chain_of(links: [Link], steps: [Step]) -> Chain {
  require not steps.is_empty()

  var pieces = List<Piece>(), length: Length = 0
  for step in steps {
    end = length + links[step.edge].length
    pieces.push(Piece { step, from: source(links, step), start: length, end })
    length = end
  }

  Chain {
    from: source(links, steps[0]),
    to: target(links, steps[steps.size - 1]),
    length,
    direction: links[steps[0].edge].direction,
    pieces,
  }
}
