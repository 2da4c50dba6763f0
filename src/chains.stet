// Divides a network's edges into chains, each of which runs between nodes that stay.

import ./invariants
import ./lemmas
import ./network { Direction, Length, Link }
import ./passages { Passage, Step, source, target, way_back }
import ./rules

// An original edge's place in a chain. It leaves the node `from`, and covers the offsets from
// `start` to `end`, which are measured from the start of the chain.
pub data Piece { step: Step, from: Size, start: Length, end: Length }

// Converts an offset along the piece's edge to one along its chain.
pub fn Piece.chain_offset(self, offset: Length) -> Length {
  if @step.is_reversed { @end - offset } else { @start + offset }
}

// Converts an offset along the chain to one along the piece's edge.
pub fn Piece.edge_offset(self, offset: Length) -> Length {
  if @step.is_reversed { @end - offset } else { offset - @start }
}

// `from` and `to` are nodes of the original network, and are the same node in a ring.
pub data Chain {
  from: Size,
  to: Size,
  length: Length,
  direction: Direction,
  pieces: List<Piece>,
  twin: TwinChain? = none,
}

// What a chain of twins knows of the chain that goes the other way.
pub data TwinChain { length: Length }

pub fn Chain.link(self) -> Link {
  Link { from: @from, to: @to, length: @length, direction: @direction }
}

pub fn Chain.lowest_edge(self) -> Size {
  claim every piece in @pieces { result <= piece.step.edge }
  claim any piece in @pieces { result == piece.step.edge }

  var lowest = @pieces[0].step.edge
  for piece in @pieces { lowest = min(lowest, piece.step.edge) }
  lowest
}

// The index of the first piece that ends at this offset or beyond it.
pub fn Chain.first_piece_reaching(self, offset: Length) -> Size {
  @pieces.partition_point(piece => piece.end < offset)
}

// The node at this offset inside the chain, if there's one and it's on the chain's twin too.
pub fn Chain.shared_node(self, offset: Int) -> Size? {
  if @twin is none { return none }
  next = try @pieces.get(@pieces.partition_point(piece => piece.start < offset))
  if next.start == offset { next.from } else { none }
}

// Puts each edge that isn't trimmed in one chain. The chains are in the order of their
// lowest-numbered edges, and each points the same way as that edge.
pub fn trace_chains(links: [Link], passages: [Passage?], is_trimmed: [Bool]) -> List<Chain> {
  require is_trimmed.size == links.size
  proved require invariants.can_be_traced(links, passages, is_trimmed)
  claim never panics
  claim terminates
  claim invariants.is_tracing(links, passages, is_trimmed, result)

  var chains = List<Chain>(), is_taken = copy is_trimmed, has_twins = false
  for edge in 0..links.size {
    invariant every chain in chains {
      rules.is_route(links, chain) and invariants.only_passes(links, passages, chain)
    }

    invariant every e in 0..edge { is_taken[e] }
    invariant invariants.chains_are_paired(links, chains)
      and invariants.flags_whole_roads(links, is_taken)

    invariant every e in 0..links.size {
      Int(is_taken[e]) == Int(is_trimmed[e]) + rules.uses_in_chains(chains, e)
    }

    if is_taken[edge] { continue }
    steps = run_through(links, passages, edge, edit is_taken, proof_only(is_trimmed))
    if links[edge].twin is none {
      proof lemmas.distinct_steps_fit(links, steps)
      chains.push(chain_of(links, steps))
    } else {
      (ahead, back) = twin_chains(links, steps, proof_only(passages))
      chains.push(ahead)
      chains.push(back)
      has_twins = true
    }
  }

  spec traced = chains

  // Only a twin can be out of order. This is a radix sort, so the time is still linear.
  if has_twins { chains.sort_by_int(chain => chain.lowest_edge()) }
  prove every edge in 0..links.size {
    rules.uses_in_chains(chains, edge) == rules.uses_in_chains(traced, edge)
  } by {
    if has_twins {
      permutation_sum(chains, traced, chain => rules.uses_in_chain(chain, edge))
    }
  }

  chains
}

// Takes an edge, and all that it leads on to in both directions. Their twins are taken too, but
// aren't among the steps.
fn run_through(
  links: [Link],
  passages: [Passage?],
  edge: Size,
  edit is_taken: [Bool],
  is_trimmed: ProofOnly<[Bool]>,
) -> List<Step> {
  proved require is_taken.size == links.size
    and is_trimmed.size == links.size
    and edge < links.size
    and not is_taken[edge]
  proved require invariants.are_passages(links, is_trimmed, passages)
  proved require every e in 0..links.size { is_taken[e] or not is_trimmed[e] }
  proved require invariants.ends_within(links, passages.size)
  proved require invariants.twins_match(links) and invariants.flags_whole_roads(links, is_taken)
  proved require invariants.flags_whole_roads(links, is_trimmed)
  claim never panics
  claim invariants.flags_whole_roads(links, is_taken)
  claim invariants.is_run(links, passages, result, false) and is_taken[edge]
  claim rules.has_twin(links, result[0].edge) == rules.has_twin(links, edge)
  claim every e in 0..links.size {
    Int(is_taken[e]) == Int((old is_taken)[e]) + invariants.road_uses(links, result, e)
  }

  take_road(links, edge, edit is_taken)
  var steps: List<Step> = [Step { edge, is_reversed: false }]

  // In a ring, the first walk takes every edge, so the ring starts where this edge does.
  walk_on(links, passages, edit steps, edit is_taken, is_trimmed, proof_only(false))
  steps = turned_around(links, steps, proof_only(passages), proof_only(false))
  walk_on(links, passages, edit steps, edit is_taken, is_trimmed, proof_only(true))
  turned_around(links, steps, proof_only(passages), proof_only(true))
}

// Adds the steps that follow the last one, as far as a node that stays or an edge that's been
// taken.
fn walk_on(
  links: [Link],
  passages: [Passage?],
  edit steps: List<Step>,
  edit is_taken: [Bool],
  is_trimmed: ProofOnly<[Bool]>,
  is_backward: ProofOnly<Bool>,
) {
  proved require is_taken.size == links.size and is_trimmed.size == links.size
  proved require invariants.are_passages(links, is_trimmed, passages)
  proved require invariants.is_run(links, passages, steps, is_backward)
  proved require every e in 0..links.size { is_taken[e] or not is_trimmed[e] }
  proved require every step in steps { not is_trimmed[step.edge] }
  proved require invariants.ends_within(links, passages.size)
  proved require invariants.twins_match(links) and invariants.flags_whole_roads(links, is_taken)
  claim never panics
  claim terminates
  claim invariants.flags_whole_roads(links, is_taken)
  claim invariants.is_run(links, passages, steps, is_backward) and steps[0] == (old steps)[0]
  claim every step in steps { not is_trimmed[step.edge] }
  claim every e in 0..links.size { is_taken[e] or not (old is_taken)[e] }
  claim every e in 0..links.size {
    Int(is_taken[e]) - invariants.road_uses(links, steps, e)
      == Int((old is_taken)[e]) - invariants.road_uses(links, old steps, e)
  }

  while passages[target(links, steps[steps.size - 1])] is some(passage) {
    invariant every step in steps { not is_trimmed[step.edge] }
    invariant every e in 0..links.size { is_taken[e] or not (old is_taken)[e] }

    decreases is_taken.count(taken => not taken)

    next = passage.after(links, steps[steps.size - 1])
    if is_taken[next.edge] { break }
    take_road(links, next.edge, edit is_taken)
    steps.push(next)
  }
}

fn take_road(links: [Link], edge: Size, edit is_taken: [Bool]) {
  is_taken[edge] = true
  if links[edge].twin is some(twin) { is_taken[twin] = true }
}

// The same run from its other end. For twins, that's along the other one of each pair.
fn turned_around(
  links: [Link],
  steps: [Step],
  passages: ProofOnly<[Passage?]>,
  is_backward: ProofOnly<Bool>,
) -> List<Step> {
  proved require invariants.twins_match(links)
    and invariants.is_run(links, passages, steps, is_backward)
  claim never panics
  claim result.size == steps.size and every i, step in result {
    step == invariants.step_back(links, steps[steps.size - 1 - i])
  }

  claim invariants.is_run(links, passages, result, not is_backward)
  claim every edge in 0..links.size {
    invariants.uses_in_steps(result, edge)
      == invariants.uses_in_steps(steps, rules.partner(links, edge))
  }

  // A run has twins throughout or not at all, and it's slow to look up each edge for nothing.
  if links[steps[0].edge].twin is none { return steps.reversed().map(step => step.flipped()) }
  steps.reversed().map(step => way_back(links, step))
}

// The two directions of a run of twins.
fn twin_chains(links: [Link], steps: [Step], passages: ProofOnly<[Passage?]>) -> (Chain, Chain) {
  proved require invariants.twins_match(links) and invariants.total_length(links) <= Int.max_value()
  proved require invariants.is_run(links, passages, steps, false)
    and rules.has_twin(links, steps[0].edge)
  proved require every edge in 0..links.size { invariants.road_uses(links, steps, edge) <= 1 }
  claim never panics
  claim rules.is_route(links, result.0) and invariants.only_passes(links, passages, result.0)
  claim rules.is_route(links, result.1) and invariants.only_passes(links, passages, result.1)
  claim invariants.mirrors(links, result.0, result.1)
    and invariants.mirrors(links, result.1, result.0)
  claim every edge in 0..links.size {
    rules.uses_in_chain(result.0, edge) + rules.uses_in_chain(result.1, edge)
      == invariants.road_uses(links, steps, edge)
  }

  steps_back = turned_around(links, steps, passages, proof_only(false))
  proof lemmas.distinct_steps_fit(links, steps)
  proof lemmas.distinct_steps_fit(links, steps_back)
  var ahead = chain_of(links, steps), back = chain_of(links, steps_back)
  ahead.twin = TwinChain { length: back.length }
  back.twin = TwinChain { length: ahead.length }
  (ahead, back)
}

fn chain_of(links: [Link], steps: [Step]) -> Chain {
  require not steps.is_empty()
  proved require every step in steps { step.edge < links.size }
  proved require invariants.steps_length(links, steps) <= Int.max_value()
  claim never panics
  claim result.pieces.size == steps.size and every i, piece in result.pieces {
    piece.step == steps[i]
      and piece.from == source(links, steps[i])
      and piece.end == piece.start + links[steps[i].edge].length
      and piece.start == if i == 0 { 0 } else { result.pieces[i - 1].end }
  }

  claim result.length == result.pieces[steps.size - 1].end
    and result.from == source(links, steps[0])
    and result.to == target(links, steps[steps.size - 1])
    and result.direction == links[steps[0].edge].direction
    and result.twin is none
  claim every edge: Int {
    rules.uses_in_chain(result, edge) == invariants.uses_in_steps(steps, edge)
  }

  var pieces = List<Piece>(), length: Length = 0
  for at, step in steps {
    invariant length == invariants.steps_length(links, steps[..at])
    invariant every i, piece in pieces {
      piece.step == steps[i]
        and steps[i].edge < links.size
        and piece.from == source(links, steps[i])
        and piece.end == piece.start + links[steps[i].edge].length
        and piece.start == if i == 0 { 0 } else { pieces[i - 1].end }
    }

    prove invariants.steps_length(links, steps[..at + 1]) <= invariants.steps_length(links, steps)
    end = length + links[step.edge].length
    pieces.push(Piece { step, from: source(links, step), start: length, end })
    length = end
  }

  Chain {
    from: source(links, steps[0]),
    to: target(links, steps[steps.size - 1]),
    length,
    direction: links[steps[0].edge].direction,
    pieces,
  }
}
