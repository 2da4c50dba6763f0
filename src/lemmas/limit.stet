// Why no chain is too long, once the passages that the length limit asks for are closed.

part of lemmas

// Parting the lower-numbered twin both ways parts the other.
pub proof fn both_twins_are_parted(
  links: [Link],
  passages: [Passage?],
  chains: [Chain],
  chain: Chain,
  limit: Int,
) {
  require invariants.twins_match(links),
    invariants.chains_are_paired(links, chains),
    chains.has(chain)
  require every other in chains { is_route(links, other) }
  require every other in chains {
    invariants.has_lower_twin(links, other)
      or invariants.is_parted_both_ways(links, passages, other, limit)
  }

  claim invariants.is_parted(passages, chain, limit)

  if invariants.has_lower_twin(links, chain) {
    prove every other in chains {
      if invariants.mirrors(links, chain, other) { invariants.is_parted(passages, chain, limit) }
    } by {
      mirror_is_parted(links, passages, other, chain, limit)
    }
  }
}

proof fn mirror_is_parted(links: [Link], passages: [Passage?], a: Chain, b: Chain, limit: Int) {
  require invariants.twins_match(links), is_route(links, a), is_route(links, b)
  require invariants.mirrors(links, b, a)
  claim not (invariants.has_lower_twin(links, a) and invariants.has_lower_twin(links, b))
  claim if invariants.is_parted_both_ways(links, passages, a, limit) {
    invariants.is_parted(passages, b, limit)
  }

  size = a.pieces.size
  prove b.pieces.size == size and every i in 0..size {
    rules.partner(links, b.pieces[size - 1 - i].step.edge) == a.pieces[i].step.edge
      and rules.partner(links, a.pieces[i].step.edge) == b.pieces[size - 1 - i].step.edge
  }

  prove every i in 1..size { node_at(a, i) == node_at(b, size - i) }
  if invariants.is_parted_both_ways(links, passages, a, limit) {
    prove every last in 1..size {
      every first in 0..last {
        b.pieces[last].end - b.pieces[first].start <= limit
          or not invariants.is_open(passages, b, first, last)
      }
    } by {
      way_back_is_the_mirror(links, a, b, size - first)
      way_back_is_the_mirror(links, a, b, size - 1 - last)
      prove invariants.length_back(links, a, size - first)
            - invariants.length_back(links, a, size - 1 - last)
          <= limit
        or not invariants.is_open(passages, a, size - 1 - last, size - 1 - first)
    }
  }
}

// The way back along a chain's first few pieces is the end of its mirror image.
proof fn way_back_is_the_mirror(links: [Link], a: Chain, b: Chain, count: Int) {
  require is_route(links, a), is_route(links, b)
  require invariants.mirrors(links, a, b), 0 <= count <= a.pieces.size
  decreases count
  claim invariants.length_back(links, a, count) == b.length - offset_at(b, b.pieces.size - count)

  if count > 0 { way_back_is_the_mirror(links, a, b, count - 1) }
}

// The whole way back is as long as the chain's twin, so its length fits in an Int.
pub proof fn way_back_fits(links: [Link], chains: [Chain], chain: Chain) {
  require invariants.chains_are_paired(links, chains), chains.has(chain)
  require every other in chains { is_route(links, other) }

  spec length = invariants.length_back(links, chain, chain.pieces.size)
  claim length <= Int.max_value()

  if chain.twin is not none {
    prove every other in chains {
      if invariants.mirrors(links, chain, other) { length == other.length }
    } by {
      way_back_is_the_mirror(links, chain, other, chain.pieces.size)
    }
  }
}

// Once some passages are closed, a chain that sets out along a piece of an earlier one has to go on
// along that one's pieces, forward or backward, and can't get past a closed passage.
proof fn stretch_follows(
  links: [Link],
  before: [Passage?],
  after: [Passage?],
  whole: Chain,
  stretch: Chain,
  start: Int,
  count: Int,
) {
  require invariants.twins_match(links), invariants.only_closes(before, after)
  require rules.is_route(links, whole), invariants.only_passes(links, before, whole)
  require rules.is_route(links, stretch), invariants.only_passes(links, after, stretch)
  require not invariants.has_passage(after, whole.from), not invariants.has_passage(after, whole.to)
  require 0 <= start < whole.pieces.size, 0 <= count < stretch.pieces.size
  require whole.pieces[start].step.edge == stretch.pieces[0].step.edge
  decreases count

  spec reached = stretch.pieces[count]
  claim if whole.pieces[start].step == stretch.pieces[0].step {
    start + count < whole.pieces.size
      and reached.step == whole.pieces[start + count].step
      and reached.end == whole.pieces[start + count].end - whole.pieces[start].start
      and invariants.is_open(after, whole, start, start + count)
  } else {
    start - count >= 0
      and reached.step == rules.undone(whole.pieces[start - count].step)
      and reached.end == whole.pieces[start].end - whole.pieces[start - count].start
      and invariants.is_open(after, whole, start - count, start)
  }

  if count > 0 {
    stretch_follows(links, before, after, whole, stretch, start, count - 1)
    prove invariants.leads_on(
      links,
      after,
      reached.from,
      stretch.pieces[count - 1].step,
      reached.step,
    )
  }
}

// So a chain that's traced after the others have been parted is within the limit.
proof fn stretch_is_short(
  links: [Link],
  before: [Passage?],
  after: [Passage?],
  wholes: [Chain],
  stretch: Chain,
  limit: Int,
) {
  require invariants.twins_match(links), invariants.only_closes(before, after)
  require every whole in wholes {
    rules.is_route(links, whole)
      and invariants.only_passes(links, before, whole)
      and invariants.is_parted(after, whole, limit)
  }

  require rules.is_route(links, stretch), invariants.only_passes(links, after, stretch)
  require rules.uses_in_chains(wholes, stretch.pieces[0].step.edge) > 0
  claim stretch.length <= limit or stretch.pieces.size == 1

  edge = stretch.pieces[0].step.edge
  prove any whole in wholes { rules.uses_in_chain(whole, edge) > 0 }
  prove every whole in wholes {
    every start, piece in whole.pieces {
      if piece.step.edge == edge { stretch.length <= limit or stretch.pieces.size == 1 }
    }
  } by {
    if piece.step.edge == edge {
      stretch_follows(links, before, after, whole, stretch, start, stretch.pieces.size - 1)
    }
  }
}

// That's still so if more nodes are kept after those that the limit asks for.
pub proof fn parted_chains_are_short(
  links: [Link],
  options: Options,
  whole: Tracing,
  limited: Tracing,
  last: Tracing,
) {
  require invariants.is_up_to_date(links, whole)
  require invariants.only_keeps_more(links, whole, limited),
    invariants.only_keeps_more(links, limited, last)
  require if options.max_fused_length is some(limit) {
    every chain in whole.chains { invariants.is_parted(limited.passages, chain, limit) }
  }

  claim every chain in last.chains { rules.is_short_enough(options, chain) } by {
    if options.max_fused_length is some(limit) {
      prove every parted in whole.chains { invariants.is_parted(last.passages, parted, limit) }

      prove rules.uses_in_chains(last.chains, chain.pieces[0].step.edge) > 0
      stretch_is_short(links, whole.passages, last.passages, whole.chains, chain, limit)
    }
  }
}
