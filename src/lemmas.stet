// Facts about a division that follow from its rules, whatever code made it.

import ./chains { Chain }
import ./division { Division, Options }
import ./invariants {
  is_approved, is_inside, is_swallowed, node_at, offset_at, only_passes, steps_length, steps_of,
  total_length, uses_in_steps,
}
import ./network { Edge, Link }
import ./passages { Passage, Step }
import ./rules {
  are_links_of, ignored_spurs, inner_nodes_may_go, is_division, is_of_one_kind, is_pass_through,
  is_route, is_unbranched, may_be_trimmed, may_go, uses_in_chain, uses_in_spurs,
}
import ./spurs { SpurChain }
import ./walks { is_walk, length_of }

proof fn inner_node_passes(links: [Link], ignored: [SpurChain], chain: Chain, node: Int) {
  require is_unbranched(links, ignored, chain), is_inside(chain, node)
  require every piece in chain.pieces { uses_in_spurs(ignored, piece.step.edge) == 0 }
  claim is_pass_through(links, ignored, node)
}

pub proof fn swallowed_node_may_go(links: [Link], options: Options, division: Division, node: Int) {
  require is_division(links, division.chains, division.spurs)
  require every chain in division.chains {
    inner_nodes_may_go(links, options, ignored_spurs(options, division.spurs), chain)
  }

  require every spur in division.spurs { may_be_trimmed(links, options, spur) }
  claim if is_swallowed(division.chains, division.spurs, node) {
    may_go(links, options, division.spurs, node)
  }

  ignored = ignored_spurs(options, division.spurs)
  prove every chain in division.chains {
    if is_inside(chain, node) { is_pass_through(links, ignored, node) }
  } by {
    prove every piece in chain.pieces { uses_in_chain(chain, piece.step.edge) > 0 }
    inner_node_passes(links, ignored, chain, node)
  }
}

// A chain that only goes through passages has no branch, apart from the edges that were trimmed.
proof fn passing_chain_is_unbranched(
  links: [Link],
  is_trimmed: [Bool],
  passages: [Passage?],
  ignored: [SpurChain],
  chain: Chain,
) {
  require invariants.twins_match(links), invariants.are_passages(links, is_trimmed, passages)
  require is_route(links, chain), only_passes(links, passages, chain)
  require every edge, flag in is_trimmed {
    if flag { uses_in_spurs(ignored, edge) > 0 }
  }

  claim is_unbranched(links, ignored, chain)

  pieces = chain.pieces
  prove every i in 1..pieces.size {
    rules.only_joins(links, ignored, pieces[i].from, pieces[i - 1].step, pieces[i].step)
  } by {
    prove invariants.leads_on(links, passages, pieces[i].from, pieces[i - 1].step, pieces[i].step)
  }
}

// `is_left_out` flags the edges that didn't count when the passages were found.
pub proof fn traced_chains_may_be_fused(
  links: [Link],
  options: Options,
  spurs: [SpurChain],
  is_left_out: [Bool],
  passages: [Passage?],
  chains: [Chain],
) {
  spec ignored = ignored_spurs(options, spurs)

  require invariants.twins_match(links), invariants.are_passages(links, is_left_out, passages)
  require every chain in chains {
    is_route(links, chain) and only_passes(links, passages, chain)
  }

  require every edge, flag in is_left_out {
    if flag { uses_in_spurs(ignored, edge) > 0 }
  }

  require every node in options.protected { not invariants.has_passage(passages, node) }

  claim every chain in chains {
    is_unbranched(links, spurs, chain) and inner_nodes_may_go(links, options, ignored, chain)
  } by {
    passing_chain_is_unbranched(links, is_left_out, passages, ignored, chain)
  }
}

pub proof fn approved_chain_is_of_one_kind<E>(
  links: [Link],
  passages: [Passage?],
  chain: Chain,
  judge: fn(Step, Step) -> Bool fails E,
) {
  require is_route(links, chain), only_passes(links, passages, chain), invariants.twins_match(links)
  require every found in passages {
    if found is some(way) { is_approved(links, way, judge) }
  }

  claim is_of_one_kind(chain, judge)
}

pub proof fn traced_twins_have_length(
  links: [Link],
  before: [Passage?],
  after: [Passage?],
  chains: [Chain],
) {
  require invariants.twins_match(links), invariants.only_join_twins_with_length(links, before)
  require invariants.only_closes(before, after)
  require every chain in chains { is_route(links, chain) and only_passes(links, after, chain) }
  claim invariants.only_fuse_twins_with_length(links, chains)

  prove every chain in chains {
    every i, piece in chain.pieces {
      chain.twin_length is none
        or chain.pieces.size == 1
        or invariants.is_pair_with_length(links, piece.step.edge)
    }
  } by {
    at = max(i, 1)
    prove at == chain.pieces.size
      or invariants.leads_on(
        links,
        after,
        chain.pieces[at].from,
        chain.pieces[at - 1].step,
        chain.pieces[at].step,
      )
  }
}

proof fn twin_is_trimmed_too(links: [Link], spurs: [SpurChain], edge: Int) {
  require invariants.spurs_are_paired(links, spurs),
    every spur in spurs { is_route(links, spur.chain) }

  spec twin = rules.partner(links, edge)
  claim if uses_in_spurs(spurs, edge) > 0 { uses_in_spurs(spurs, twin) > 0 }

  prove every spur in spurs {
    every other in spurs {
      if invariants.mirrors(links, spur.chain, other.chain)
          and uses_in_chain(spur.chain, edge) > 0 {
        uses_in_chain(other.chain, twin) > 0
      }
    }
  }
}

pub proof fn twins_are_flagged_together(links: [Link], spurs: [SpurChain], is_trimmed: [Bool]) {
  require invariants.twins_match(links), invariants.spurs_are_paired(links, spurs)
  require every spur in spurs { is_route(links, spur.chain) }
  require is_trimmed.size == links.size
  require every edge, flag in is_trimmed { flag == (uses_in_spurs(spurs, edge) > 0) }
  claim invariants.flags_whole_roads(links, is_trimmed)

  prove every edge, flag in is_trimmed {
    if flag { uses_in_spurs(spurs, rules.partner(links, edge)) > 0 }
  } by {
    twin_is_trimmed_too(links, spurs, edge)
  }
}

// The first few pieces of a chain are a walk, which is as long as their offsets say.
pub proof fn chain_is_a_walk<Data: Owned>(
  edges: [Edge<Data>],
  links: [Link],
  chain: Chain,
  count: Int,
) {
  require are_links_of(links, edges), is_route(links, chain), 0 <= count <= chain.pieces.size
  decreases count

  spec steps = steps_of(chain)[..count]
  claim is_walk(edges, chain.from, steps, node_at(chain, count))
  claim length_of(edges, steps) == offset_at(chain, count)

  if count > 0 { chain_is_a_walk(edges, links, chain, count - 1) }
}

// Steps that use no edge twice are no longer than all the edges together.
pub proof fn distinct_steps_fit(links: [Link], steps: [Step]) {
  require every edge in 0..links.size { uses_in_steps(steps, edge) <= 1 }
  claim steps_length(links, steps) <= total_length(links)
  decreases links.size

  if links.size > 0 {
    last = links.size - 1
    distinct_steps_fit(links[..last], steps)
    last_link_adds(links, steps)
  }
}

proof fn last_link_adds(links: [Link], steps: [Step]) {
  require links.size > 0

  spec last = links.size - 1
  claim steps_length(links, steps)
    == steps_length(links[..last], steps) + uses_in_steps(steps, last) * links[last].length

  decreases steps.size

  if steps.size > 0 { last_link_adds(links, steps[..steps.size - 1]) }
}

// A chain's offsets never go back.
pub proof fn offsets_grow(links: [Link], chain: Chain) {
  require is_route(links, chain)
  claim every j, later in chain.pieces {
    later.end <= chain.length and every i in 0..j { chain.pieces[i].end <= later.start }
  }

  prove every j in 0..=chain.pieces.size {
    every i in 0..j { chain.pieces[i].end <= offset_at(chain, j) }
  }
}

// What's known of all passages is still so once some are closed.
pub proof fn closing_keeps_the_rest<E>(
  links: [Link],
  options: Options,
  is_left_out: [Bool],
  before: [Passage?],
  after: [Passage?],
  judge: fn(Step, Step) -> Bool fails E,
) {
  require invariants.only_closes(before, after), invariants.are_passages(links, is_left_out, before)
  require every node in options.protected { not invariants.has_passage(before, node) }
  require every found in before {
    if found is some(way) { is_approved(links, way, judge) }
  }

  claim invariants.are_passages(links, is_left_out, after)
  claim every node in options.protected { not invariants.has_passage(after, node) }
  claim every found in after {
    if found is some(way) { is_approved(links, way, judge) }
  }
}

// Passages can't go on being closed forever.
pub proof fn fewer_are_open(before: [Passage?], after: [Passage?]) {
  require invariants.only_closes(before, after)
  claim after.count(found => found is not none) + Int(after != before)
    <= before.count(found => found is not none)
  decreases before.size

  if before.size > 0 {
    fewer_are_open(before[..before.size - 1], after[..after.size - 1])
  }
}

// Closing more passages does no harm to a chain that's been parted.
pub proof fn stays_parted(before: [Passage?], after: [Passage?], chain: Chain, limit: Int) {
  require invariants.only_closes(before, after), invariants.is_parted(before, chain, limit)
  claim invariants.is_parted(after, chain, limit)
}

pub proof fn stays_parted_both_ways(
  links: [Link],
  before: [Passage?],
  after: [Passage?],
  chain: Chain,
  limit: Int,
) {
  require invariants.only_closes(before, after)
  claim if invariants.is_parted_both_ways(links, before, chain, limit) {
    invariants.is_parted_both_ways(links, after, chain, limit)
  }
}

// The way back along a chain's first few pieces is the end of its mirror image.
proof fn way_back_is_the_mirror(links: [Link], a: Chain, b: Chain, count: Int) {
  require is_route(links, b), invariants.mirrors(links, a, b), 0 <= count <= a.pieces.size
  decreases count
  claim invariants.length_back(links, a, count) == b.length - offset_at(b, b.pieces.size - count)

  if count > 0 { way_back_is_the_mirror(links, a, b, count - 1) }
}

proof fn mirror_is_parted(links: [Link], passages: [Passage?], a: Chain, b: Chain, limit: Int) {
  require invariants.twins_match(links), is_route(links, a), is_route(links, b)
  require invariants.mirrors(links, b, a)
  claim not (invariants.has_lower_twin(links, a) and invariants.has_lower_twin(links, b))
  claim if invariants.is_parted_both_ways(links, passages, a, limit) {
    invariants.is_parted(passages, b, limit)
  }

  size = a.pieces.size
  prove b.pieces.size == size and every i in 0..size {
    rules.partner(links, b.pieces[size - 1 - i].step.edge) == a.pieces[i].step.edge
      and rules.partner(links, a.pieces[i].step.edge) == b.pieces[size - 1 - i].step.edge
  }

  prove every i in 1..size { node_at(a, i) == node_at(b, size - i) }
  if invariants.is_parted_both_ways(links, passages, a, limit) {
    prove every last in 1..size {
      every first in 0..last {
        b.pieces[last].end - b.pieces[first].start <= limit
          or not invariants.is_open(passages, b, first, last)
      }
    } by {
      way_back_is_the_mirror(links, a, b, size - first)
      way_back_is_the_mirror(links, a, b, size - 1 - last)
      prove invariants.length_back(links, a, size - first)
            - invariants.length_back(links, a, size - 1 - last)
          <= limit
        or not invariants.is_open(passages, a, size - 1 - last, size - 1 - first)
    }
  }
}

// Parting the lower-numbered twin both ways parts the other.
pub proof fn both_twins_are_parted(
  links: [Link],
  passages: [Passage?],
  chains: [Chain],
  chain: Chain,
  limit: Int,
) {
  require invariants.twins_match(links),
    invariants.chains_are_paired(links, chains),
    chains.has(chain)
  require every other in chains { is_route(links, other) }
  require every other in chains {
    invariants.has_lower_twin(links, other)
      or invariants.is_parted_both_ways(links, passages, other, limit)
  }

  claim invariants.is_parted(passages, chain, limit)

  if invariants.has_lower_twin(links, chain) {
    prove every other in chains {
      if invariants.mirrors(links, chain, other) { invariants.is_parted(passages, chain, limit) }
    } by {
      mirror_is_parted(links, passages, other, chain, limit)
    }
  }
}

// Once some passages are closed, a chain that sets out along a piece of an earlier one has to go on
// along that one's pieces, forward or backward, and can't get past a closed passage.
proof fn stretch_follows(
  links: [Link],
  before: [Passage?],
  after: [Passage?],
  whole: Chain,
  stretch: Chain,
  start: Int,
  count: Int,
) {
  require invariants.twins_match(links), invariants.only_closes(before, after)
  require rules.is_route(links, whole), invariants.only_passes(links, before, whole)
  require rules.is_route(links, stretch), invariants.only_passes(links, after, stretch)
  require not invariants.has_passage(after, whole.from), not invariants.has_passage(after, whole.to)
  require 0 <= start < whole.pieces.size, 0 <= count < stretch.pieces.size
  require whole.pieces[start].step.edge == stretch.pieces[0].step.edge
  decreases count

  spec reached = stretch.pieces[count]
  claim if whole.pieces[start].step == stretch.pieces[0].step {
    start + count < whole.pieces.size
      and reached.step == whole.pieces[start + count].step
      and reached.end == whole.pieces[start + count].end - whole.pieces[start].start
      and invariants.is_open(after, whole, start, start + count)
  } else {
    start - count >= 0
      and reached.step == rules.undone(whole.pieces[start - count].step)
      and reached.end == whole.pieces[start].end - whole.pieces[start - count].start
      and invariants.is_open(after, whole, start - count, start)
  }

  if count > 0 {
    stretch_follows(links, before, after, whole, stretch, start, count - 1)
    prove invariants.leads_on(
      links,
      after,
      reached.from,
      stretch.pieces[count - 1].step,
      reached.step,
    )
  }
}

// So a chain that's traced after the others have been parted is within the limit.
pub proof fn stretch_is_short(
  links: [Link],
  before: [Passage?],
  after: [Passage?],
  wholes: [Chain],
  stretch: Chain,
  limit: Int,
) {
  require invariants.twins_match(links), invariants.only_closes(before, after)
  require every whole in wholes {
    rules.is_route(links, whole)
      and invariants.only_passes(links, before, whole)
      and invariants.is_parted(after, whole, limit)
  }

  require rules.is_route(links, stretch), invariants.only_passes(links, after, stretch)
  require rules.uses_in_chains(wholes, stretch.pieces[0].step.edge) > 0
  claim stretch.length <= limit or stretch.pieces.size == 1

  edge = stretch.pieces[0].step.edge
  prove any whole in wholes { rules.uses_in_chain(whole, edge) > 0 }
  prove every whole in wholes {
    every start, piece in whole.pieces {
      if piece.step.edge == edge { stretch.length <= limit or stretch.pieces.size == 1 }
    }
  } by {
    if piece.step.edge == edge {
      stretch_follows(links, before, after, whole, stretch, start, stretch.pieces.size - 1)
    }
  }
}
