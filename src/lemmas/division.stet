// Why the chains that are traced through passages, and the spurs among them, keep the rules.

part of lemmas

// Once a tracing is ready to fuse, it doesn't matter which further nodes are kept.
pub proof fn parted_chains_keep_the_rules<E>(
  links: [Link],
  options: Options,
  spurs: [SpurChain],
  whole: Tracing,
  parted: Tracing,
  judge: fn(Step, Step) -> Bool fails E,
) {
  require invariants.is_ready_to_fuse(links, options, spurs, whole, judge)
  require invariants.only_keeps_more(links, whole, parted)
  claim invariants.only_fuse_twins_with_length(links, parted.chains)
  claim every chain in parted.chains {
    is_unbranched(links, spurs, chain)
      and inner_nodes_may_go(links, options, ignored_spurs(options, spurs), chain)
      and is_of_one_kind(chain, judge)
  }

  // What's known of all the passages is still so once some are closed.
  is_ignored = invariants.ignored_edges(options, whole.is_trimmed)
  traced_chains_may_be_fused(links, options, spurs, is_ignored, parted.passages, parted.chains)
  approved_chains_are_of_one_kind(links, parted.passages, parted.chains, judge)
  traced_twins_have_length(links, whole.passages, parted.passages, parted.chains)
}

// `is_ignored` flags the edges that didn't count when the passages were found.
pub proof fn traced_chains_may_be_fused(
  links: [Link],
  options: Options,
  spurs: [SpurChain],
  is_ignored: [Bool],
  passages: [Passage?],
  chains: [Chain],
) {
  spec ignored = ignored_spurs(options, spurs)

  require invariants.twins_match(links), invariants.are_passages(links, is_ignored, passages)
  require every chain in chains {
    is_route(links, chain) and only_passes(links, passages, chain)
  }

  require every edge, flag in is_ignored {
    if flag { uses_in_spurs(ignored, edge) > 0 }
  }

  require invariants.spares_protected(options, passages)

  claim every chain in chains {
    is_unbranched(links, spurs, chain) and inner_nodes_may_go(links, options, ignored, chain)
  } by {
    passing_chain_is_unbranched(links, is_ignored, passages, ignored, chain)
  }
}

// A chain that only goes through passages has no branch, apart from the edges that were trimmed.
proof fn passing_chain_is_unbranched(
  links: [Link],
  is_trimmed: [Bool],
  passages: [Passage?],
  ignored: [SpurChain],
  chain: Chain,
) {
  require invariants.twins_match(links), invariants.are_passages(links, is_trimmed, passages)
  require is_route(links, chain), only_passes(links, passages, chain)
  require every edge, flag in is_trimmed {
    if flag { uses_in_spurs(ignored, edge) > 0 }
  }

  claim is_unbranched(links, ignored, chain)

  pieces = chain.pieces
  prove every i in 1..pieces.size {
    rules.only_joins(links, ignored, pieces[i].from, pieces[i - 1].step, pieces[i].step)
  } by {
    prove invariants.leads_on(links, passages, pieces[i].from, pieces[i - 1].step, pieces[i].step)
  }
}

pub proof fn approved_chains_are_of_one_kind<E>(
  links: [Link],
  passages: [Passage?],
  chains: [Chain],
  judge: fn(Step, Step) -> Bool fails E,
) {
  require invariants.twins_match(links), invariants.are_approved(links, passages, judge)
  require every chain in chains {
    is_route(links, chain) and only_passes(links, passages, chain)
  }

  claim every chain in chains { is_of_one_kind(chain, judge) } by {
    approved_chain_is_of_one_kind(links, passages, chain, judge)
  }
}

proof fn approved_chain_is_of_one_kind<E>(
  links: [Link],
  passages: [Passage?],
  chain: Chain,
  judge: fn(Step, Step) -> Bool fails E,
) {
  require is_route(links, chain), only_passes(links, passages, chain), invariants.twins_match(links)
  require invariants.are_approved(links, passages, judge)

  claim is_of_one_kind(chain, judge)
}

pub proof fn pinned_twins_are_not_joined(
  links: [Link],
  is_ignored: [Bool],
  must_stay: [Bool],
  passages: [Passage?],
) {
  require invariants.twins_match(links), invariants.flags_whole_roads(links, is_ignored)
  require invariants.are_passages(links, is_ignored, passages),
    invariants.leave_out(is_ignored, passages)
  require invariants.pins_twins_of_no_length(links, is_ignored, must_stay)
  require every node, stays in must_stay { not (stays and invariants.has_passage(passages, node)) }
  claim invariants.only_join_twins_with_length(links, passages)
}

proof fn traced_twins_have_length(
  links: [Link],
  before: [Passage?],
  after: [Passage?],
  chains: [Chain],
) {
  require invariants.twins_match(links), invariants.only_join_twins_with_length(links, before)
  require invariants.only_closes(before, after)
  require every chain in chains { is_route(links, chain) and only_passes(links, after, chain) }
  claim invariants.only_fuse_twins_with_length(links, chains)

  prove every chain in chains {
    every i, piece in chain.pieces {
      chain.twin is none
        or chain.pieces.size == 1
        or invariants.is_pair_with_length(links, piece.step.edge)
    }
  } by {
    at = max(i, 1)
    prove at == chain.pieces.size
      or invariants.leads_on(
        links,
        after,
        chain.pieces[at].from,
        chain.pieces[at - 1].step,
        chain.pieces[at].step,
      )
  }
}

pub proof fn twins_are_flagged_together(links: [Link], spurs: [SpurChain], is_trimmed: [Bool]) {
  require invariants.twins_match(links), invariants.spurs_are_paired(links, spurs)
  require every spur in spurs { is_route(links, spur.chain) }
  require is_trimmed.size == links.size
  require every edge, flag in is_trimmed { flag == (uses_in_spurs(spurs, edge) > 0) }
  claim invariants.flags_whole_roads(links, is_trimmed)

  prove every edge, flag in is_trimmed {
    if flag { uses_in_spurs(spurs, rules.partner(links, edge)) > 0 }
  } by {
    twin_is_trimmed_too(links, spurs, edge)
  }
}

proof fn twin_is_trimmed_too(links: [Link], spurs: [SpurChain], edge: Int) {
  require invariants.spurs_are_paired(links, spurs),
    every spur in spurs { is_route(links, spur.chain) }

  spec twin = rules.partner(links, edge)
  claim if uses_in_spurs(spurs, edge) > 0 { uses_in_spurs(spurs, twin) > 0 }

  prove every spur in spurs {
    every other in spurs {
      if invariants.mirrors(links, spur.chain, other.chain)
          and uses_in_chain(spur.chain, edge) > 0 {
        uses_in_chain(other.chain, twin) > 0
      }
    }
  }
}

pub proof fn swallowed_node_may_go(links: [Link], options: Options, division: Division, node: Int) {
  require is_division(links, division.chains, division.spurs)
  require every chain in division.chains {
    inner_nodes_may_go(links, options, ignored_spurs(options, division.spurs), chain)
  }

  require every spur in division.spurs { may_be_trimmed(links, options, spur) }
  claim if is_swallowed(division.chains, division.spurs, node) {
    may_go(links, options, division.spurs, node)
  }

  ignored = ignored_spurs(options, division.spurs)
  prove every chain in division.chains {
    if is_inside(chain, node) { is_pass_through(links, ignored, node) }
  } by {
    prove every piece in chain.pieces { uses_in_chain(chain, piece.step.edge) > 0 }
    inner_node_passes(links, ignored, chain, node)
  }
}

proof fn inner_node_passes(links: [Link], ignored: [SpurChain], chain: Chain, node: Int) {
  require is_unbranched(links, ignored, chain), is_inside(chain, node)
  require every piece in chain.pieces { uses_in_spurs(ignored, piece.step.edge) == 0 }
  claim is_pass_through(links, ignored, node)
}
