// Divides a network's edges between the chains that are fused and the spurs that are trimmed.

import ./chains { Chain, trace_chains }
import ./ends { keep_nodes_at_ends }
import ./invariants
import ./lemmas
import ./limit { keep_nodes_for_limit }
import ./network { Link, NetworkError, protection_flags }
import ./passages { Step, find_passages, meetings }
import ./rules
import ./spurs { SpurChain, find_spurs, trimmed_flags }
import ./tracing { Tracing }
import ./twins { is_twin_of_no_length, pin_twins_of_no_length }

pub data Options {
  // Nodes that have to stay, and that no edge may be trimmed from.
  protected: List<Int> = [],
  // Dead ends that are shorter than this are trimmed, so by default none is.
  trim_shorter_than: Int = 0,
  // Whether to fuse through a junction that trimming has turned into a pass-through node.
  fuse_after_trimming: Bool = false,
  // Whether to read two opposite one-way edges as one road, if no other edge joins their nodes.
  pair_twins: Bool = false,
  // The greatest length of a fused edge. An original edge that's longer stays by itself.
  max_fused_length: Int? = none,
}

pub data Division { chains: List<Chain>, spurs: List<SpurChain> }

// There's just one round of trimming, since a second would eat into longer dead ends.
pub fn divide<E>(
  node_count: Size,
  links: [Link],
  options: Options,
  can_fuse: fn(Step, Step) -> Bool fails E,
) -> Division fails NetworkError | E {
  proved require invariants.ends_within(links, node_count)
  proved require invariants.total_length(links) <= Int.max_value()
  proved require invariants.twins_match(links)
  claim if succeeds {
    invariants.keeps_roads_whole(links, result.chains, result.spurs)
  }

  claim if succeeds { invariants.only_fuse_twins_with_length(links, result.chains) }
  claim if succeeds { rules.is_division(links, result.chains, result.spurs) }
  claim if succeeds {
    invariants.meet_only_at_ends(links, result.chains, result.spurs)
  }

  claim if succeeds {
    ignored = rules.ignored_spurs(options, result.spurs)
    every chain in result.chains { rules.inner_nodes_may_go(links, options, ignored, chain) }
  }

  claim if succeeds {
    every spur in result.spurs { rules.may_be_trimmed(links, options, spur) }
  }

  claim if succeeds {
    (every chain in result.chains { rules.is_of_one_kind(chain, can_fuse) })
      and every spur in result.spurs { rules.is_of_one_kind(spur.chain, can_fuse) }
  }

  claim if succeeds {
    every chain in result.chains { rules.is_short_enough(options, chain) }
  }

  claim if succeeds {
    every chain in result.chains { rules.has_clear_ends(chain) }
  }

  is_protected = protection_flags(node_count, options.protected)
  none_trimmed = List.filled(links.size, false)

  // Twins of no length don't stop a spur, but do stop a fused edge. So if there are any, the
  // passages that spurs are judged by are no good for what's left.
  needs_pins = options.trim_shorter_than > 0 and links.any(is_twin_of_no_length)
  var must_stay = copy is_protected
  if not needs_pins { pin_twins_of_no_length(links, none_trimmed, edit must_stay) }
  var passages = find_passages(links, none_trimmed, must_stay, can_fuse)
  var chains = trace_chains(links, passages, none_trimmed)
  at_nodes = meetings(node_count, links, none_trimmed)
  spurs = find_spurs(chains, at_nodes, is_protected, options.trim_shorter_than, proof_only(links))
  prove every node, meeting in at_nodes {
    if meeting is :dead_end(_) { rules.is_dead_end(links, node) }
  } by {
    if meeting is :dead_end(step) { prove rules.only_touches(links, node, step.edge) }
  }

  proof lemmas.traced_chains_may_be_fused(links, options, [], none_trimmed, passages, chains)
  prove every spur in spurs { rules.may_be_trimmed(links, options, spur) }
  prove every chain in chains { rules.is_of_one_kind(chain, can_fuse) } by {
    lemmas.approved_chain_is_of_one_kind(links, passages, chain, can_fuse)
  }

  prove every spur in spurs { rules.is_of_one_kind(spur.chain, can_fuse) }

  is_trimmed = trimmed_flags(links.size, spurs)
  proof lemmas.twins_are_flagged_together(links, spurs, is_trimmed)
  frees_roots = options.fuse_after_trimming and not spurs.is_empty()
  is_left_out = if frees_roots { is_trimmed[..] } else { none_trimmed[..] }
  if frees_roots or needs_pins {
    pin_twins_of_no_length(links, is_left_out, edit must_stay)
    passages = find_passages(links, is_left_out, must_stay, can_fuse)
  }

  if not spurs.is_empty() or needs_pins { chains = trace_chains(links, passages, is_trimmed) }

  prove invariants.only_join_twins_with_length(links, passages)
  prove invariants.are_passages(links, is_left_out, passages)
  prove every node in options.protected { not invariants.has_passage(passages, node) }
  prove every found in passages {
    if found is some(way) { invariants.is_approved(links, way, can_fuse) }
  }

  spec left_out = is_left_out
  var tracing = Tracing { passages, is_trimmed, chains }
  spec whole = tracing
  if options.max_fused_length is some(limit) { keep_nodes_for_limit(links, limit, edit tracing) }
  spec limited = tracing
  keep_nodes_at_ends(links, edit tracing)

  proof lemmas.parted_chains_are_short(links, options, whole, limited, tracing)
  proof lemmas.closing_keeps_the_rest(
    links, options, left_out, whole.passages, tracing.passages, can_fuse,
  )
  proof lemmas.traced_chains_may_be_fused(
    links, options, spurs, left_out, tracing.passages, tracing.chains,
  )
  prove every chain in tracing.chains { rules.is_of_one_kind(chain, can_fuse) } by {
    lemmas.approved_chain_is_of_one_kind(links, tracing.passages, chain, can_fuse)
  }

  proof lemmas.traced_twins_have_length(links, whole.passages, tracing.passages, tracing.chains)
  Division { chains: take tracing.chains, spurs }
}
