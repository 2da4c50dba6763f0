// Divides a network's edges between the chains that are fused and the spurs that are trimmed.

import ./chains { Chain }
import ./ends { keep_nodes_at_ends }
import ./invariants
import ./lemmas
import ./limit { keep_nodes_for_limit }
import ./network { Link, NetworkError, protection_flags }
import ./passages { Step, find_passages }
import ./rules
import ./spurs { SpurChain, trimmed_flags }
import ./tracing { Tracing }
import ./trimming { Trimming, trim_spurs }
import ./twins { pin_twins_of_no_length }

pub data Options {
  // Nodes that have to stay, and that no edge may be trimmed from.
  protected: List<Int> = [],
  // Dead ends that are shorter than this are trimmed, so by default none is.
  trim_shorter_than: Int = 0,
  // Whether to fuse through a junction that trimming has turned into a pass-through node.
  fuse_after_trimming: Bool = false,
  // Whether to read two opposite one-way edges as one road, if no other edge joins their nodes.
  pair_twins: Bool = false,
  // The greatest length of a fused edge. An original edge that's longer stays by itself.
  max_fused_length: Int? = none,
}

pub data Division { chains: List<Chain>, spurs: List<SpurChain> }

// Trims the spurs, and traces the rest into chains. Those are then parted where the length limit
// asks, and last of all at the very ends of what that leaves.
pub fn divide<E>(
  node_count: Size,
  links: [Link],
  options: Options,
  can_fuse: fn(Step, Step) -> Bool fails E,
) -> Division fails NetworkError | E {
  proved require invariants.ends_within(links, node_count)
  proved require invariants.total_length(links) <= Int.max_value()
  proved require invariants.twins_match(links)
  claim if succeeds {
    invariants.keeps_roads_whole(links, result.chains, result.spurs)
  }

  claim if succeeds { invariants.only_fuse_twins_with_length(links, result.chains) }
  claim if succeeds { rules.is_division(links, result.chains, result.spurs) }
  claim if succeeds {
    invariants.meet_only_at_ends(links, result.chains, result.spurs)
  }

  claim if succeeds {
    ignored = rules.ignored_spurs(options, result.spurs)
    every chain in result.chains { rules.inner_nodes_may_go(links, options, ignored, chain) }
  }

  claim if succeeds {
    every spur in result.spurs { rules.may_be_trimmed(links, options, spur) }
  }

  claim if succeeds {
    (every chain in result.chains { rules.is_of_one_kind(chain, can_fuse) })
      and every spur in result.spurs { rules.is_of_one_kind(spur.chain, can_fuse) }
  }

  claim if succeeds {
    every chain in result.chains { rules.is_short_enough(options, chain) }
  }

  claim if succeeds {
    every chain in result.chains { rules.has_clear_ends(chain) }
  }

  is_protected = protection_flags(node_count, options.protected)
  Trimming { spurs, rest } = trim_spurs(links, is_protected, options, can_fuse)
  var tracing = rest else trace_for_fusing(links, is_protected, options, spurs, can_fuse)
  prove invariants.is_ready_to_fuse(links, options, spurs, tracing, can_fuse)
  spec whole = tracing
  if options.max_fused_length is some(limit) { keep_nodes_for_limit(links, limit, edit tracing) }
  spec limited = tracing
  keep_nodes_at_ends(links, edit tracing)

  proof lemmas.parted_chains_are_short(links, options, whole, limited, tracing)
  proof lemmas.parted_chains_keep_the_rules(links, options, spurs, whole, tracing, can_fuse)
  Division { chains: take tracing.chains, spurs }
}

// Traces what the spurs leave, through each node that may be fused away.
fn trace_for_fusing<E>(
  links: [Link],
  is_protected: [Bool],
  options: Options,
  spurs: [SpurChain],
  can_fuse: fn(Step, Step) -> Bool fails E,
) -> Tracing fails E {
  proved require invariants.can_be_divided(links, is_protected, options)
  proved require invariants.spurs_are_paired(links, spurs)
  proved require every spur in spurs { rules.is_route(links, spur.chain) }
  claim if succeeds {
    invariants.is_ready_to_fuse(links, options, spurs, result, can_fuse)
  }

  is_trimmed = trimmed_flags(links.size, spurs)
  proof lemmas.twins_are_flagged_together(links, spurs, is_trimmed)

  // A spur still counts at its root, unless the caller asks for fusing after trimming.
  is_ignored = is_trimmed.map(flag => flag and options.fuse_after_trimming)
  var must_stay = copy is_protected
  pin_twins_of_no_length(links, is_ignored, edit must_stay)
  passages = find_passages(links, is_ignored, must_stay, can_fuse)
  prove invariants.are_approved(links, passages, can_fuse)
  proof lemmas.pinned_twins_are_not_joined(links, is_ignored, must_stay, passages)
  Tracing(links, passages, is_trimmed)
}
