// The first stage of dividing a network, which picks the spurs to trim.

import ./division { Options }
import ./invariants
import ./lemmas
import ./network { Link }
import ./passages { Step, find_passages, meetings }
import ./rules
import ./spurs { SpurChain, find_spurs, trimmed_flags }
import ./tracing { Tracing }
import ./twins { is_twin_of_no_length }

// Finding spurs takes a tracing of the whole network. If its passages suit fusing too, `rest` is
// that tracing without the spurs, which saves finding them again.
pub data Trimming { spurs: List<SpurChain>, rest: Tracing? }

// There's just one round of trimming, since a second would eat into longer dead ends.
pub fn trim_spurs<E>(
  links: [Link],
  is_protected: [Bool],
  options: Options,
  can_fuse: fn(Step, Step) -> Bool fails E,
) -> Trimming fails E {
  proved require invariants.can_be_divided(links, is_protected, options)
  claim if succeeds {
    invariants.are_trimmable(links, options, result.spurs, can_fuse)
  }

  claim if succeeds and result.rest is some(tracing) {
    invariants.is_ready_to_fuse(links, options, result.spurs, tracing, can_fuse)
  }

  if options.trim_shorter_than <= 0 { return Trimming { spurs: [], rest: none } }

  // Twins of no length aren't pinned here, since no simplified path turns around on a spur.
  none_trimmed = List.filled(links.size, false)
  passages = find_passages(links, none_trimmed, is_protected, can_fuse)
  prove invariants.are_approved(links, passages, can_fuse)
  var tracing = Tracing(links, passages, none_trimmed)
  spurs = short_dead_ends(links, is_protected, options, tracing)
  proof lemmas.approved_chains_are_of_one_kind(links, tracing.passages, tracing.chains, can_fuse)
  if needs_other_passages(links, options, spurs) { return Trimming { spurs, rest: none } }

  if not spurs.is_empty() {
    tracing.is_trimmed = trimmed_flags(links.size, spurs)
    proof lemmas.twins_are_flagged_together(links, spurs, tracing.is_trimmed)
    tracing.retrace(links)
  }

  prove invariants.is_ready_to_fuse(links, options, spurs, tracing, can_fuse)
  Trimming { spurs, rest: tracing }
}

// Fusing may pass through a spur's root if the caller asks, and stops at twins of no length.
fn needs_other_passages(links: [Link], options: Options, spurs: [SpurChain]) -> Bool {
  (options.fuse_after_trimming and not spurs.is_empty()) or links.any(is_twin_of_no_length)
}

// The spurs among the chains of the whole network.
fn short_dead_ends(
  links: [Link],
  is_protected: [Bool],
  options: Options,
  whole: Tracing,
) -> List<SpurChain> {
  proved require invariants.can_be_divided(links, is_protected, options)
  proved require invariants.is_up_to_date(links, whole) and not whole.is_trimmed.has(true)
  proved require invariants.spares_protected(options, whole.passages)
  claim never panics
  claim invariants.spurs_are_paired(links, result)
  claim every edge in 0..links.size { rules.uses_in_spurs(result, edge) <= 1 }
  claim every spur in result {
    whole.chains.has(spur.chain) and rules.may_be_trimmed(links, options, spur)
  }

  at_nodes = meetings(is_protected.size, links, whole.is_trimmed)
  prove every node, meeting in at_nodes {
    if meeting is :dead_end(_) { rules.is_dead_end(links, node) }
  }

  proof lemmas.traced_chains_may_be_fused(
    links,
    options,
    [],
    whole.is_trimmed,
    whole.passages,
    whole.chains,
  )
  find_spurs(whole.chains, at_nodes, is_protected, options.trim_shorter_than, proof_only(links))
}
