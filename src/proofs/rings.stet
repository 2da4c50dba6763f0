// Why a ring survives. If it had one piece of a chain or a spur, it would have them all, since no
// other edge meets them. A spur's last piece ends loose, so that's no part of a ring.

part of mapping

// A ring that has no edge of the ignored spurs has the roads of all of a chain's pieces, or none of
// them.
proof fn ring_has_all_or_none(
  links: [Link],
  ignored: [SpurChain],
  chain: Chain,
  ring: [Int],
  i: Int,
) {
  require invariants.twins_match(links), is_ring(links, ring)
  require rules.is_unbranched(links, ignored, chain), 0 <= i < chain.pieces.size
  require every edge in ring { rules.uses_in_spurs(ignored, edge) == 0 }
  decreases i
  claim has_road(links, ring, chain.pieces[i].step.edge)
    == has_road(links, ring, chain.pieces[0].step.edge)

  if i > 0 { ring_has_all_or_none(links, ignored, chain, ring, i - 1) }
}

proof fn ring_edge_is_fused(map: Mapping, ring: [Int], edge: Int) {
  require is_ring(map.links, ring), ring.has(edge)
  claim 0 <= edge < map.links.size and map.edge_homes[edge].fate is :fused(_)
  claim rules.uses_in_spurs(map.spur_chains, edge) == 0

  home = map.edge_homes[edge]
  match home.fate {
    :trimmed(number) => {
      spur = map.spur_chains[number]
      outermost = if spur.starts_at_root { spur.chain.pieces.size - 1 } else { 0 }
      ring_has_all_or_none(map.links, [], spur.chain, ring, home.index)
      ring_has_all_or_none(map.links, [], spur.chain, ring, outermost)
    }
    :fused(_) => {}
  }
}
