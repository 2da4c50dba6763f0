// Where a spur's edges and its root are. Its chain may point either way, but a user sees its edges
// in order from the root.

part of mapping

// `numbers` are the spur's edges, from its root.
spec fn lists_from_root(spur: SpurChain, numbers: [Int]) -> Bool {
  pieces = spur.chain.pieces
  numbers.size == pieces.size and every i, edge in numbers {
    edge == pieces[if spur.starts_at_root { i } else { pieces.size - 1 - i }].step.edge
  }
}

// Where the first few edges from the root lead, and how long they are.
proof fn follow_spur(
  edges: [Edge<Int>],
  links: [Link],
  spur: SpurChain,
  numbers: [Int],
  count: Int,
) {
  require rules.are_links_of(links, edges), rules.is_route(links, spur.chain)
  require lists_from_root(spur, numbers), 0 <= count <= numbers.size
  decreases count

  spec at = if spur.starts_at_root { count } else { numbers.size - count }
  spec offset = invariants.offset_at(spur.chain, at)
  claim node_after(edges, rules.root_of(spur), numbers[..count])
    == invariants.node_at(spur.chain, at)
  claim length_along(edges, numbers[..count])
    == if spur.starts_at_root { offset } else { spur.chain.length - offset }

  if count > 0 { follow_spur(edges, links, spur, numbers, count - 1) }
}

// No edge of a spur is a loop.
proof fn spur_has_no_loop(links: [Link], options: Options, spur: SpurChain, index: Int) {
  require rules.is_route(links, spur.chain), rules.may_be_trimmed(links, options, spur)
  require invariants.twins_match(links), 0 <= index < spur.chain.pieces.size

  spec link = links[spur.chain.pieces[index].step.edge]
  claim link.from != link.to
}

// Each of a spur's nodes is unprotected, and each but the root is gone.
proof fn spur_node_is_gone(map: Mapping, options: Options, number: Int, at: Int) {
  require 0 <= number < map.spur_chains.size

  spec spur = map.spur_chains[number]

  require rules.may_be_trimmed(map.links, options, spur), 0 <= at <= spur.chain.pieces.size

  spec node = invariants.node_at(spur.chain, at)
  claim 0 <= node < map.node_homes.size and not options.protected.has(node)
  claim map.node_homes[node] is :removed(_)
    or at == if spur.starts_at_root { 0 } else { spur.chain.pieces.size }
}

// A root that was fused away is where its exit begins.
proof fn root_has_its_position(map: Mapping, number: Int) {
  require 0 <= number < map.spur_chains.size

  spec spur = map.spur_chains[number]
  spec root = rules.root_of(spur)
  claim map.simplified_position(:node(root)) == :kept(map.root_position(spur))

  root_exit(map, number)
}

proof fn root_exit(map: Mapping, number: Int) {
  require 0 <= number < map.spur_chains.size

  spec root = rules.root_of(map.spur_chains[number])
  spec is_piece = if map.node_homes.get(root) is some(:removed(exit)) {
    map.edge_homes.get(exit.edge) is some(home)
      and home.fate is :fused(fused)
      and map.chains[fused].pieces[home.index].step == exit
  }

  claim is_piece

  prove every fused, chain in map.chains {
    every at in 1..chain.pieces.size {
      if chain.pieces[at].from == root { is_piece }
    }
  } by {
    inner_node_exit(map, fused, at)
  }
}
