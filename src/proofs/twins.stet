// Where a Mapping keeps the twin of a chain. Some chain mirrors it, and since each edge has one
// home, that's the one in which its edges' twins are housed.

part of mapping

spec fn number_of(fate: EdgeFate) -> Int {
  match fate {
    :fused(number) | :trimmed(number) => number
  }
}

// The number of the chain or spur that has the twin of this chain's first edge.
spec fn twin_number(links: [Link], homes: [EdgeHome], chain: Chain) -> Int {
  first = chain.pieces.first() else return -1
  home = homes.get(rules.partner(links, first.step.edge)) else return -1
  number_of(home.fate)
}

// The chain has no twin, or a higher-numbered one.
spec fn comes_first(links: [Link], homes: [EdgeHome], chain: Chain, number: Int) -> Bool {
  chain.twin is none or number < twin_number(links, homes, chain)
}

// Chains that mirror each other have the same nodes, in opposite order.
spec fn runs_back(links: [Link], a: Chain, b: Chain) -> Bool {
  size = a.pieces.size
  b.pieces.size == size
    and b.twin is not none
    and a.from == b.to
    and a.to == b.from
    and (every i in 0..size {
      rules.partner(links, a.pieces[i].step.edge) == b.pieces[size - 1 - i].step.edge
    })
    and every i in 1..size { a.pieces[i].from == b.pieces[size - i].from }
}

proof fn mirror_runs_back(links: [Link], ignored: [SpurChain], a: Chain, b: Chain) {
  require invariants.twins_match(links), rules.is_route(links, a), rules.is_route(links, b)
  require invariants.mirrors(links, a, b), rules.is_unbranched(links, ignored, a)
  claim runs_back(links, a, b) and a != b

  // A chain that mirrored itself would turn around at its middle.
  size = a.pieces.size
  prove a.pieces[size / 2].step.edge != b.pieces[size / 2].step.edge
}

// `other` is the twin of chain `number`, and the other way around.
spec fn are_twin_chains(
  links: [Link],
  homes: [EdgeHome],
  chains: [Chain],
  number: Int,
  other: Int,
) -> Bool {
  0 <= number < chains.size
    and 0 <= other < chains.size
    and other != number
    and twin_number(links, homes, chains[number]) == other
    and twin_number(links, homes, chains[other]) == number
    and runs_back(links, chains[number], chains[other])
}

spec fn are_twin_spurs(
  links: [Link],
  homes: [EdgeHome],
  spurs: [SpurChain],
  number: Int,
  other: Int,
) -> Bool {
  0 <= number < spurs.size
    and 0 <= other < spurs.size
    and other != number
    and twin_number(links, homes, spurs[number].chain) == other
    and twin_number(links, homes, spurs[other].chain) == number
    and runs_back(links, spurs[number].chain, spurs[other].chain)
    and spurs[number].starts_at_root != spurs[other].starts_at_root
}

proof fn chain_has_its_twin(
  links: [Link],
  chains: [Chain],
  spurs: [SpurChain],
  homes: [EdgeHome],
  number: Int,
) {
  require is_laid_out(links, chains, spurs, homes), 0 <= number < chains.size

  spec chain = chains[number]
  claim chain.twin is none
    or are_twin_chains(links, homes, chains, number, twin_number(links, homes, chain))

  prove chain.twin is none or invariants.has_mirror(links, chains, chain)

  prove every other, found in chains {
    if invariants.mirrors(links, chain, found) {
      are_twin_chains(links, homes, chains, number, other)
    }
  } by {
    mirror_runs_back(links, spurs, chain, found)
  }
}

proof fn spur_has_its_twin(
  links: [Link],
  chains: [Chain],
  spurs: [SpurChain],
  homes: [EdgeHome],
  number: Int,
) {
  require is_laid_out(links, chains, spurs, homes), 0 <= number < spurs.size

  spec spur = spurs[number]
  spec chain = spur.chain
  claim chain.twin is none
    or are_twin_spurs(links, homes, spurs, number, twin_number(links, homes, chain))

  prove chain.twin is none or invariants.has_mirror_spur(links, spurs, spur)

  prove every other, found in spurs {
    if invariants.mirrors(links, chain, found.chain)
        and found.starts_at_root != spur.starts_at_root {
      are_twin_spurs(links, homes, spurs, number, other)
    }
  } by {
    mirror_runs_back(links, [], chain, found.chain)
  }
}

spec fn twin_of(map: Mapping, chain: Chain) -> Int { twin_number(map.links, map.edge_homes, chain) }

proof fn twin_chain(map: Mapping, number: Int) {
  require 0 <= number < map.chains.size

  spec chain = map.chains[number]
  claim chain.twin is none
    or are_twin_chains(map.links, map.edge_homes, map.chains, number, twin_of(map, chain))

  chain_has_its_twin(map.links, map.chains, map.spur_chains, map.edge_homes, number)
}

proof fn twin_spur(map: Mapping, number: Int) {
  require 0 <= number < map.spur_chains.size

  spec chain = map.spur_chains[number].chain
  claim chain.twin is none
    or are_twin_spurs(map.links, map.edge_homes, map.spur_chains, number, twin_of(map, chain))

  spur_has_its_twin(map.links, map.chains, map.spur_chains, map.edge_homes, number)
}

// The exit of a node inside a chain is on that chain or on its twin, whichever comes first.
proof fn inner_node_exit(map: Mapping, number: Int, at: Int) {
  require 0 <= number < map.chains.size

  spec chain = map.chains[number]

  require 0 < at < chain.pieces.size

  spec twin = twin_of(map, chain)
  spec is_first = comes_first(map.links, map.edge_homes, chain, number)
  spec first = if is_first { number } else { twin }
  spec index = if is_first { at } else { chain.pieces.size - at }
  claim chain.twin is none or are_twin_chains(map.links, map.edge_homes, map.chains, number, twin)
  claim is_removed(map.node_homes, chain.pieces[at].from, map.chains[first].pieces[index].step)
  claim map.edge_homes[map.chains[first].pieces[index].step.edge].fate == :fused(first)
  claim map.edge_homes[map.chains[first].pieces[index].step.edge].index == index

  twin_chain(map, number)
}

// Likewise for a node that's out on a spur.
proof fn spur_node_exit(map: Mapping, number: Int, at: Int) {
  require 0 <= number < map.spur_chains.size

  spec spur = map.spur_chains[number]
  spec chain = spur.chain

  require 0 <= at <= chain.pieces.size,
    at != if spur.starts_at_root { 0 } else { chain.pieces.size }

  spec is_first = comes_first(map.links, map.edge_homes, chain, number)
  spec exit = if 0 < at < chain.pieces.size {
    exit_at(map.links, chain, is_first, at)
  } else {
    exit_at_tip(map.links, spur, is_first)
  }

  claim is_removed(map.node_homes, invariants.node_at(chain, at), exit)
  claim map.edge_homes.get(exit.edge) is some(home)
    and home.fate is :trimmed(first)
    and first == if is_first { number } else { twin_of(map, chain) }

  twin_spur(map, number)
}

proof fn inner_node_places(map: Mapping, number: Int, at: Int) {
  require 0 <= number < map.chains.size

  spec chain = map.chains[number]

  require 0 < at < chain.pieces.size

  spec places = map.simplified_places(chain.pieces[at].from)
  spec is_first = comes_first(map.links, map.edge_homes, chain, number)
  claim map.twin_edge(number) == if chain.twin is none { none } else { twin_of(map, chain) }
  claim places.size == if chain.twin is none { 1 } else { 2 }
  claim places[Int(not is_first)] == :kept(:edge(number, chain.pieces[at].start))
  claim twin_of(map, chain) != number or chain.twin is none

  inner_node_exit(map, number, at)
}

proof fn spur_node_places(map: Mapping, number: Int, at: Int) {
  require 0 <= number < map.spur_chains.size

  spec spur = map.spur_chains[number]
  spec chain = spur.chain

  require 0 <= at <= chain.pieces.size,
    at != if spur.starts_at_root { 0 } else { chain.pieces.size }

  spec places = map.simplified_places(invariants.node_at(chain, at))
  spec along = invariants.offset_at(chain, at)
  claim places.size == if chain.twin is none { 1 } else { 2 }
  claim is_on_spur(
    places[Int(not comes_first(map.links, map.edge_homes, chain, number))],
    number,
    if spur.starts_at_root { along } else { chain.length - along },
    :kept(map.root_position(spur)),
  )

  twin_spur(map, number)
}
