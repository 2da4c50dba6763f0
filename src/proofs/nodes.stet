// What a Mapping's table of nodes holds. The heart of it is that a node which is inside a chain or
// on a spur is nowhere else but on its twin, since all of its edges are accounted for there.

part of mapping

spec fn is_kept(homes: [NodeHome], node: Int) -> Bool {
  0 <= node < homes.size and homes[node] is :kept(_)
}

spec fn is_removed(homes: [NodeHome], node: Int, exit: Step) -> Bool {
  0 <= node < homes.size and homes[node] == :removed(exit)
}

// The step by which the chain, or else its lower-numbered twin, leaves a node inside it.
spec fn exit_at(links: [Link], chain: Chain, is_first: Bool, i: Int) -> Step {
  if not 1 <= i < chain.pieces.size { return Step { edge: 0, is_reversed: false } }
  if is_first {
    chain.pieces[i].step
  } else {
    invariants.step_back(links, chain.pieces[i - 1].step)
  }
}

// Likewise for a spur's tip.
spec fn exit_at_tip(links: [Link], spur: SpurChain, is_first: Bool) -> Step {
  if is_first {
    step_from_tip(spur)
  } else {
    rules.undone(invariants.step_back(links, step_from_tip(spur)))
  }
}

spec fn inner_nodes_are_removed(
  links: [Link],
  homes: [NodeHome],
  chain: Chain,
  is_first: Bool,
) -> Bool {
  every i in 1..chain.pieces.size {
    is_removed(homes, chain.pieces[i].from, exit_at(links, chain, is_first, i))
  }
}

// The ends of chains are kept, and just the nodes that are inside a chain or out on a spur aren't.
spec fn nodes_are_housed(
  links: [Link],
  edge_homes: [EdgeHome],
  homes: [NodeHome],
  chains: [Chain],
  spurs: [SpurChain],
) -> Bool {
  (every number, chain in chains {
    inner_nodes_are_removed(links, homes, chain, comes_first(links, edge_homes, chain, number))
      and is_kept(homes, chain.from)
      and is_kept(homes, chain.to)
  })
    and (every number, spur in spurs {
      root = rules.root_of(spur)
      is_first = comes_first(links, edge_homes, spur.chain, number)
      inner_nodes_are_removed(links, homes, spur.chain, is_first)
        and is_removed(homes, rules.tip_of(spur), exit_at_tip(links, spur, is_first))
        and (is_kept(homes, root) or any chain in chains { invariants.is_inside(chain, root) })
    })
    and every node, home in homes {
      home is :kept(_) or invariants.is_swallowed(chains, spurs, node)
    }
}

// The nodes that are kept and their new numbers match one to one.
spec fn nodes_are_numbered(homes: [NodeHome], original_nodes: [Size]) -> Bool {
  (every node, home in homes {
    if home is :kept(number) { original_nodes.get(number) == node }
  })
    and every number, node in original_nodes {
      node < homes.size and homes[node] is :kept(found) and found == number
    }
}

spec fn step_from_tip(spur: SpurChain) -> Step {
  piece = (if spur.starts_at_root { spur.chain.pieces.last() } else { spur.chain.pieces.first() })
    else return Step { edge: 0, is_reversed: false }
  if spur.starts_at_root { rules.undone(piece.step) } else { piece.step }
}

// The node is inside the chain, which leaves it by this step.
spec fn exits_by(chain: Chain, node: Int, step: Step) -> Bool {
  any i in 1..chain.pieces.size {
    chain.pieces[i].from == node and chain.pieces[i].step == step
  }
}

spec fn exits_spur_by(spur: SpurChain, node: Int, step: Step) -> Bool {
  exits_by(spur.chain, node, step) or (node == rules.tip_of(spur) and step == step_from_tip(spur))
}

// The step is the way out of the node on the first chain or spur that has it.
spec fn is_exit(division: Division, node: Int, step: Step) -> Bool {
  (any number in 0..division.chains.size { is_chain_exit(division.chains, number, node, step) })
    or any number in 0..division.spurs.size { is_spur_exit(division.spurs, number, node, step) }
}

spec fn is_chain_exit(chains: [Chain], number: Int, node: Int, step: Step) -> Bool {
  0 <= number < chains.size
    and exits_by(chains[number], node, step)
    and every lower in 0..number { not invariants.is_inside(chains[lower], node) }
}

spec fn is_spur_exit(spurs: [SpurChain], number: Int, node: Int, step: Step) -> Bool {
  0 <= number < spurs.size
    and exits_spur_by(spurs[number], node, step)
    and every lower in 0..number { not invariants.is_out_on(spurs[lower], node) }
}

// All that the lemmas below know.
spec fn is_laid_out(links: [Link], chains: [Chain], spurs: [SpurChain], homes: [EdgeHome]) -> Bool {
  rules.is_division(links, chains, spurs)
    and invariants.meet_only_at_ends(links, chains, spurs)
    and invariants.keeps_roads_whole(links, chains, spurs)
    and homes.size == links.size
    and edges_are_housed(homes, chains, spurs)
}

// A step along the chain that leaves the node which is `at` pieces along it.
spec fn step_from(chain: Chain, at: Int) -> Step {
  if chain.pieces.get(at) is some(piece) { return piece.step }
  last = chain.pieces.last() else return Step { edge: 0, is_reversed: false }
  rules.undone(last.step)
}

// Only the edges of a spur and its twin touch its nodes, apart from its root.
proof fn spur_has_its_nodes(
  links: [Link],
  division: Division,
  homes: [EdgeHome],
  number: Int,
  node: Int,
  step: Step,
) {
  require is_laid_out(links, division.chains, division.spurs, homes),
    0 <= number < division.spurs.size
  require invariants.leaves(links, step, node)

  spec spur = division.spurs[number]

  require invariants.is_out_on(spur, node)

  claim homes[step.edge].fate is :trimmed(found)
    and (found == number
      or (spur.chain.twin is not none and found == twin_number(links, homes, spur.chain)))

  spur_has_its_twin(links, division.chains, division.spurs, homes, number)
  prove any piece in spur.chain.pieces { rules.same_road(links, piece.step.edge, step.edge) }
}

// A node that's inside a chain is nowhere else on any chain, except at the same place on its twin.
proof fn chain_has_its_node(
  links: [Link],
  division: Division,
  homes: [EdgeHome],
  number: Int,
  i: Int,
  other: Int,
  at: Int,
) {
  require is_laid_out(links, division.chains, division.spurs, homes)
  require 0 <= number < division.chains.size, 0 <= other < division.chains.size

  spec chain = division.chains[number]
  spec found = division.chains[other]

  require 1 <= i < chain.pieces.size, 0 <= at <= found.pieces.size
  require invariants.node_at(found, at) == chain.pieces[i].from

  claim (other == number and at == i)
    or (chain.twin is not none
      and other == twin_number(links, homes, chain)
      and at == chain.pieces.size - i)

  index = min(at, found.pieces.size - 1)
  step = step_from(found, at)
  prove invariants.leaves(links, step, chain.pieces[i].from)
  prove homes[step.edge].fate == :fused(other) and homes[step.edge].index == index
  counts_chain(division.chains, other, other, step.edge)
  counts_piece(found, index, index)
  prove rules.only_joins(
    links,
    division.spurs,
    chain.pieces[i].from,
    chain.pieces[i - 1].step,
    chain.pieces[i].step,
  )
  chain_has_its_twin(links, division.chains, division.spurs, homes, number)
}

// Where a chain's node is, only it or its twin can have removed it.
proof fn exit_from_chain(
  links: [Link],
  division: Division,
  homes: [EdgeHome],
  number: Int,
  at: Int,
  exit: Step,
) {
  require is_laid_out(links, division.chains, division.spurs, homes),
    0 <= number < division.chains.size

  spec chain = division.chains[number]

  require 0 <= at <= chain.pieces.size

  spec node = invariants.node_at(chain, at)
  spec is_right = 0 < at < chain.pieces.size
    and exit == exit_at(links, chain, comes_first(links, homes, chain, number), at)
  claim if is_exit(division, node, exit) { is_right }

  step = step_from(chain, at)
  prove every other, spur in division.spurs { not exits_spur_by(spur, node, exit) } by {
    if exits_spur_by(spur, node, exit) {
      spur_has_its_nodes(links, division, homes, other, node, step)
    }
  }

  prove every other, through in division.chains {
    every i in 1..through.pieces.size {
      if through.pieces[i].from == node
          and through.pieces[i].step == exit
          and is_chain_exit(division.chains, other, node, exit) {
        is_right
      }
    }
  } by {
    chain_has_its_node(links, division, homes, other, i, number, at)
    chain_has_its_twin(links, division.chains, division.spurs, homes, other)
    if through.twin is not none {
      twin = twin_number(links, homes, through)
      prove other < twin
    }
  }
}

// A spur passes each of its nodes once.
proof fn spur_has_no_repeat(
  links: [Link],
  division: Division,
  homes: [EdgeHome],
  number: Int,
  at: Int,
) {
  require is_laid_out(links, division.chains, division.spurs, homes),
    0 <= number < division.spurs.size

  spec spur = division.spurs[number]
  spec chain = spur.chain

  require 0 <= at <= chain.pieces.size

  spec node = invariants.node_at(chain, at)
  claim every i in 1..chain.pieces.size {
    if chain.pieces[i].from == node { i == at }
  }

  claim if node == rules.tip_of(spur) {
    at == if spur.starts_at_root { chain.pieces.size } else { 0 }
  }

  step = step_from(chain, at)
  prove invariants.leaves(links, step, node)
    and homes[step.edge].fate == :trimmed(number)
    and homes[step.edge].index == min(at, chain.pieces.size - 1)
  spur_has_its_twin(links, division.chains, division.spurs, homes, number)
  prove every piece in chain.pieces {
    if rules.same_road(links, piece.step.edge, step.edge) { piece.step.edge == step.edge }
  }
}

// Likewise for a spur's nodes, except that its root may be inside a chain.
proof fn exit_from_spur(
  links: [Link],
  division: Division,
  homes: [EdgeHome],
  number: Int,
  at: Int,
  exit: Step,
) {
  require is_laid_out(links, division.chains, division.spurs, homes),
    0 <= number < division.spurs.size

  spec spur = division.spurs[number]
  spec chain = spur.chain

  require 0 <= at <= chain.pieces.size

  spec node = invariants.node_at(chain, at)
  spec is_first = comes_first(links, homes, chain, number)

  require is_exit(division, node, exit)

  spec is_right = if 0 < at < chain.pieces.size {
    exit == exit_at(links, chain, is_first, at)
  } else if (at == 0) == spur.starts_at_root {
    any through in division.chains { invariants.is_inside(through, node) }
  } else {
    exit == exit_at_tip(links, spur, is_first)
  }

  claim is_right

  step = step_from(chain, at)
  prove invariants.leaves(links, step, node) and homes[step.edge].fate == :trimmed(number)
  spur_has_no_repeat(links, division, homes, number, at)
  spur_has_its_twin(links, division.chains, division.spurs, homes, number)
  prove every other in 0..division.spurs.size {
    if is_spur_exit(division.spurs, other, node, exit) { is_right }
  } by {
    spur_has_its_nodes(links, division, homes, other, node, step)
    spur_has_its_twin(links, division.chains, division.spurs, homes, other)
    if chain.twin is not none {
      twin = twin_number(links, homes, chain)
      prove other == number or other == twin
      prove invariants.node_at(division.spurs[twin].chain, chain.pieces.size - at) == node
      spur_has_no_repeat(links, division, homes, twin, chain.pieces.size - at)
      prove invariants.is_out_on(spur, node) and invariants.is_out_on(division.spurs[twin], node)
      prove other == min(number, twin)
    }
  }

  if invariants.is_out_on(spur, node) {
    prove every other, through in division.chains { not exits_by(through, node, exit) } by {
      if exits_by(through, node, exit) {
        spur_has_its_nodes(links, division, homes, number, node, exit)
      }
    }
  }
}

// The nodes that were marked, in any order, are housed as they should be.
proof fn marks_match_pieces(
  links: [Link],
  division: Division,
  edge_homes: [EdgeHome],
  homes: [NodeHome],
) {
  require is_laid_out(links, division.chains, division.spurs, edge_homes),
    invariants.ends_within(links, homes.size)
  require every node, home in homes { is_marked(division, node, home) }
  claim nodes_are_housed(links, edge_homes, homes, division.chains, division.spurs)

  prove every number, chain in division.chains {
    inner_nodes_are_removed(links, homes, chain, comes_first(links, edge_homes, chain, number))
      and is_kept(homes, chain.from)
      and is_kept(homes, chain.to)
  } by {
    prove every at in 0..=chain.pieces.size {
      node = invariants.node_at(chain, at)
      if 0 < at < chain.pieces.size {
        is_removed(
          homes,
          node,
          exit_at(links, chain, comes_first(links, edge_homes, chain, number), at),
        )
      } else {
        is_kept(homes, node)
      }
    } by {
      if homes[invariants.node_at(chain, at)] is :removed(exit) {
        exit_from_chain(links, division, edge_homes, number, at, exit)
      }
    }
  }

  prove every number, spur in division.spurs {
    inner_nodes_are_removed(
      links,
      homes,
      spur.chain,
      comes_first(links, edge_homes, spur.chain, number),
    )
  } by {
    prove every at in 1..spur.chain.pieces.size {
      is_removed(
        homes,
        spur.chain.pieces[at].from,
        exit_at(links, spur.chain, comes_first(links, edge_homes, spur.chain, number), at),
      )
    } by {
      if homes[spur.chain.pieces[at].from] is :removed(exit) {
        exit_from_spur(links, division, edge_homes, number, at, exit)
      }
    }
  }

  prove every number, spur in division.spurs {
    is_removed(
      homes,
      rules.tip_of(spur),
      exit_at_tip(links, spur, comes_first(links, edge_homes, spur.chain, number)),
    )
  } by {
    at = if spur.starts_at_root { spur.chain.pieces.size } else { 0 }
    if homes[rules.tip_of(spur)] is :removed(exit) {
      exit_from_spur(links, division, edge_homes, number, at, exit)
    }
  }

  prove every number, spur in division.spurs {
    is_kept(homes, rules.root_of(spur))
      or any chain in division.chains { invariants.is_inside(chain, rules.root_of(spur)) }
  } by {
    at = if spur.starts_at_root { 0 } else { spur.chain.pieces.size }
    if homes[rules.root_of(spur)] is :removed(exit) {
      exit_from_spur(links, division, edge_homes, number, at, exit)
    }
  }
}

// A node is marked as removed just if it's swallowed, and then with a step that leaves it.
spec fn is_marked(division: Division, node: Int, home: NodeHome) -> Bool {
  match home {
    :kept(_) => not invariants.is_swallowed(division.chains, division.spurs, node)
    :removed(exit) => is_exit(division, node, exit)
  }
}

proof fn removed_node_has_an_exit(map: Mapping, node: Int) {
  claim if map.node_homes.get(node) is some(:removed(exit)) {
    invariants.leaves(map.links, exit, node)
  }
}
