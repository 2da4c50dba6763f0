// What a Mapping's table of nodes holds. The heart of it is that a node which is inside a chain or
// on a spur is nowhere else, since all of its edges are accounted for there.

part of mapping

spec fn is_kept(homes: [NodeHome], node: Int) -> Bool {
  0 <= node < homes.size and homes[node] is :kept(_)
}

spec fn is_removed(homes: [NodeHome], node: Int, exit: Step) -> Bool {
  0 <= node < homes.size and homes[node] == :removed(exit)
}

spec fn inner_nodes_are_removed(homes: [NodeHome], chain: Chain) -> Bool {
  every i in 1..chain.pieces.size {
    is_removed(homes, chain.pieces[i].from, chain.pieces[i].step)
  }
}

// The ends of chains are kept, and just the nodes that are inside a chain or out on a spur aren't.
spec fn nodes_are_housed(homes: [NodeHome], chains: [Chain], spurs: [SpurChain]) -> Bool {
  (every chain in chains {
    inner_nodes_are_removed(homes, chain)
      and is_kept(homes, chain.from)
      and is_kept(homes, chain.to)
  })
    and (every spur in spurs {
      root = rules.root_of(spur)
      inner_nodes_are_removed(homes, spur.chain)
        and is_removed(homes, rules.tip_of(spur), step_from_tip(spur))
        and (is_kept(homes, root) or any chain in chains { rules.is_inside(chain, root) })
    })
    and every node, home in homes { home is :kept(_) or rules.is_swallowed(chains, spurs, node) }
}

// The nodes that are kept and their new numbers match one to one.
spec fn nodes_are_numbered(homes: [NodeHome], original_nodes: [Size]) -> Bool {
  (every node, home in homes {
    if home is :kept(number) { original_nodes.get(number) == node }
  })
    and every number, node in original_nodes {
      node < homes.size and homes[node] is :kept(found) and found == number
    }
}

spec fn step_from_tip(spur: SpurChain) -> Step {
  piece = (if spur.starts_at_root { spur.chain.pieces.last() } else { spur.chain.pieces.first() })
    else return Step { edge: 0, is_reversed: false }
  if spur.starts_at_root { rules.undone(piece.step) } else { piece.step }
}

// The node is inside the chain, which leaves it by this step.
spec fn exits_by(chain: Chain, node: Int, step: Step) -> Bool {
  any i in 1..chain.pieces.size {
    chain.pieces[i].from == node and chain.pieces[i].step == step
  }
}

spec fn exits_spur_by(spur: SpurChain, node: Int, step: Step) -> Bool {
  exits_by(spur.chain, node, step) or (node == rules.tip_of(spur) and step == step_from_tip(spur))
}

spec fn is_exit(division: Division, node: Int, step: Step) -> Bool {
  (any chain in division.chains { exits_by(chain, node, step) })
    or any spur in division.spurs { exits_spur_by(spur, node, step) }
}

// All that the lemmas below know.
spec fn is_laid_out(links: [Link], division: Division, homes: [EdgeHome]) -> Bool {
  rules.is_division(links, division.chains, division.spurs)
    and rules.meet_only_at_ends(links, division.chains, division.spurs)
    and homes.size == links.size
    and edges_are_housed(homes, division.chains, division.spurs)
}

// Only a spur's own edges touch its nodes, apart from its root.
proof fn spur_has_its_nodes(
  links: [Link],
  division: Division,
  homes: [EdgeHome],
  number: Int,
  node: Int,
  step: Step,
) {
  require is_laid_out(links, division, homes), 0 <= number < division.spurs.size
  require rules.leaves(links, step, node)

  spec spur = division.spurs[number]

  require rules.is_inside(spur.chain, node) or node == rules.tip_of(spur)

  claim homes[step.edge].fate == :trimmed(number)
}

// The fused edges at a node inside a chain are the pieces on either side of it.
proof fn chain_has_its_node(
  links: [Link],
  division: Division,
  homes: [EdgeHome],
  number: Int,
  i: Int,
  step: Step,
) {
  require is_laid_out(links, division, homes), 0 <= number < division.chains.size

  spec pieces = division.chains[number].pieces

  require 1 <= i < pieces.size, rules.leaves(links, step, pieces[i].from)
  require homes[step.edge].fate is :fused(_)

  claim step == pieces[i].step or step == rules.undone(pieces[i - 1].step)

  if homes[step.edge].fate is :fused(other) {
    counts_chain(division.chains, other, other, step.edge)
    counts_piece(division.chains[other], homes[step.edge].index, homes[step.edge].index)
  }
}

// Where a chain's node is, it's the only thing that can have removed it.
proof fn exit_from_chain(
  links: [Link],
  division: Division,
  homes: [EdgeHome],
  number: Int,
  at: Int,
  exit: Step,
) {
  require is_laid_out(links, division, homes), 0 <= number < division.chains.size

  spec chain = division.chains[number]

  require 0 <= at <= chain.pieces.size

  spec node = rules.node_at(chain, at)
  claim if is_exit(division, node, exit) {
    0 < at < chain.pieces.size and exit == chain.pieces[at].step
  }

  index = min(at, chain.pieces.size - 1)
  step = if index == at { chain.pieces[index].step } else { rules.undone(chain.pieces[index].step) }
  prove every other, spur in division.spurs { not exits_spur_by(spur, node, exit) } by {
    if exits_spur_by(spur, node, exit) {
      spur_has_its_nodes(links, division, homes, other, node, step)
    }
  }

  prove every other, through in division.chains {
    every i in 1..through.pieces.size {
      if through.pieces[i].from == node { other == number and i == at }
    }
  } by {
    if through.pieces[i].from == node { chain_has_its_node(links, division, homes, other, i, step) }
  }
}

// Likewise for a spur's nodes, except that its root may be inside a chain.
proof fn exit_from_spur(
  links: [Link],
  division: Division,
  homes: [EdgeHome],
  number: Int,
  at: Int,
  exit: Step,
) {
  require is_laid_out(links, division, homes), 0 <= number < division.spurs.size

  spec spur = division.spurs[number]
  spec chain = spur.chain

  require 0 <= at <= chain.pieces.size

  spec node = rules.node_at(chain, at)

  require is_exit(division, node, exit)

  claim if 0 < at < chain.pieces.size {
    exit == chain.pieces[at].step
  } else if (at == 0) == spur.starts_at_root {
    any through in division.chains { rules.is_inside(through, node) }
  } else {
    exit == step_from_tip(spur)
  }

  index = min(at, chain.pieces.size - 1)
  step = if index == at { chain.pieces[index].step } else { rules.undone(chain.pieces[index].step) }
  prove rules.leaves(links, step, node)
    and homes[step.edge].fate == :trimmed(number)
    and homes[step.edge].index == index
  prove every other, found in division.spurs {
    if exits_spur_by(found, node, exit) { other == number }
  } by {
    spur_has_its_nodes(links, division, homes, other, node, step)
  }

  prove every i in 1..chain.pieces.size {
    if chain.pieces[i].from == node { i == at }
  }

  prove if node == rules.tip_of(spur) {
    at == if spur.starts_at_root { chain.pieces.size } else { 0 }
  }

  if rules.is_inside(chain, node) or node == rules.tip_of(spur) {
    prove every other, through in division.chains { not exits_by(through, node, exit) } by {
      if exits_by(through, node, exit) {
        spur_has_its_nodes(links, division, homes, number, node, exit)
      }
    }
  }
}

// The nodes that were marked, in any order, are housed as they should be.
proof fn marks_match_pieces(
  links: [Link],
  division: Division,
  edge_homes: [EdgeHome],
  homes: [NodeHome],
) {
  require is_laid_out(links, division, edge_homes), rules.ends_within(links, homes.size)
  require every node, home in homes { is_marked(division, node, home) }
  claim nodes_are_housed(homes, division.chains, division.spurs)

  prove every number, chain in division.chains {
    inner_nodes_are_removed(homes, chain)
      and is_kept(homes, chain.from)
      and is_kept(homes, chain.to)
  } by {
    prove every at in 0..=chain.pieces.size {
      node = rules.node_at(chain, at)
      if 0 < at < chain.pieces.size {
        is_removed(homes, node, chain.pieces[at].step)
      } else {
        is_kept(homes, node)
      }
    } by {
      if homes[rules.node_at(chain, at)] is :removed(exit) {
        exit_from_chain(links, division, edge_homes, number, at, exit)
      }
    }

    prove is_kept(homes, rules.node_at(chain, 0))
      and is_kept(homes, rules.node_at(chain, chain.pieces.size))
  }

  prove every number, spur in division.spurs { inner_nodes_are_removed(homes, spur.chain) } by {
    prove every at in 1..spur.chain.pieces.size {
      is_removed(homes, spur.chain.pieces[at].from, spur.chain.pieces[at].step)
    } by {
      if homes[spur.chain.pieces[at].from] is :removed(exit) {
        exit_from_spur(links, division, edge_homes, number, at, exit)
      }
    }
  }

  prove every number, spur in division.spurs {
    is_removed(homes, rules.tip_of(spur), step_from_tip(spur))
  } by {
    at = if spur.starts_at_root { spur.chain.pieces.size } else { 0 }
    if homes[rules.tip_of(spur)] is :removed(exit) {
      exit_from_spur(links, division, edge_homes, number, at, exit)
    }
  }

  prove every number, spur in division.spurs {
    is_kept(homes, rules.root_of(spur))
      or any chain in division.chains { rules.is_inside(chain, rules.root_of(spur)) }
  } by {
    at = if spur.starts_at_root { 0 } else { spur.chain.pieces.size }
    if homes[rules.root_of(spur)] is :removed(exit) {
      exit_from_spur(links, division, edge_homes, number, at, exit)
    }
  }
}

// A node is marked as removed just if it's swallowed, and then with a step that leaves it.
spec fn is_marked(division: Division, node: Int, home: NodeHome) -> Bool {
  match home {
    :kept(_) => not rules.is_swallowed(division.chains, division.spurs, node)
    :removed(exit) => is_exit(division, node, exit)
  }
}

proof fn removed_node_has_an_exit(map: Mapping, node: Int) {
  claim if map.node_homes.get(node) is some(:removed(exit)) { rules.leaves(map.links, exit, node) }
}
