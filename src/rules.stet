// The definitions that the claims are written in. None of this is compiled, and it calls none of
// the code that it judges.

import ./chains { Chain }
import ./division { Division, Options }
import ./network { Direction, Edge, Link }
import ./passages { Meeting, Passage, Step }
import ./spurs { SpurChain }

spec fn tail(links: [Link], step: Step) -> Int {
  if step.is_reversed { links[step.edge].to } else { links[step.edge].from }
}

spec fn head(links: [Link], step: Step) -> Int {
  if step.is_reversed { links[step.edge].from } else { links[step.edge].to }
}

spec fn leaves(links: [Link], step: Step, node: Int) -> Bool {
  step.edge < links.size and tail(links, step) == node
}

// A junction counts as listing every step.
spec fn lists(meeting: Meeting, edge: Int, is_reversed: Bool) -> Bool {
  match meeting {
    :isolated => false
    :dead_end(a) => a.edge == edge and a.is_reversed == is_reversed
    :pair(a, b) => (a.edge == edge and a.is_reversed == is_reversed)
      or (b.edge == edge and b.is_reversed == is_reversed)
    :junction => true
  }
}

pub spec fn lists_only_exits(links: [Link], is_trimmed: [Bool], meetings: [Meeting]) -> Bool {
  is_trimmed.size == links.size and every node, meeting in meetings {
    match meeting {
      :isolated | :junction => true
      :dead_end(a) => leaves(links, a, node) and not is_trimmed[a.edge]
      :pair(a, b) => leaves(links, a, node)
        and leaves(links, b, node)
        and not is_trimmed[a.edge]
        and not is_trimmed[b.edge]
    }
  }
}

pub spec fn lists_both_ends(meetings: [Meeting], edge: Int, link: Link) -> Bool {
  link.from < meetings.size
    and link.to < meetings.size
    and lists(meetings[link.from], edge, false)
    and lists(meetings[link.to], edge, true)
}

// Just two edges that aren't trimmed meet at the node, and neither is a loop. Either both are
// two-way, or one leads in and the other out.
spec fn passes_through(links: [Link], is_trimmed: [Bool], node: Int, passage: Passage) -> Bool {
  (a, b) = (passage.first, passage.second)
  leaves(links, a, node)
    and leaves(links, b, node)
    and a.edge != b.edge
    and head(links, a) != node
    and head(links, b) != node
    and links[a.edge].direction == links[b.edge].direction
    and (links[a.edge].direction == :two_way or a.is_reversed != b.is_reversed)
    and is_trimmed.size == links.size
    and every edge, link in links {
      is_trimmed[edge]
        or edge == a.edge
        or edge == b.edge
        or (link.from != node and link.to != node)
    }
}

// Only pass-through nodes have passages.
pub spec fn are_passages(links: [Link], is_trimmed: [Bool], passages: [Passage?]) -> Bool {
  every node, found in passages {
    if found is some(passage) { passes_through(links, is_trimmed, node, passage) }
  }
}

pub spec fn has_passage(passages: [Passage?], node: Int) -> Bool {
  0 <= node < passages.size and passages[node] is not none
}

// The step's edge has this direction, and if that's one-way, the step goes with it or against it as
// `is_backward` says.
spec fn goes(links: [Link], step: Step, direction: Direction, is_backward: Bool) -> Bool {
  step.edge < links.size
    and links[step.edge].direction == direction
    and (direction == :two_way or step.is_reversed == is_backward)
}

// The steps all go one way, and each leads to the next through a passage.
pub spec fn is_run(links: [Link], passages: [Passage?], steps: [Step], is_backward: Bool) -> Bool {
  steps.size > 0
    and steps[0].edge < links.size
    and (every step in steps {
      goes(links, step, links[steps[0].edge].direction, is_backward)
    })
    and every i in 1..steps.size {
      head(links, steps[i - 1]) == tail(links, steps[i])
        and has_passage(passages, tail(links, steps[i]))
    }
}

// The chain is an unbroken route that can be traveled as its direction says, and its offsets and
// length are the sums of its edges' lengths.
pub spec fn is_route(links: [Link], chain: Chain) -> Bool {
  pieces = chain.pieces
  pieces.size > 0
    and (every piece in pieces {
      goes(links, piece.step, chain.direction, false)
        and piece.from == tail(links, piece.step)
        and piece.end == piece.start + links[piece.step.edge].length
    })
    and (every i in 1..pieces.size {
      pieces[i].from == head(links, pieces[i - 1].step) and pieces[i].start == pieces[i - 1].end
    })
    and pieces[0].from == chain.from
    and pieces[0].start == 0
    and head(links, pieces[pieces.size - 1].step) == chain.to
    and pieces[pieces.size - 1].end == chain.length
}

// Every node inside the chain has a passage.
pub spec fn only_passes(passages: [Passage?], chain: Chain) -> Bool {
  every i in 1..chain.pieces.size { has_passage(passages, chain.pieces[i].from) }
}

pub spec fn uses_in_steps(steps: [Step], edge: Int) -> Int {
  steps.count(step => step.edge == edge)
}

pub spec fn uses_in_chain(chain: Chain, edge: Int) -> Int {
  chain.pieces.count(piece => piece.step.edge == edge)
}

pub spec fn uses_in_chains(chains: [Chain], edge: Int) -> Int {
  chains.sum(chain => uses_in_chain(chain, edge))
}

pub spec fn uses_in_spurs(spurs: [SpurChain], edge: Int) -> Int {
  spurs.sum(spur => uses_in_chain(spur.chain, edge))
}

// Every edge is in exactly one chain or one spur, and those are routes.
pub spec fn is_division(links: [Link], chains: [Chain], spurs: [SpurChain]) -> Bool {
  (every edge in 0..links.size {
    uses_in_chains(chains, edge) + uses_in_spurs(spurs, edge) == 1
  })
    and (every chain in chains { is_route(links, chain) })
    and every spur in spurs { is_route(links, spur.chain) }
}

pub spec fn only_touches(links: [Link], node: Int, only: Int) -> Bool {
  every edge, link in links { (link.from == node or link.to == node) == (edge == only) }
}

// Just one edge of the original network touches the node, and it isn't a loop.
pub spec fn is_dead_end(links: [Link], node: Int) -> Bool {
  any only in 0..links.size {
    only_touches(links, node, only) and links[only].from != links[only].to
  }
}

// How many edge ends meet at the node. A loop has both of its ends there.
pub spec fn degree(links: [Link], node: Int) -> Int {
  links.sum(link => Int(link.from == node) + Int(link.to == node))
}

pub spec fn fewest_ends(meeting: Meeting) -> Int {
  match meeting {
    :isolated => 0
    :dead_end(_) => 1
    :pair(_, _) => 2
    :junction => 3
  }
}

// The node is a pass-through node of the original network.
pub spec fn is_pass_through(links: [Link], node: Int) -> Bool {
  any passage: Passage {
    passes_through(links, List.filled(links.size, false), node, passage)
  }
}

// The node isn't protected. Nor is it a junction or a change of direction, unless the caller asked
// for former junctions to be fused.
pub spec fn may_go(links: [Link], options: Options, node: Int) -> Bool {
  not options.protected.has(node)
    and (options.fuse_after_trimming or is_pass_through(links, node) or is_dead_end(links, node))
}

pub spec fn inner_nodes_may_go(links: [Link], options: Options, chain: Chain) -> Bool {
  every i in 1..chain.pieces.size { may_go(links, options, chain.pieces[i].from) }
}

// The spur is short and leads from a junction to a dead end, and none of its nodes is protected.
pub spec fn may_be_trimmed(links: [Link], options: Options, spur: SpurChain) -> Bool {
  chain = spur.chain
  chain.length < options.trim_shorter_than
    and degree(links, if spur.starts_at_root { chain.from } else { chain.to }) >= 3
    and is_dead_end(links, if spur.starts_at_root { chain.to } else { chain.from })
    and not options.protected.has(chain.from)
    and not options.protected.has(chain.to)
    and every i in 1..chain.pieces.size {
      not options.protected.has(chain.pieces[i].from)
        and is_pass_through(links, chain.pieces[i].from)
    }
}

pub spec fn is_inside(chain: Chain, node: Int) -> Bool {
  any i in 1..chain.pieces.size { chain.pieces[i].from == node }
}

// The node is inside a chain, or is on a spur and isn't its root.
pub spec fn is_swallowed(division: Division, node: Int) -> Bool {
  (any chain in division.chains { is_inside(chain, node) }) or any spur in division.spurs {
    is_inside(spur.chain, node)
      or node == if spur.starts_at_root { spur.chain.to } else { spur.chain.from }
  }
}

// The links are these edges without their data.
pub spec fn are_links_of<Data: Owned>(links: [Link], edges: [Edge<Data>]) -> Bool {
  links.size == edges.size and every i, link in links {
    link.from == edges[i].from
      and link.to == edges[i].to
      and link.length == edges[i].length
      and link.direction == edges[i].direction
  }
}
