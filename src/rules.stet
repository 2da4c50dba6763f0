// The words that the promises to users rest on, so an edit here changes what's proved. walks.stet
// has those about walks, and promises.stet those about a Mapping. None of this is compiled, and it
// calls none of the code that it judges.

import ./chains { Chain }
import ./division { Options }
import ./legs { Leg }
import ./network { Direction, Edge, Link, Network }
import ./passages { Step }
import ./spurs { SpurChain }

// ## Valid input

// The edges end at nodes of the network, and their lengths aren't negative and add up to an Int.
pub spec fn is_valid<Data: Owned>(network: Network<Data>) -> Bool {
  (every edge in network.edges {
    0 <= edge.from < network.node_count and 0 <= edge.to < network.node_count and edge.length >= 0
  }) and network.edges.sum(edge => edge.length) <= Int.max_value()
}

pub spec fn are_nodes(nodes: [Int], node_count: Int) -> Bool {
  every node in nodes { 0 <= node < node_count }
}

// The links are these edges without their data.
pub spec fn are_links_of<Data: Owned>(links: [Link], edges: [Edge<Data>]) -> Bool {
  links.size == edges.size and every i, link in links {
    link.from == edges[i].from
      and link.to == edges[i].to
      and link.length == edges[i].length
      and link.direction == edges[i].direction
  }
}

// ## Steps

// The node that a step leaves.
pub spec fn tail(links: [Link], step: Step) -> Int {
  if step.is_reversed { links[step.edge].to } else { links[step.edge].from }
}

// The node that a step leads to.
pub spec fn head(links: [Link], step: Step) -> Int {
  if step.is_reversed { links[step.edge].from } else { links[step.edge].to }
}

// The same edge, followed the other way.
pub spec fn undone(step: Step) -> Step {
  Step { edge: step.edge, is_reversed: not step.is_reversed }
}

// The step's edge has this direction, and if that's one-way, the step goes with it or against it as
// `is_backward` says. Nobody goes against a twin, since the way back is the other one.
pub spec fn goes(links: [Link], step: Step, direction: Direction, is_backward: Bool) -> Bool {
  step.edge < links.size
    and links[step.edge].direction == direction
    and (direction == :two_way
      or step.is_reversed == (is_backward and not has_twin(links, step.edge)))
}

// ## Twins

// Two one-way edges that run opposite ways between two different nodes, which no other edge joins.
pub spec fn are_twins(links: [Link], a: Int, b: Int) -> Bool {
  are_opposite(links, a, b) and every edge, link in links {
    if (link.from == links[a].from and link.to == links[a].to)
        or (link.from == links[a].to and link.to == links[a].from) {
      edge == a or edge == b
    }
  }
}

pub spec fn are_opposite(links: [Link], a: Int, b: Int) -> Bool {
  0 <= a < links.size
    and 0 <= b < links.size
    and links[a].direction == :one_way
    and links[b].direction == :one_way
    and links[a].from == links[b].to
    and links[a].to == links[b].from
    and links[a].from != links[a].to
}

// Each link names its twin if it has one and the option is on, and otherwise none does.
pub spec fn names_twins(links: [Link], is_on: Bool) -> Bool {
  opaque
  every a, link in links {
    match link.twin {
      some(b) => is_on and are_twins(links, a, b)
      none => not is_on or every b in 0..links.size { not are_twins(links, a, b) }
    }
  }
}

pub spec fn has_twin(links: [Link], edge: Int) -> Bool {
  0 <= edge < links.size and links[edge].twin is not none
}

// The edge's twin, or if it has none, the edge itself.
pub spec fn partner(links: [Link], edge: Int) -> Int {
  if 0 <= edge < links.size and links[edge].twin is some(twin) { twin } else { edge }
}

// `other` is this edge, or its twin.
pub spec fn same_road(links: [Link], edge: Int, other: Int) -> Bool {
  other == edge or other == partner(links, edge)
}

// ## Chains

// The chain is an unbroken route that can be traveled as its direction says, and its offsets and
// length are the sums of its edges' lengths.
pub spec fn is_route(links: [Link], chain: Chain) -> Bool {
  pieces = chain.pieces
  pieces.size > 0
    and (every piece in pieces {
      goes(links, piece.step, chain.direction, false)
        and has_twin(links, piece.step.edge) == (chain.twin is not none)
        and piece.from == tail(links, piece.step)
        and piece.end == piece.start + links[piece.step.edge].length
    })
    and (every i in 1..pieces.size {
      pieces[i].from == head(links, pieces[i - 1].step) and pieces[i].start == pieces[i - 1].end
    })
    and pieces[0].from == chain.from
    and pieces[0].start == 0
    and head(links, pieces[pieces.size - 1].step) == chain.to
    and pieces[pieces.size - 1].end == chain.length
}

// The chain is no longer than any limit that the options set, or else is a single edge.
pub spec fn is_short_enough(options: Options, chain: Chain) -> Bool {
  limit = options.max_fused_length else return true
  chain.length <= limit or chain.pieces.size == 1
}

// Each node inside the chain is some way from both of its ends.
pub spec fn has_clear_ends(chain: Chain) -> Bool {
  every i in 1..chain.pieces.size { 0 < chain.pieces[i].start < chain.length }
}

// ## Each edge has one owner

// Every edge is in exactly one chain or one spur, and those are routes.
pub spec fn is_division(links: [Link], chains: [Chain], spurs: [SpurChain]) -> Bool {
  (every edge in 0..links.size {
    uses_in_chains(chains, edge) + uses_in_spurs(spurs, edge) == 1
  })
    and (every chain in chains { is_route(links, chain) })
    and every spur in spurs { is_route(links, spur.chain) }
}

// How many of the chain's pieces are on this edge.
pub spec fn uses_in_chain(chain: Chain, edge: Int) -> Int {
  chain.pieces.count(piece => piece.step.edge == edge)
}

pub spec fn uses_in_chains(chains: [Chain], edge: Int) -> Int {
  chains.sum(chain => uses_in_chain(chain, edge))
}

pub spec fn uses_in_spurs(spurs: [SpurChain], edge: Int) -> Int {
  spurs.sum(spur => uses_in_chain(spur.chain, edge))
}

// ## Kinds

// The judge finds no change of kind at any node inside the chain.
pub spec fn is_of_one_kind<E>(chain: Chain, judge: fn(Step, Step) -> Bool fails E) -> Bool {
  pieces = chain.pieces
  every i in 1..pieces.size {
    are_alike(chain.direction, pieces[i - 1].step, pieces[i].step, judge)
  }
}

// The judge accepts the turn from `before` to `after`, and the turn back too if that can be made.
pub spec fn are_alike<E>(
  direction: Direction,
  before: Step,
  after: Step,
  judge: fn(Step, Step) -> Bool fails E,
) -> Bool {
  judge(before, after) returns true
    and (direction == :one_way or judge(undone(after), undone(before)) returns true)
}

// ## Nodes that may go

// The node isn't protected, and it's a dead end or a pass-through node. If the caller asks, it's
// enough that trimming leaves it a pass-through node.
pub spec fn may_go(links: [Link], options: Options, spurs: [SpurChain], node: Int) -> Bool {
  not options.protected.has(node)
    and (is_dead_end(links, node)
      or is_pass_through(links, [], node)
      or is_pass_through(links, ignored_spurs(options, spurs), node))
}

// Just one road of the original network touches the node, and it isn't a loop.
pub spec fn is_dead_end(links: [Link], node: Int) -> Bool {
  any only in 0..links.size {
    only_touches(links, node, only) and links[only].from != links[only].to
  }
}

// The edges that touch the node are this one and any twin that it has.
pub spec fn only_touches(links: [Link], node: Int, only: Int) -> Bool {
  every edge, link in links {
    (link.from == node or link.to == node) == same_road(links, only, edge)
  }
}

// The node would be a pass-through node if the `ignored` spurs weren't there.
pub spec fn is_pass_through(links: [Link], ignored: [SpurChain], node: Int) -> Bool {
  any before: Step {
    any after: Step {
      only_joins(links, ignored, node, before, after)
        and uses_in_spurs(ignored, before.edge) == 0
        and uses_in_spurs(ignored, after.edge) == 0
    }
  }
}

// `before` leads into the node and `after` leads out. They're on two roads of one direction,
// neither is a loop, and any other road that touches the node is in the `ignored` spurs.
pub spec fn only_joins(
  links: [Link],
  ignored: [SpurChain],
  node: Int,
  before: Step,
  after: Step,
) -> Bool {
  after.edge < links.size
    and goes(links, before, links[after.edge].direction, false)
    and goes(links, after, links[after.edge].direction, false)
    and not same_road(links, before.edge, after.edge)
    and has_twin(links, before.edge) == has_twin(links, after.edge)
    and head(links, before) == node
    and tail(links, after) == node
    and tail(links, before) != node
    and head(links, after) != node
    and every edge, link in links {
      if link.from == node or link.to == node {
        same_road(links, before.edge, edge)
          or same_road(links, after.edge, edge)
          or uses_in_spurs(ignored, edge) > 0
      }
    }
}

// The spurs whose edges don't count when a node is judged.
pub spec fn ignored_spurs(options: Options, spurs: [SpurChain]) -> [SpurChain] {
  if options.fuse_after_trimming { spurs } else { [] }
}

// No node inside the chain is protected, a junction or a change of direction.
pub spec fn inner_nodes_may_go(
  links: [Link],
  options: Options,
  ignored: [SpurChain],
  chain: Chain,
) -> Bool {
  is_unbranched(links, ignored, chain)
    and every i in 1..chain.pieces.size { not options.protected.has(chain.pieces[i].from) }
}

// Each node inside the chain only joins the pieces on either side of it.
pub spec fn is_unbranched(links: [Link], ignored: [SpurChain], chain: Chain) -> Bool {
  pieces = chain.pieces
  every i in 1..pieces.size {
    only_joins(links, ignored, pieces[i].from, pieces[i - 1].step, pieces[i].step)
  }
}

// ## Spurs

// The spur is short and leads from a junction to a dead end, and none of its nodes is protected.
pub spec fn may_be_trimmed(links: [Link], options: Options, spur: SpurChain) -> Bool {
  chain = spur.chain
  chain.length < options.trim_shorter_than
    and degree(links, root_of(spur)) >= 3
    and is_dead_end(links, tip_of(spur))
    and not options.protected.has(chain.from)
    and not options.protected.has(chain.to)
    and inner_nodes_may_go(links, options, [], chain)
}

pub spec fn root_of(spur: SpurChain) -> Int {
  if spur.starts_at_root { spur.chain.from } else { spur.chain.to }
}

pub spec fn tip_of(spur: SpurChain) -> Int {
  if spur.starts_at_root { spur.chain.to } else { spur.chain.from }
}

// How many roads meet at the node. A pair of twins is one, and so is each other edge end.
pub spec fn degree(links: [Link], node: Int) -> Int {
  links.sum(link => Int(link.from == node) + Int(link.to == node and link.twin is none))
}

// ## Paths

// The leg is within its edge, and doesn't go against it if it's one-way.
pub spec fn fits(leg: Leg, length: Int, direction: Direction) -> Bool {
  0 <= leg.low <= leg.high <= length and (direction == :two_way or not leg.is_reversed)
}

pub spec fn fits_links(links: [Link], leg: Leg) -> Bool {
  links.get(leg.edge) is some(link) and fits(leg, link.length, link.direction)
}

pub spec fn fits_chains(chains: [Chain], leg: Leg) -> Bool {
  chains.get(leg.edge) is some(chain) and fits(leg, chain.length, chain.direction)
}

pub spec fn path_length(path: [Leg]) -> Int { path.sum(leg => leg.high - leg.low) }
