// The definitions that the claims are written in. None of this is compiled, and it calls none of
// the code that it judges.

import ./chains { Chain }
import ./division { Options }
import ./legs { Leg }
import ./network { Direction, Edge, Link, Network }
import ./passages { Meeting, Passage, Step }
import ./spurs { SpurChain }

spec fn tail(links: [Link], step: Step) -> Int {
  if step.is_reversed { links[step.edge].to } else { links[step.edge].from }
}

spec fn head(links: [Link], step: Step) -> Int {
  if step.is_reversed { links[step.edge].from } else { links[step.edge].to }
}

pub spec fn leaves(links: [Link], step: Step, node: Int) -> Bool {
  step.edge < links.size and tail(links, step) == node
}

// Two one-way edges that run opposite ways between two different nodes, which no other edge joins.
pub spec fn are_twins(links: [Link], a: Int, b: Int) -> Bool {
  are_opposite(links, a, b) and every edge, link in links {
    if (link.from == links[a].from and link.to == links[a].to)
        or (link.from == links[a].to and link.to == links[a].from) {
      edge == a or edge == b
    }
  }
}

spec fn are_opposite(links: [Link], a: Int, b: Int) -> Bool {
  0 <= a < links.size
    and 0 <= b < links.size
    and links[a].direction == :one_way
    and links[b].direction == :one_way
    and links[a].from == links[b].to
    and links[a].to == links[b].from
    and links[a].from != links[a].to
}

// Each link names its twin if it has one and the option is on, and otherwise none does.
pub spec fn names_twins(links: [Link], is_on: Bool) -> Bool {
  opaque
  every a, link in links {
    match link.twin {
      some(b) => is_on and are_twins(links, a, b)
      none => not is_on or every b in 0..links.size { not are_twins(links, a, b) }
    }
  }
}

// A link's twin is opposite it, and names it in turn. That's all that most proofs need to know.
pub spec fn twins_match(links: [Link]) -> Bool {
  every edge, link in links {
    if link.twin is some(twin) { are_opposite(links, edge, twin) and links[twin].twin == edge }
  }
}

pub spec fn has_twin(links: [Link], edge: Int) -> Bool {
  0 <= edge < links.size and links[edge].twin is not none
}

// The edge's twin, or if it has none, the edge itself.
pub spec fn partner(links: [Link], edge: Int) -> Int {
  if 0 <= edge < links.size and links[edge].twin is some(twin) { twin } else { edge }
}

// `other` is this edge, or its twin.
pub spec fn same_road(links: [Link], edge: Int, other: Int) -> Bool {
  other == edge or other == partner(links, edge)
}

// Twins have the same flag.
pub spec fn flags_whole_roads(links: [Link], flags: [Bool]) -> Bool {
  flags.size == links.size and every edge, link in links {
    if link.twin is some(twin) { twin < flags.size and flags[twin] == flags[edge] }
  }
}

// The step back along the same road.
pub spec fn step_back(links: [Link], step: Step) -> Step {
  if step.edge < links.size and links[step.edge].twin is some(twin) {
    Step { edge: twin, is_reversed: step.is_reversed }
  } else {
    undone(step)
  }
}

// The edge has a twin, and both have some length.
pub spec fn is_pair_with_length(links: [Link], edge: Int) -> Bool {
  links.get(edge) is some(link)
    and link.length > 0
    and link.twin is some(twin)
    and twin < links.size
    and links[twin].length > 0
}

// No passage leads onto twins of which either has no length.
pub spec fn only_join_twins_with_length(links: [Link], passages: [Passage?]) -> Bool {
  every found in passages {
    if found is some(passage) and has_twin(links, passage.first.edge) {
      is_pair_with_length(links, passage.first.edge)
        and is_pair_with_length(links, passage.second.edge)
    }
  }
}

// Where a chain has two pieces of twins in a row, all four edges have some length.
pub spec fn only_fuse_twins_with_length(links: [Link], chains: [Chain]) -> Bool {
  every chain in chains {
    if chain.twin_length is not none and chain.pieces.size > 1 {
      every piece in chain.pieces { is_pair_with_length(links, piece.step.edge) }
    }
  }
}

// The step leaves the node by an edge that isn't trimmed, and of twins, by the one that leads away.
spec fn is_way_out(links: [Link], is_trimmed: [Bool], step: Step, node: Int) -> Bool {
  leaves(links, step, node)
    and is_trimmed.get(step.edge) == false
    and not (step.is_reversed and has_twin(links, step.edge))
}

// A junction counts as listing every step.
spec fn lists(meeting: Meeting, edge: Int, is_reversed: Bool) -> Bool {
  match meeting {
    :isolated => false
    :dead_end(a) => a.edge == edge and a.is_reversed == is_reversed
    :pair(a, b) => (a.edge == edge and a.is_reversed == is_reversed)
      or (b.edge == edge and b.is_reversed == is_reversed)
    :junction => true
  }
}

pub spec fn lists_only_exits(links: [Link], is_trimmed: [Bool], meetings: [Meeting]) -> Bool {
  is_trimmed.size == links.size and every node, meeting in meetings {
    match meeting {
      :isolated | :junction => true
      :dead_end(a) => is_way_out(links, is_trimmed, a, node)
      :pair(a, b) =>
        is_way_out(links, is_trimmed, a, node) and is_way_out(links, is_trimmed, b, node)
    }
  }
}

// Where an edge has a twin, that stands for it at its `to`.
pub spec fn lists_both_ends(meetings: [Meeting], edge: Int, link: Link) -> Bool {
  link.from < meetings.size
    and link.to < meetings.size
    and lists(meetings[link.from], edge, false)
    and (link.twin is not none or lists(meetings[link.to], edge, true))
}

// Just two roads that aren't trimmed meet at the node, and neither is a loop. Either both are
// two-way, or both are twins, or one leads in and the other out.
spec fn passes_through(links: [Link], is_trimmed: [Bool], node: Int, passage: Passage) -> Bool {
  (a, b) = (passage.first, passage.second)
  leaves(links, a, node)
    and leaves(links, b, node)
    and a.edge != b.edge
    and head(links, a) != node
    and head(links, b) != node
    and links[a.edge].direction == links[b.edge].direction
    and has_twin(links, a.edge) == has_twin(links, b.edge)
    and (if has_twin(links, a.edge) {
      not a.is_reversed and not b.is_reversed
    } else {
      links[a.edge].direction == :two_way or a.is_reversed != b.is_reversed
    })
    and is_trimmed.size == links.size
    and every edge, link in links {
      is_trimmed[edge]
        or same_road(links, a.edge, edge)
        or same_road(links, b.edge, edge)
        or (link.from != node and link.to != node)
    }
}

// Only pass-through nodes have passages.
pub spec fn are_passages(links: [Link], is_trimmed: [Bool], passages: [Passage?]) -> Bool {
  every node, found in passages {
    if found is some(passage) { passes_through(links, is_trimmed, node, passage) }
  }
}

pub spec fn has_passage(passages: [Passage?], node: Int) -> Bool {
  0 <= node < passages.size and passages[node] is not none
}

// The node has a passage, which takes someone who came in by `before` out by `after`.
pub spec fn leads_on(
  links: [Link],
  passages: [Passage?],
  node: Int,
  before: Step,
  after: Step,
) -> Bool {
  0 <= node < passages.size
    and passages[node] is some(passage)
    and ((passage.first == step_back(links, before) and passage.second == after)
      or (passage.second == step_back(links, before) and passage.first == after))
}

// The step's edge has this direction, and if that's one-way, the step goes with it or against it as
// `is_backward` says. Nobody goes against a twin, since the way back is the other one.
spec fn goes(links: [Link], step: Step, direction: Direction, is_backward: Bool) -> Bool {
  step.edge < links.size
    and links[step.edge].direction == direction
    and (direction == :two_way
      or step.is_reversed == (is_backward and not has_twin(links, step.edge)))
}

// The steps all go one way, and each leads to the next through a passage.
pub spec fn is_run(links: [Link], passages: [Passage?], steps: [Step], is_backward: Bool) -> Bool {
  steps.size > 0
    and steps[0].edge < links.size
    and (every step in steps {
      goes(links, step, links[steps[0].edge].direction, is_backward)
        and has_twin(links, step.edge) == has_twin(links, steps[0].edge)
    })
    and every i in 1..steps.size {
      head(links, steps[i - 1]) == tail(links, steps[i])
        and leads_on(links, passages, tail(links, steps[i]), steps[i - 1], steps[i])
    }
}

// The chain is an unbroken route that can be traveled as its direction says, and its offsets and
// length are the sums of its edges' lengths.
pub spec fn is_route(links: [Link], chain: Chain) -> Bool {
  pieces = chain.pieces
  pieces.size > 0
    and (every piece in pieces {
      goes(links, piece.step, chain.direction, false)
        and has_twin(links, piece.step.edge) == (chain.twin_length is not none)
        and piece.from == tail(links, piece.step)
        and piece.end == piece.start + links[piece.step.edge].length
    })
    and (every i in 1..pieces.size {
      pieces[i].from == head(links, pieces[i - 1].step) and pieces[i].start == pieces[i - 1].end
    })
    and pieces[0].from == chain.from
    and pieces[0].start == 0
    and head(links, pieces[pieces.size - 1].step) == chain.to
    and pieces[pieces.size - 1].end == chain.length
}

pub spec fn steps_of(chain: Chain) -> [Step] { chain.pieces.map(piece => piece.step) }

// The node that's reached after this many of the chain's pieces.
pub spec fn node_at(chain: Chain, count: Int) -> Int {
  if 0 <= count < chain.pieces.size { chain.pieces[count].from } else { chain.to }
}

// How far along the chain that node is.
pub spec fn offset_at(chain: Chain, count: Int) -> Int {
  if 0 <= count < chain.pieces.size { chain.pieces[count].start } else { chain.length }
}

// The chain goes through a passage at each node inside it.
pub spec fn only_passes(links: [Link], passages: [Passage?], chain: Chain) -> Bool {
  pieces = chain.pieces
  every i in 1..pieces.size {
    leads_on(links, passages, pieces[i].from, pieces[i - 1].step, pieces[i].step)
  }
}

// The chains are routes through these passages, and have each edge that isn't trimmed just once.
pub spec fn is_tracing(
  links: [Link],
  passages: [Passage?],
  is_trimmed: [Bool],
  chains: [Chain],
) -> Bool {
  chains_are_paired(links, chains)
    and (every chain in chains {
      is_route(links, chain) and only_passes(links, passages, chain)
    })
    and is_trimmed.size == links.size
    and every edge in 0..links.size { uses_in_chains(chains, edge) == Int(not is_trimmed[edge]) }
}

// The passages are the same, except that some may have been closed.
pub spec fn only_closes(before: [Passage?], after: [Passage?]) -> Bool {
  after.size == before.size
    and every node, found in after { found is none or found == before[node] }
}

// The chain has no passage at its ends, and any run of two or more of its pieces that's longer than
// the limit has a node inside it with none.
pub spec fn is_parted(passages: [Passage?], chain: Chain, limit: Int) -> Bool {
  pieces = chain.pieces
  not has_passage(passages, chain.from)
    and not has_passage(passages, chain.to)
    and every last in 1..pieces.size {
      every first in 0..last {
        pieces[last].end - pieces[first].start <= limit or not is_open(passages, chain, first, last)
      }
    }
}

// How long the way back is along the chain's first few pieces, which is by their twins if any.
pub spec fn length_back(links: [Link], chain: Chain, count: Int) -> Int {
  claim every fewer in 0..count { length_back(links, chain, fewer) <= result }

  if count <= 0 { return 0 }
  before = length_back(links, chain, count - 1)
  piece = chain.pieces.get(count - 1) else return before
  link = links.get(partner(links, piece.step.edge)) else return before
  before + link.length
}

// The chain is parted by the lengths of the way back too.
pub spec fn is_parted_both_ways(
  links: [Link],
  passages: [Passage?],
  chain: Chain,
  limit: Int,
) -> Bool {
  is_parted(passages, chain, limit) and every last in 1..chain.pieces.size {
    every first in 0..last {
      length_back(links, chain, last + 1) - length_back(links, chain, first) <= limit
        or not is_open(passages, chain, first, last)
    }
  }
}

// One of the chain's edges has a twin that's lower-numbered than any of them.
pub spec fn has_lower_twin(links: [Link], chain: Chain) -> Bool {
  any piece in chain.pieces {
    every other in chain.pieces { partner(links, piece.step.edge) < other.step.edge }
  }
}

// Each node between these two of the chain's pieces has a passage.
pub spec fn is_open(passages: [Passage?], chain: Chain, first: Int, last: Int) -> Bool {
  every i in first + 1..last + 1 { has_passage(passages, node_at(chain, i)) }
}

// The chain is no longer than any limit that the options set, or else is a single edge.
pub spec fn is_short_enough(options: Options, chain: Chain) -> Bool {
  limit = options.max_fused_length else return true
  chain.length <= limit or chain.pieces.size == 1
}

// Each node inside the chain is some way from both of its ends.
pub spec fn has_clear_ends(chain: Chain) -> Bool {
  every i in 1..chain.pieces.size { 0 < chain.pieces[i].start < chain.length }
}

pub spec fn uses_in_steps(steps: [Step], edge: Int) -> Int {
  steps.count(step => step.edge == edge)
}

// How many of the steps are on this edge or its twin.
pub spec fn road_uses(links: [Link], steps: [Step], edge: Int) -> Int {
  uses_in_steps(steps, edge)
    + if has_twin(links, edge) { uses_in_steps(steps, partner(links, edge)) } else { 0 }
}

pub spec fn uses_in_chain(chain: Chain, edge: Int) -> Int {
  chain.pieces.count(piece => piece.step.edge == edge)
}

pub spec fn uses_in_chains(chains: [Chain], edge: Int) -> Int {
  chains.sum(chain => uses_in_chain(chain, edge))
}

pub spec fn uses_in_spurs(spurs: [SpurChain], edge: Int) -> Int {
  spurs.sum(spur => uses_in_chain(spur.chain, edge))
}

// Every edge is in exactly one chain or one spur, and those are routes.
pub spec fn is_division(links: [Link], chains: [Chain], spurs: [SpurChain]) -> Bool {
  (every edge in 0..links.size {
    uses_in_chains(chains, edge) + uses_in_spurs(spurs, edge) == 1
  })
    and (every chain in chains { is_route(links, chain) })
    and every spur in spurs { is_route(links, spur.chain) }
}

// The two chains are made of each other's twins, in opposite order.
pub spec fn mirrors(links: [Link], a: Chain, b: Chain) -> Bool {
  opaque
  a.pieces.size == b.pieces.size
    and a.from == b.to
    and a.to == b.from
    and a.twin_length == b.length
    and b.twin_length == a.length
    and every i, piece in a.pieces {
      partner(links, piece.step.edge) == b.pieces[a.pieces.size - 1 - i].step.edge
    }
}

pub spec fn has_mirror(links: [Link], chains: [Chain], chain: Chain) -> Bool {
  any other in chains { mirrors(links, chain, other) }
}

// Each chain of twins is there with its mirror image.
pub spec fn chains_are_paired(links: [Link], chains: [Chain]) -> Bool {
  opaque
  every chain in chains {
    chain.twin_length is none or has_mirror(links, chains, chain)
  }
}

pub spec fn has_mirror_spur(links: [Link], spurs: [SpurChain], spur: SpurChain) -> Bool {
  any other in spurs {
    mirrors(links, spur.chain, other.chain) and other.starts_at_root != spur.starts_at_root
  }
}

// So is each spur of twins, and the two have the same root.
pub spec fn spurs_are_paired(links: [Link], spurs: [SpurChain]) -> Bool {
  opaque
  every spur in spurs {
    spur.chain.twin_length is none or has_mirror_spur(links, spurs, spur)
  }
}

// A road's two directions are both fused or both trimmed.
pub spec fn keeps_roads_whole(links: [Link], chains: [Chain], spurs: [SpurChain]) -> Bool {
  twins_match(links) and chains_are_paired(links, chains) and spurs_are_paired(links, spurs)
}

// The edges that touch the node are this one and any twin that it has.
pub spec fn only_touches(links: [Link], node: Int, only: Int) -> Bool {
  every edge, link in links {
    (link.from == node or link.to == node) == same_road(links, only, edge)
  }
}

// Just one road of the original network touches the node, and it isn't a loop.
pub spec fn is_dead_end(links: [Link], node: Int) -> Bool {
  any only in 0..links.size {
    only_touches(links, node, only) and links[only].from != links[only].to
  }
}

// How many roads meet at the node. A pair of twins is one, and so is each other edge end.
pub spec fn degree(links: [Link], node: Int) -> Int {
  links.sum(link => Int(link.from == node) + Int(link.to == node and link.twin is none))
}

// How many roads it takes to make this meeting.
pub spec fn fewest_roads(meeting: Meeting) -> Int {
  match meeting {
    :isolated => 0
    :dead_end(_) => 1
    :pair(_, _) => 2
    :junction => 3
  }
}

// `before` leads into the node and `after` leads out. They're on two roads of one direction,
// neither is a loop, and any other road that touches the node is in the `ignored` spurs.
pub spec fn only_joins(
  links: [Link],
  ignored: [SpurChain],
  node: Int,
  before: Step,
  after: Step,
) -> Bool {
  after.edge < links.size
    and goes(links, before, links[after.edge].direction, false)
    and goes(links, after, links[after.edge].direction, false)
    and not same_road(links, before.edge, after.edge)
    and has_twin(links, before.edge) == has_twin(links, after.edge)
    and head(links, before) == node
    and tail(links, after) == node
    and tail(links, before) != node
    and head(links, after) != node
    and every edge, link in links {
      if link.from == node or link.to == node {
        same_road(links, before.edge, edge)
          or same_road(links, after.edge, edge)
          or uses_in_spurs(ignored, edge) > 0
      }
    }
}

pub spec fn undone(step: Step) -> Step {
  Step { edge: step.edge, is_reversed: not step.is_reversed }
}

// The judge accepts the turn from `before` to `after`, and the turn back too if that can be made.
pub spec fn are_alike<E>(
  direction: Direction,
  before: Step,
  after: Step,
  judge: fn(Step, Step) -> Bool fails E,
) -> Bool {
  judge(before, after) returns true
    and (direction == :one_way or judge(undone(after), undone(before)) returns true)
}

// The judge accepts each way that a passage can be traveled.
pub spec fn is_approved<E>(
  links: [Link],
  passage: Passage,
  judge: fn(Step, Step) -> Bool fails E,
) -> Bool {
  (a, b) = (passage.first, passage.second)
  a.edge < links.size
    and if has_twin(links, a.edge) {
      judge(step_back(links, a), b) returns true and judge(step_back(links, b), a) returns true
    } else if a.is_reversed {
      are_alike(links[a.edge].direction, undone(a), b, judge)
    } else {
      are_alike(links[a.edge].direction, undone(b), a, judge)
    }
}

// The judge finds no change of kind at any node inside the chain.
pub spec fn is_of_one_kind<E>(chain: Chain, judge: fn(Step, Step) -> Bool fails E) -> Bool {
  pieces = chain.pieces
  every i in 1..pieces.size {
    are_alike(chain.direction, pieces[i - 1].step, pieces[i].step, judge)
  }
}

// The spurs whose edges don't count when a node is judged.
pub spec fn ignored_spurs(options: Options, spurs: [SpurChain]) -> [SpurChain] {
  if options.fuse_after_trimming { spurs } else { [] }
}

// Each node inside the chain only joins the pieces on either side of it.
pub spec fn is_unbranched(links: [Link], ignored: [SpurChain], chain: Chain) -> Bool {
  pieces = chain.pieces
  every i in 1..pieces.size {
    only_joins(links, ignored, pieces[i].from, pieces[i - 1].step, pieces[i].step)
  }
}

// No node inside the chain is protected, a junction or a change of direction.
pub spec fn inner_nodes_may_go(
  links: [Link],
  options: Options,
  ignored: [SpurChain],
  chain: Chain,
) -> Bool {
  is_unbranched(links, ignored, chain)
    and every i in 1..chain.pieces.size { not options.protected.has(chain.pieces[i].from) }
}

// The node would be a pass-through node if the `ignored` spurs weren't there.
pub spec fn is_pass_through(links: [Link], ignored: [SpurChain], node: Int) -> Bool {
  any before: Step {
    any after: Step {
      only_joins(links, ignored, node, before, after)
        and uses_in_spurs(ignored, before.edge) == 0
        and uses_in_spurs(ignored, after.edge) == 0
    }
  }
}

// The node isn't protected, and it's a dead end or a pass-through node. If the caller asks, it's
// enough that trimming leaves it a pass-through node.
pub spec fn may_go(links: [Link], options: Options, spurs: [SpurChain], node: Int) -> Bool {
  not options.protected.has(node)
    and (is_dead_end(links, node)
      or is_pass_through(links, [], node)
      or is_pass_through(links, ignored_spurs(options, spurs), node))
}

pub spec fn root_of(spur: SpurChain) -> Int {
  if spur.starts_at_root { spur.chain.from } else { spur.chain.to }
}

pub spec fn tip_of(spur: SpurChain) -> Int {
  if spur.starts_at_root { spur.chain.to } else { spur.chain.from }
}

// The spur is short and leads from a junction to a dead end, and none of its nodes is protected.
pub spec fn may_be_trimmed(links: [Link], options: Options, spur: SpurChain) -> Bool {
  chain = spur.chain
  chain.length < options.trim_shorter_than
    and degree(links, root_of(spur)) >= 3
    and is_dead_end(links, tip_of(spur))
    and not options.protected.has(chain.from)
    and not options.protected.has(chain.to)
    and inner_nodes_may_go(links, options, [], chain)
}

pub spec fn is_inside(chain: Chain, node: Int) -> Bool {
  any i in 1..chain.pieces.size { chain.pieces[i].from == node }
}

// The node is on the spur, and isn't its root.
pub spec fn is_out_on(spur: SpurChain, node: Int) -> Bool {
  is_inside(spur.chain, node) or node == tip_of(spur)
}

// The node is inside a chain, or is out on a spur.
pub spec fn is_swallowed(chains: [Chain], spurs: [SpurChain], node: Int) -> Bool {
  (any chain in chains { is_inside(chain, node) }) or any spur in spurs { is_out_on(spur, node) }
}

// Chains only meet at their ends, and a spur only meets the rest of the network at its root.
pub spec fn meet_only_at_ends(links: [Link], chains: [Chain], spurs: [SpurChain]) -> Bool {
  (every chain in chains { is_unbranched(links, spurs, chain) }) and every spur in spurs {
    is_unbranched(links, [], spur.chain) and is_dead_end(links, tip_of(spur))
  }
}

pub spec fn ends_within(links: [Link], node_count: Int) -> Bool {
  every link in links { link.from < node_count and link.to < node_count }
}

// The links are these edges without their data.
pub spec fn are_links_of<Data: Owned>(links: [Link], edges: [Edge<Data>]) -> Bool {
  links.size == edges.size and every i, link in links {
    link.from == edges[i].from
      and link.to == edges[i].to
      and link.length == edges[i].length
      and link.direction == edges[i].direction
  }
}

pub spec fn total_length(links: [Link]) -> Int { links.sum(link => link.length) }

pub spec fn steps_length(links: [Link], steps: [Step]) -> Int {
  steps.sum(step => if step.edge < links.size { links[step.edge].length } else { 0 })
}

// The edges end at nodes of the network, and their lengths aren't negative and add up to an Int.
pub spec fn is_valid<Data: Owned>(network: Network<Data>) -> Bool {
  (every edge in network.edges {
    0 <= edge.from < network.node_count and 0 <= edge.to < network.node_count and edge.length >= 0
  }) and network.edges.sum(edge => edge.length) <= Int.max_value()
}

pub spec fn are_nodes(nodes: [Int], node_count: Int) -> Bool {
  every node in nodes { 0 <= node < node_count }
}

// The leg is within its edge, and doesn't go against it if it's one-way.
pub spec fn fits(leg: Leg, length: Int, direction: Direction) -> Bool {
  0 <= leg.low <= leg.high <= length and (direction == :two_way or not leg.is_reversed)
}

pub spec fn fits_links(links: [Link], leg: Leg) -> Bool {
  links.get(leg.edge) is some(link) and fits(leg, link.length, link.direction)
}

pub spec fn fits_chains(chains: [Chain], leg: Leg) -> Bool {
  chains.get(leg.edge) is some(chain) and fits(leg, chain.length, chain.direction)
}

pub spec fn path_length(path: [Leg]) -> Int { path.sum(leg => leg.high - leg.low) }
