// The words that only the package's own loops, stages and tables need. No promise to a user is
// stated in them, so they can change along with the code. None of this is compiled.

import ./chains { Chain }
import ./division { Options }
import ./network { Link }
import ./passages { Meeting, Passage, Step }
import ./rules {
  are_alike, are_opposite, goes, has_twin, head, is_dead_end, is_of_one_kind, is_route,
  is_unbranched, may_be_trimmed, partner, same_road, tail, tip_of, undone, uses_in_chains,
  uses_in_spurs,
}
import ./spurs { SpurChain }
import ./tracing { Tracing }

// ## Links and steps

pub spec fn ends_within(links: [Link], node_count: Int) -> Bool {
  every link in links { link.from < node_count and link.to < node_count }
}

pub spec fn total_length(links: [Link]) -> Int { links.sum(link => link.length) }

pub spec fn steps_length(links: [Link], steps: [Step]) -> Int {
  steps.sum(step => if step.edge < links.size { links[step.edge].length } else { 0 })
}

pub spec fn leaves(links: [Link], step: Step, node: Int) -> Bool {
  step.edge < links.size and tail(links, step) == node
}

pub spec fn uses_in_steps(steps: [Step], edge: Int) -> Int {
  steps.count(step => step.edge == edge)
}

// How many of the steps are on this edge or its twin.
pub spec fn road_uses(links: [Link], steps: [Step], edge: Int) -> Int {
  uses_in_steps(steps, edge)
    + if has_twin(links, edge) { uses_in_steps(steps, partner(links, edge)) } else { 0 }
}

// ## Twins

// A link's twin is opposite it, and names it in turn. That's all that most proofs need to know.
pub spec fn twins_match(links: [Link]) -> Bool {
  every edge, link in links {
    if link.twin is some(twin) { are_opposite(links, edge, twin) and links[twin].twin == edge }
  }
}

// The step back along the same road.
pub spec fn step_back(links: [Link], step: Step) -> Step {
  if step.edge < links.size and links[step.edge].twin is some(twin) {
    Step { edge: twin, is_reversed: step.is_reversed }
  } else {
    undone(step)
  }
}

// Twins have the same flag.
pub spec fn flags_whole_roads(links: [Link], flags: [Bool]) -> Bool {
  flags.size == links.size and every edge, link in links {
    if link.twin is some(twin) { twin < flags.size and flags[twin] == flags[edge] }
  }
}

// The edge has a twin, and both have some length.
pub spec fn is_pair_with_length(links: [Link], edge: Int) -> Bool {
  links.get(edge) is some(link)
    and link.length > 0
    and link.twin is some(twin)
    and twin < links.size
    and links[twin].length > 0
}

// No passage leads onto twins of which either has no length.
pub spec fn only_join_twins_with_length(links: [Link], passages: [Passage?]) -> Bool {
  every found in passages {
    if found is some(passage) and has_twin(links, passage.first.edge) {
      is_pair_with_length(links, passage.first.edge)
        and is_pair_with_length(links, passage.second.edge)
    }
  }
}

// Where a chain has two pieces of twins in a row, all four edges have some length.
pub spec fn only_fuse_twins_with_length(links: [Link], chains: [Chain]) -> Bool {
  every chain in chains {
    if chain.twin is not none and chain.pieces.size > 1 {
      every piece in chain.pieces { is_pair_with_length(links, piece.step.edge) }
    }
  }
}

// Both ends of each twin of no length are flagged in `must_stay`, unless that edge is ignored.
pub spec fn pins_twins_of_no_length(links: [Link], is_ignored: [Bool], must_stay: [Bool]) -> Bool {
  every edge, link in links {
    if link.twin is not none and link.length == 0 and is_ignored.get(edge) == false {
      must_stay.get(link.from) == true and must_stay.get(link.to) == true
    }
  }
}

// ## Meetings

pub spec fn lists_only_exits(links: [Link], is_trimmed: [Bool], meetings: [Meeting]) -> Bool {
  is_trimmed.size == links.size and every node, meeting in meetings {
    match meeting {
      :isolated | :junction => true
      :dead_end(a) => is_way_out(links, is_trimmed, a, node)
      :pair(a, b) =>
        is_way_out(links, is_trimmed, a, node) and is_way_out(links, is_trimmed, b, node)
    }
  }
}

// The step leaves the node by an edge that isn't trimmed, and of twins, by the one that leads away.
spec fn is_way_out(links: [Link], is_trimmed: [Bool], step: Step, node: Int) -> Bool {
  leaves(links, step, node)
    and is_trimmed.get(step.edge) == false
    and not (step.is_reversed and has_twin(links, step.edge))
}

// Where an edge has a twin, that stands for it at its `to`.
pub spec fn lists_both_ends(meetings: [Meeting], edge: Int, link: Link) -> Bool {
  link.from < meetings.size
    and link.to < meetings.size
    and lists(meetings[link.from], edge, false)
    and (link.twin is not none or lists(meetings[link.to], edge, true))
}

// A junction counts as listing every step.
spec fn lists(meeting: Meeting, edge: Int, is_reversed: Bool) -> Bool {
  match meeting {
    :isolated => false
    :dead_end(a) => a.edge == edge and a.is_reversed == is_reversed
    :pair(a, b) => (a.edge == edge and a.is_reversed == is_reversed)
      or (b.edge == edge and b.is_reversed == is_reversed)
    :junction => true
  }
}

// How many roads it takes to make this meeting.
pub spec fn fewest_roads(meeting: Meeting) -> Int {
  match meeting {
    :isolated => 0
    :dead_end(_) => 1
    :pair(_, _) => 2
    :junction => 3
  }
}

// ## Passages

// Only pass-through nodes have passages.
pub spec fn are_passages(links: [Link], is_trimmed: [Bool], passages: [Passage?]) -> Bool {
  every node, found in passages {
    if found is some(passage) { passes_through(links, is_trimmed, node, passage) }
  }
}

// Just two roads that aren't trimmed meet at the node, and neither is a loop. Either both are
// two-way, or both are twins, or one leads in and the other out.
spec fn passes_through(links: [Link], is_trimmed: [Bool], node: Int, passage: Passage) -> Bool {
  (a, b) = (passage.first, passage.second)
  leaves(links, a, node)
    and leaves(links, b, node)
    and a.edge != b.edge
    and head(links, a) != node
    and head(links, b) != node
    and links[a.edge].direction == links[b.edge].direction
    and has_twin(links, a.edge) == has_twin(links, b.edge)
    and (if has_twin(links, a.edge) {
      not a.is_reversed and not b.is_reversed
    } else {
      links[a.edge].direction == :two_way or a.is_reversed != b.is_reversed
    })
    and is_trimmed.size == links.size
    and every edge, link in links {
      is_trimmed[edge]
        or same_road(links, a.edge, edge)
        or same_road(links, b.edge, edge)
        or (link.from != node and link.to != node)
    }
}

pub spec fn has_passage(passages: [Passage?], node: Int) -> Bool {
  0 <= node < passages.size and passages[node] is not none
}

// The node has a passage, which takes someone who came in by `before` out by `after`.
pub spec fn leads_on(
  links: [Link],
  passages: [Passage?],
  node: Int,
  before: Step,
  after: Step,
) -> Bool {
  0 <= node < passages.size
    and passages[node] is some(passage)
    and ((passage.first == step_back(links, before) and passage.second == after)
      or (passage.second == step_back(links, before) and passage.first == after))
}

// The judge accepts each way that a passage can be traveled.
pub spec fn is_approved<E>(
  links: [Link],
  passage: Passage,
  judge: fn(Step, Step) -> Bool fails E,
) -> Bool {
  (a, b) = (passage.first, passage.second)
  a.edge < links.size
    and if has_twin(links, a.edge) {
      judge(step_back(links, a), b) returns true and judge(step_back(links, b), a) returns true
    } else if a.is_reversed {
      are_alike(links[a.edge].direction, undone(a), b, judge)
    } else {
      are_alike(links[a.edge].direction, undone(b), a, judge)
    }
}

pub spec fn are_approved<E>(
  links: [Link],
  passages: [Passage?],
  judge: fn(Step, Step) -> Bool fails E,
) -> Bool {
  every found in passages {
    if found is some(way) { is_approved(links, way, judge) }
  }
}

pub spec fn spares_protected(options: Options, passages: [Passage?]) -> Bool {
  every node in options.protected { not has_passage(passages, node) }
}

// No passage leads onto an edge that's flagged.
pub spec fn leave_out(flags: [Bool], passages: [Passage?]) -> Bool {
  every found in passages {
    if found is some(way) {
      flags.get(way.first.edge) == false and flags.get(way.second.edge) == false
    }
  }
}

// The passages are the same, except that some may have been closed.
pub spec fn only_closes(before: [Passage?], after: [Passage?]) -> Bool {
  after.size == before.size
    and every node, found in after { found is none or found == before[node] }
}

// ## Tracing

// All that it takes for `trace_chains` to succeed.
pub spec fn can_be_traced(links: [Link], passages: [Passage?], is_trimmed: [Bool]) -> Bool {
  ends_within(links, passages.size)
    and total_length(links) <= Int.max_value()
    and twins_match(links)
    and flags_whole_roads(links, is_trimmed)
    and are_passages(links, is_trimmed, passages)
}

// The chains have been traced since the passages last changed, and could be again.
pub spec fn is_up_to_date(links: [Link], tracing: Tracing) -> Bool {
  can_be_traced(links, tracing.passages, tracing.is_trimmed)
    and is_tracing(links, tracing.passages, tracing.is_trimmed, tracing.chains)
}

// `after` is the same edges traced again, perhaps with some passages closed.
pub spec fn only_keeps_more(links: [Link], before: Tracing, after: Tracing) -> Bool {
  is_up_to_date(links, after)
    and after.is_trimmed == before.is_trimmed
    and only_closes(before.passages, after.passages)
}

// The chains are routes through these passages, and have each edge that isn't trimmed just once.
pub spec fn is_tracing(
  links: [Link],
  passages: [Passage?],
  is_trimmed: [Bool],
  chains: [Chain],
) -> Bool {
  chains_are_paired(links, chains)
    and (every chain in chains {
      is_route(links, chain) and only_passes(links, passages, chain)
    })
    and is_trimmed.size == links.size
    and every edge in 0..links.size { uses_in_chains(chains, edge) == Int(not is_trimmed[edge]) }
}

// The chain goes through a passage at each node inside it.
pub spec fn only_passes(links: [Link], passages: [Passage?], chain: Chain) -> Bool {
  pieces = chain.pieces
  every i in 1..pieces.size {
    leads_on(links, passages, pieces[i].from, pieces[i - 1].step, pieces[i].step)
  }
}

// The steps all go one way, and each leads to the next through a passage.
pub spec fn is_run(links: [Link], passages: [Passage?], steps: [Step], is_backward: Bool) -> Bool {
  steps.size > 0
    and steps[0].edge < links.size
    and (every step in steps {
      goes(links, step, links[steps[0].edge].direction, is_backward)
        and has_twin(links, step.edge) == has_twin(links, steps[0].edge)
    })
    and every i in 1..steps.size {
      head(links, steps[i - 1]) == tail(links, steps[i])
        and leads_on(links, passages, tail(links, steps[i]), steps[i - 1], steps[i])
    }
}

// ## Between the stages of `divide`

// The network has been checked, and `is_protected` flags the nodes that the options list.
pub spec fn can_be_divided(links: [Link], is_protected: [Bool], options: Options) -> Bool {
  ends_within(links, is_protected.size)
    and total_length(links) <= Int.max_value()
    and twins_match(links)
    and every node, flag in is_protected { flag == options.protected.has(node) }
}

// Each spur keeps the rules, and no two share an edge.
pub spec fn are_trimmable<E>(
  links: [Link],
  options: Options,
  spurs: [SpurChain],
  judge: fn(Step, Step) -> Bool fails E,
) -> Bool {
  spurs_are_paired(links, spurs)
    and (every edge in 0..links.size { uses_in_spurs(spurs, edge) <= 1 })
    and every spur in spurs {
      is_route(links, spur.chain)
        and may_be_trimmed(links, options, spur)
        and is_of_one_kind(spur.chain, judge)
    }
}

// The tracing is of just what the spurs leave, and each node with a passage may be fused away.
pub spec fn is_ready_to_fuse<E>(
  links: [Link],
  options: Options,
  spurs: [SpurChain],
  tracing: Tracing,
  judge: fn(Step, Step) -> Bool fails E,
) -> Bool {
  is_up_to_date(links, tracing)
    and (every edge, flag in tracing.is_trimmed { flag == (uses_in_spurs(spurs, edge) > 0) })
    and are_passages(links, ignored_edges(options, tracing.is_trimmed), tracing.passages)
    and spares_protected(options, tracing.passages)
    and are_approved(links, tracing.passages, judge)
    and only_join_twins_with_length(links, tracing.passages)
}

// Flags the edges that don't count when a node is judged.
pub spec fn ignored_edges(options: Options, is_trimmed: [Bool]) -> [Bool] {
  is_trimmed.map(flag => flag and options.fuse_after_trimming)
}

// ## Places along a chain

pub spec fn steps_of(chain: Chain) -> [Step] { chain.pieces.map(piece => piece.step) }

// The node that's reached after this many of the chain's pieces.
pub spec fn node_at(chain: Chain, count: Int) -> Int {
  if 0 <= count < chain.pieces.size { chain.pieces[count].from } else { chain.to }
}

// How far along the chain that node is.
pub spec fn offset_at(chain: Chain, count: Int) -> Int {
  if 0 <= count < chain.pieces.size { chain.pieces[count].start } else { chain.length }
}

// ## Chains of twins

// A road's two directions are both fused or both trimmed.
pub spec fn keeps_roads_whole(links: [Link], chains: [Chain], spurs: [SpurChain]) -> Bool {
  twins_match(links) and chains_are_paired(links, chains) and spurs_are_paired(links, spurs)
}

// The two chains are made of each other's twins, in opposite order.
pub spec fn mirrors(links: [Link], a: Chain, b: Chain) -> Bool {
  opaque
  a.pieces.size == b.pieces.size
    and a.from == b.to
    and a.to == b.from
    and a.twin?.length == b.length
    and b.twin?.length == a.length
    and every i, piece in a.pieces {
      partner(links, piece.step.edge) == b.pieces[a.pieces.size - 1 - i].step.edge
    }
}

pub spec fn has_mirror(links: [Link], chains: [Chain], chain: Chain) -> Bool {
  any other in chains { mirrors(links, chain, other) }
}

// Each chain of twins is there with its mirror image.
pub spec fn chains_are_paired(links: [Link], chains: [Chain]) -> Bool {
  opaque
  every chain in chains { chain.twin is none or has_mirror(links, chains, chain) }
}

pub spec fn has_mirror_spur(links: [Link], spurs: [SpurChain], spur: SpurChain) -> Bool {
  any other in spurs {
    mirrors(links, spur.chain, other.chain) and other.starts_at_root != spur.starts_at_root
  }
}

// So is each spur of twins, and the two have the same root.
pub spec fn spurs_are_paired(links: [Link], spurs: [SpurChain]) -> Bool {
  opaque
  every spur in spurs {
    spur.chain.twin is none or has_mirror_spur(links, spurs, spur)
  }
}

// ## The length limit

// The chain has no passage at its ends, and any run of two or more of its pieces that's longer than
// the limit has a node inside it with none.
pub spec fn is_parted(passages: [Passage?], chain: Chain, limit: Int) -> Bool {
  pieces = chain.pieces
  not has_passage(passages, chain.from)
    and not has_passage(passages, chain.to)
    and every last in 1..pieces.size {
      every first in 0..last {
        pieces[last].end - pieces[first].start <= limit or not is_open(passages, chain, first, last)
      }
    }
}

// Each node between these two of the chain's pieces has a passage.
pub spec fn is_open(passages: [Passage?], chain: Chain, first: Int, last: Int) -> Bool {
  every i in first + 1..last + 1 { has_passage(passages, node_at(chain, i)) }
}

// The chain is parted by the lengths of the way back too.
pub spec fn is_parted_both_ways(
  links: [Link],
  passages: [Passage?],
  chain: Chain,
  limit: Int,
) -> Bool {
  is_parted(passages, chain, limit) and every last in 1..chain.pieces.size {
    every first in 0..last {
      length_back(links, chain, last + 1) - length_back(links, chain, first) <= limit
        or not is_open(passages, chain, first, last)
    }
  }
}

// How long the twins of the chain's first few pieces are, which is 0 if they have none.
pub spec fn length_back(links: [Link], chain: Chain, count: Int) -> Int {
  claim result >= 0 and every fewer in 0..count { length_back(links, chain, fewer) <= result }

  if count <= 0 { return 0 }
  before = length_back(links, chain, count - 1)
  piece = chain.pieces.get(count - 1) else return before
  twin = links.get(piece.step.edge)?.twin else return before
  link = links.get(twin) else return before
  before + link.length
}

// One of the chain's edges has a twin that's lower-numbered than any of them.
pub spec fn has_lower_twin(links: [Link], chain: Chain) -> Bool {
  any piece in chain.pieces {
    every other in chain.pieces { partner(links, piece.step.edge) < other.step.edge }
  }
}

// ## The nodes of a division

// Chains only meet at their ends, and a spur only meets the rest of the network at its root.
pub spec fn meet_only_at_ends(links: [Link], chains: [Chain], spurs: [SpurChain]) -> Bool {
  (every chain in chains { is_unbranched(links, spurs, chain) }) and every spur in spurs {
    is_unbranched(links, [], spur.chain) and is_dead_end(links, tip_of(spur))
  }
}

// The node is inside a chain, or is out on a spur.
pub spec fn is_swallowed(chains: [Chain], spurs: [SpurChain], node: Int) -> Bool {
  (any chain in chains { is_inside(chain, node) }) or any spur in spurs { is_out_on(spur, node) }
}

pub spec fn is_inside(chain: Chain, node: Int) -> Bool {
  any i in 1..chain.pieces.size { chain.pieces[i].from == node }
}

// The node is on the spur, and isn't its root.
pub spec fn is_out_on(spur: SpurChain, node: Int) -> Bool {
  is_inside(spur.chain, node) or node == tip_of(spur)
}
