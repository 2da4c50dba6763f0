// Decides which nodes only pass traffic through, from one edge to the next.

import ./invariants {
  are_approved, are_passages, ends_within, fewest_roads, flags_whole_roads, has_passage, leave_out,
  lists_both_ends, lists_only_exits, twins_match,
}
import ./network { Link }
import ./rules { degree }

// An edge, and which way it's followed. A reversed step goes from the edge's `to` to its `from`.
pub data Step { edge: Size, is_reversed: Bool }

pub fn Step.flipped(self) -> Step { Step { edge: @edge, is_reversed: not @is_reversed } }

pub fn source(links: [Link], step: Step) -> Size {
  if step.is_reversed { links[step.edge].to } else { links[step.edge].from }
}

pub fn target(links: [Link], step: Step) -> Size {
  if step.is_reversed { links[step.edge].from } else { links[step.edge].to }
}

// The step back along the same road, which is on the edge's twin if it has one.
pub fn way_back(links: [Link], step: Step) -> Step {
  if links[step.edge].twin is some(twin) { Step { ..step, edge: twin } } else { step.flipped() }
}

// The roads that meet at a node, each as a step away from it. A loop meets its node twice, and a
// pair of twins just once, by the one that leads away.
pub type Meeting = isolated | dead_end(Step) | pair(Step, Step) | junction

// Returns what meets at each node, leaving out the edges that have been trimmed.
pub fn meetings(node_count: Size, links: [Link], is_trimmed: [Bool]) -> List<Meeting> {
  require is_trimmed.size == links.size
  proved require ends_within(links, node_count)
  claim never panics
  claim result.size == node_count and lists_only_exits(links, is_trimmed, result)
  claim every edge, link in links { is_trimmed[edge] or lists_both_ends(result, edge, link) }
  claim every node, meeting in result { fewest_roads(meeting) <= degree(links, node) }

  var meetings = List.filled(node_count, Meeting.isolated)
  for edge, link in links {
    if is_trimmed[edge] { continue }
    meetings[link.from] = meetings[link.from].plus(Step { edge, is_reversed: false })
    if link.twin is none {
      meetings[link.to] = meetings[link.to].plus(Step { edge, is_reversed: true })
    }
  }

  meetings
}

fn Meeting.plus(self, step: Step) -> Meeting {
  match self {
    :isolated => :dead_end(step)
    :dead_end(first) => :pair(first, step)
    :pair(_, _) | :junction => :junction
  }
}

// The two steps away from a pass-through node.
pub data Passage { first: Step, second: Step }

// The way out, for someone who came in by `arriving`.
pub fn Passage.after(self, links: [Link], arriving: Step) -> Step {
  if way_back(links, arriving).edge == @first.edge { @second } else { @first }
}

// Returns each node's passage, or none if the node has to stay. `can_fuse` is given a step into a
// node and the step out of it, and isn't asked about a node that's flagged in `must_stay`.
pub fn find_passages<E>(
  links: [Link],
  is_ignored: [Bool],
  must_stay: [Bool],
  can_fuse: fn(Step, Step) -> Bool fails E,
) -> List<Passage?> fails E {
  proved require ends_within(links, must_stay.size)
  proved require twins_match(links) and flags_whole_roads(links, is_ignored)
  claim if succeeds { result.size == must_stay.size }
  claim if succeeds { are_passages(links, is_ignored, result) }
  claim if succeeds { leave_out(is_ignored, result) }
  claim if succeeds {
    every node, stays in must_stay { not (stays and has_passage(result, node)) }
  }

  claim if succeeds { are_approved(links, result, can_fuse) }

  at_nodes = meetings(must_stay.size, links, is_ignored)
  var passages = List<Passage?>()
  for node, meeting in at_nodes {
    invariant passages.size == node and are_passages(links, is_ignored, passages)
    invariant leave_out(is_ignored, passages)

    prove if meeting is :pair(a, b) { a.edge < links.size and b.edge < links.size }
    passages.push(if must_stay[node] { none } else { passage(links, meeting, can_fuse) })
  }

  passages
}

fn passage<E>(links: [Link], meeting: Meeting, can_fuse: fn(Step, Step) -> Bool fails E) -> Passage?
    fails E {
  :pair(first, second) = meeting else return none

  // A lone loop is a ring that can't get any smaller.
  if first.edge == second.edge { return none }

  // The caller is asked about each way that the node can be passed. Asking about only one way
  // would make the result depend on the order of the edges.
  passes = match (form_of(links[first.edge]), form_of(links[second.edge])) {
    (:two_way, :two_way) | (:twins, :twins) =>
      can_fuse(way_back(links, first), second) and can_fuse(way_back(links, second), first)
    (:one_way, :one_way) => match (first.is_reversed, second.is_reversed) {
      (true, false) => can_fuse(first.flipped(), second)
      (false, true) => can_fuse(second.flipped(), first)
      (true, true) | (false, false) => false
    }
    else => false
  }

  if passes { Passage { first, second } } else { none }
}

// How a road is given.
type Form = two_way | one_way | twins

fn form_of(link: Link) -> Form {
  if link.twin is not none { return :twins }
  if link.direction == :two_way { :two_way } else { :one_way }
}
