// The definitions that the claims are written in. None of this is compiled, and it calls none of
// the code that it judges.

import ./network { Link }
import ./passages { Meeting, Passage, Step }

// The step is along an edge that's still there, and goes away from the node.
spec fn leaves(links: [Link], is_trimmed: [Bool], step: Step, node: Int) -> Bool {
  step.edge < links.size
    and step.edge < is_trimmed.size
    and not is_trimmed[step.edge]
    and node == if step.is_reversed { links[step.edge].to } else { links[step.edge].from }
}

// A junction counts as listing every step.
spec fn lists(meeting: Meeting, edge: Int, is_reversed: Bool) -> Bool {
  match meeting {
    :isolated => false
    :dead_end(a) => a.edge == edge and a.is_reversed == is_reversed
    :pair(a, b) => (a.edge == edge and a.is_reversed == is_reversed)
      or (b.edge == edge and b.is_reversed == is_reversed)
    :junction => true
  }
}

pub spec fn lists_only_exits(links: [Link], is_trimmed: [Bool], meetings: [Meeting]) -> Bool {
  every node, meeting in meetings {
    match meeting {
      :isolated | :junction => true
      :dead_end(a) => leaves(links, is_trimmed, a, node)
      :pair(a, b) => leaves(links, is_trimmed, a, node) and leaves(links, is_trimmed, b, node)
    }
  }
}

pub spec fn lists_both_ends(meetings: [Meeting], edge: Int, link: Link) -> Bool {
  link.from < meetings.size
    and link.to < meetings.size
    and lists(meetings[link.from], edge, false)
    and lists(meetings[link.to], edge, true)
}

// Just two edges meet at the node. Either both are two-way, or one leads in and the other out.
spec fn passes_through(links: [Link], is_trimmed: [Bool], node: Int, passage: Passage) -> Bool {
  (a, b) = (passage.first, passage.second)
  leaves(links, is_trimmed, a, node)
    and leaves(links, is_trimmed, b, node)
    and a.edge != b.edge
    and links[a.edge].direction == links[b.edge].direction
    and (links[a.edge].direction == :two_way or a.is_reversed != b.is_reversed)
    and links[a.edge].from != links[a.edge].to
    and links[b.edge].from != links[b.edge].to
    and is_trimmed.size == links.size
    and every edge, link in links {
      is_trimmed[edge]
        or edge == a.edge
        or edge == b.edge
        or (link.from != node and link.to != node)
    }
}

// Only unprotected pass-through nodes have passages.
pub spec fn are_passages(
  links: [Link],
  is_trimmed: [Bool],
  is_protected: [Bool],
  passages: [Passage?],
) -> Bool {
  passages.size <= is_protected.size and every node, found in passages {
    if found is some(passage) {
      not is_protected[node] and passes_through(links, is_trimmed, node, passage)
    }
  }
}
