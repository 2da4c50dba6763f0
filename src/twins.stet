// Finds the pairs of one-way edges that are the two directions of one road, and the nodes that such
// a pair keeps if it has no length.

import ./invariants
import ./network { Link }
import ./rules

// Gives each edge its twin, if it has one.
pub fn pair_twins(edit links: [Link]) {
  claim never panics
  claim every edge, link in links { link == Link { ..(old links)[edge], twin: link.twin } }
  claim invariants.total_length(links) == invariants.total_length(old links)
  claim rules.names_twins(links, true) and invariants.twins_match(links)

  lone = lone_one_ways(links)
  for edge in 0..links.size {
    invariant every a in 0..edge {
      match links[a].twin {
        some(b) => rules.are_twins(old links, a, b)
        none => every b in 0..links.size { not rules.are_twins(old links, a, b) }
      }
    }

    (from, to) = (links[edge].from, links[edge].to)
    is_lone = from != to and lone.get((from, to)) is some(some(_))
    links[edge].twin = if is_lone { lone.get((to, from)) else none } else { none }
  }
}

pub fn is_twin_of_no_length(link: Link) -> Bool { link.twin is not none and link.length == 0 }

// Flags the nodes at both ends of twins of no length. If those were fused, two nodes would share an
// offset at which a path may turn around.
pub fn pin_twins_of_no_length(links: [Link], is_ignored: [Bool], edit must_stay: [Bool]) {
  proved require invariants.ends_within(links, must_stay.size) and is_ignored.size == links.size
  claim never panics
  claim invariants.pins_twins_of_no_length(links, is_ignored, must_stay)
  claim every node, stayed in old must_stay { must_stay[node] or not stayed }

  for edge, link in links {
    if is_ignored[edge] or not is_twin_of_no_length(link) { continue }
    must_stay[link.from] = true
    must_stay[link.to] = true
  }
}

// For each `from` and `to` that some edge has, returns that edge, or none if it's two-way or isn't
// the only one. Searching a node's edges instead would be quadratic at a large junction.
fn lone_one_ways(links: [Link]) -> Map<(Size, Size), Size?> {
  claim never panics
  claim lists_lone_edges(links, result)

  var lone = Map<(Size, Size), Size?>()
  for edge, link in links {
    invariant lists_lone_edges(links[..edge], lone)

    is_lone = link.direction == :one_way and not lone.has((link.from, link.to))
    lone[(link.from, link.to)] = if is_lone { edge } else { none }
  }

  lone
}

// Each link's ends are in the map as `lone_one_ways` says, and nothing else is.
spec fn lists_lone_edges(links: [Link], lone: Map<(Size, Size), Size?>) -> Bool {
  (every edge, link in links {
    lone.get((link.from, link.to)) is some(found)
      and if found is some(only) {
        only == edge
      } else {
        link.direction == :two_way or has_copy(links, edge)
      }
  })
    and every ends: (Size, Size) {
      if lone.get(ends) is some(found) {
        if found is some(edge) {
          edge < links.size
            and (links[edge].from, links[edge].to) == ends
            and links[edge].direction == :one_way
        } else {
          any link in links { (link.from, link.to) == ends }
        }
      }
    }
}

// Another edge has the same `from` and `to`.
spec fn has_copy(links: [Link], edge: Int) -> Bool {
  any other, link in links {
    other != edge and links.get(edge) is some(own) and link.from == own.from and link.to == own.to
  }
}
