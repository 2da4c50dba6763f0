// Finds the pairs of one-way edges that are the two directions of one road.

import ./network { Link }

// Gives each edge its twin, if it has one.
pub fn pair_twins(edit links: [Link]) {
  lone = lone_one_ways(links)
  for edge in 0..links.size {
    (from, to) = (links[edge].from, links[edge].to)
    is_lone = from != to and lone.get((from, to)) is some(some(_))
    links[edge].twin = if is_lone { lone.get((to, from)) else none } else { none }
  }
}

// For each `from` and `to` that some edge has, returns that edge, or none if it's two-way or isn't
// the only one. Searching a node's edges instead would be quadratic at a large junction.
fn lone_one_ways(links: [Link]) -> Map<(Size, Size), Size?> {
  var lone = Map<(Size, Size), Size?>()
  for edge, link in links {
    is_lone = link.direction == :one_way and not lone.has((link.from, link.to))
    lone[(link.from, link.to)] = if is_lone { edge } else { none }
  }

  lone
}
