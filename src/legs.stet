// Paths, as lists of legs, and what makes one acceptable.

import ./network { Link }

// A trip along the part of an edge between two offsets, which are measured from the edge's `from`.
// It goes from `low` to `high`, or if it's reversed, from `high` to `low`.
pub data Leg { edge: Int, low: Int, high: Int, is_reversed: Bool = false }

// The leg covers none of its edge, which has this length. One on an edge of no length covers it
// all.
pub fn is_pause(leg: Leg, length: Int) -> Bool { leg.low == leg.high and length > 0 }

// Each case holds the index of the leg that's at fault.
pub type PathError =
  | unknown_edge(Int)
  | outside_edge(Int)
  | wrong_way(Int)
  | not_joined(Int)
  | on_spur(Int)

PathError is Shown {
  fn text(self) -> Text {
    match self {
      :unknown_edge(leg) => "leg {leg} is on an edge that isn't in the network"
      :outside_edge(leg) => "leg {leg} doesn't have 0 <= low <= high <= its edge's length"
      :wrong_way(leg) => "leg {leg} goes the wrong way along a one-way edge"
      :not_joined(leg) => "leg {leg} doesn't start where the path has got to"
      :on_spur(leg) => "leg {leg} is on a spur that was trimmed"
    }
  }
}

// Fails unless the path can be traveled in a network whose edges `link_of` looks up.
// `shared_node(edge, offset)` returns the node, if any, at which the inside of an edge meets
// another.
pub fn check_path(path: [Leg], link_of: fn(Int) -> Link?, shared_node: fn(Int, Int) -> Size?)
    fails PathError {
  var reached: Point? = none
  for index, leg in path {
    link = link_of(leg.edge) else fail :unknown_edge(index)
    if not 0 <= leg.low <= leg.high <= link.length { fail :outside_edge(index) }
    if leg.is_reversed and link.direction == :one_way { fail :wrong_way(index) }
    (low, high) = ends_of(leg, link)
    (start, end) = if leg.is_reversed { (high, low) } else { (low, high) }
    if reached is some(point) and not meet(point, start, shared_node) { fail :not_joined(index) }
    reached = end
  }
}

// The end of an edge is always its node, so that it's the same point on each edge that ends there.
type Point = node(Int) | inside(Int, Int)

fn meet(a: Point, b: Point, shared_node: fn(Int, Int) -> Size?) -> Bool {
  if a == b { return true }
  (:inside(edge, offset), :inside(other, other_offset)) = (a, b) else return false
  shared_node(edge, offset) is some(node) and shared_node(other, other_offset) == node
}

// A leg on an edge of no length covers all of it.
fn ends_of(leg: Leg, link: Link) -> (Point, Point) {
  if link.length == 0 { return (:node(link.from), :node(link.to)) }
  (point_at(leg.edge, link, leg.low), point_at(leg.edge, link, leg.high))
}

fn point_at(edge: Int, link: Link, offset: Int) -> Point {
  if offset == 0 { return :node(link.from) }
  if offset == link.length { :node(link.to) } else { :inside(edge, offset) }
}
