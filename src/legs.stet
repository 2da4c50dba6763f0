// Paths, as lists of legs, and what makes one acceptable.

import ./network { Link }

// A trip along the part of an edge between two offsets, which are measured from the edge's `from`.
// It goes from `low` to `high`, or if it's reversed, from `high` to `low`.
pub data Leg { edge: Int, low: Int, high: Int, is_reversed: Bool = false }

// Each case holds the index of the leg that's at fault.
pub type PathError =
  | unknown_edge(Int)
  | outside_edge(Int)
  | wrong_way(Int)
  | not_joined(Int)
  | on_spur(Int)

PathError is Shown {
  fn text(self) -> Text {
    match self {
      :unknown_edge(leg) => "leg {leg} is on an edge that isn't in the network"
      :outside_edge(leg) => "leg {leg} doesn't have 0 <= low <= high <= its edge's length"
      :wrong_way(leg) => "leg {leg} goes the wrong way along a one-way edge"
      :not_joined(leg) => "leg {leg} doesn't start where the path has got to"
      :on_spur(leg) => "leg {leg} is on a spur that was trimmed"
    }
  }
}

// Fails unless the path can be traveled in a network whose edges `link_of` looks up.
pub fn check_path(path: [Leg], link_of: fn(Int) -> Link?) fails PathError {
  var reached: Point? = none
  for index, leg in path {
    link = link_of(leg.edge) else fail :unknown_edge(index)
    if not 0 <= leg.low <= leg.high <= link.length { fail :outside_edge(index) }
    if leg.is_reversed and link.direction == :one_way { fail :wrong_way(index) }
    (low, high) = ends_of(leg, link)
    (start, end) = if leg.is_reversed { (high, low) } else { (low, high) }
    if reached is some(point) and point != start { fail :not_joined(index) }
    reached = end
  }
}

// A point has just one form, so two can be compared: the end of an edge is always its node.
type Point = node(Int) | inside(Int, Int)

// A leg on an edge of no length covers all of it.
fn ends_of(leg: Leg, link: Link) -> (Point, Point) {
  if link.length == 0 { return (:node(link.from), :node(link.to)) }
  (point_at(leg.edge, link, leg.low), point_at(leg.edge, link, leg.high))
}

fn point_at(edge: Int, link: Link, offset: Int) -> Point {
  if offset == 0 { return :node(link.from) }
  if offset == link.length { :node(link.to) } else { :inside(edge, offset) }
}
