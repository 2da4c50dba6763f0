// Draws paths through a network, and changes them at random.

import passthrough { Edge, Leg }
import random
import ./legs { ahead, back }
import ./path_model { joins }
import ./roads { Road }
import ./samples { SharedNode }

// A wander that may stop or turn around inside an edge.
pub fn random_path(
  edit rng: random.Rng,
  edges: [Edge<Road>],
  shared: [SharedNode] = [],
) -> List<Leg> {
  var choices = List<Leg>()
  for number, edge in edges {
    for high in 0..=edge.length {
      for low in 0..max(high, Int(edge.length == 0)) {
        choices.extend([ahead(number, low, high), back(number, low, high)])
      }
    }
  }

  wander(edit rng, edges, choices, 10, shared)
}

// A wander along whole edges.
pub fn random_trip(edit rng: random.Rng, edges: [Edge<Road>]) -> List<Leg> {
  var choices = List<Leg>()
  for number, edge in edges {
    choices.extend([ahead(number, 0, edge.length), back(number, 0, edge.length)])
  }

  wander(edit rng, edges, choices, 6)
}

// Joins up this many legs from among the choices, or fewer if it gets stuck.
fn wander(
  edit rng: random.Rng,
  edges: [Edge<Road>],
  choices: [Leg],
  leg_count: Size,
  shared: [SharedNode] = [],
) -> List<Leg> {
  var path = List<Leg>()
  for _ in 0..leg_count {
    next = rng.choice(choices.filter(leg => joins(edges, path + [leg], shared))) else break
    path.push(next)
  }

  path
}

// The path with one leg replaced by another, which may be off the network or not join up.
pub fn spoiled(edit rng: random.Rng, edge_count: Size, take path: List<Leg>) -> List<Leg> {
  if path.is_empty() { return [ahead(rng.below(edge_count + 1), 0, 0)] }
  edit leg = path[rng.below(path.size)]
  nudge = 2 * rng.below(2) - 1
  match rng.below(4) {
    0 => leg.edge += nudge
    1 => leg.low += nudge
    2 => leg.high += nudge
    else => leg.is_reversed = not leg.is_reversed
  }

  path
}

// The path with a pause on each leg's own edge, after each one that moves.
pub fn with_pauses(path: [Leg]) -> List<Leg> {
  fill_gaps(path, gap => {
    leg = try path.get(gap - 1)
    reached = if leg.is_reversed { leg.low } else { leg.high }
    if leg.low < leg.high { ahead(leg.edge, reached, reached) } else { none }
  })
}

// The path with a pause before each leg and after the last, on any edge that has some length and
// touches the path there. If the path is empty, the pause may be anywhere.
pub fn with_random_pauses(edit rng: random.Rng, edges: [Edge<Road>], path: [Leg]) -> List<Leg> {
  var pauses = List<Leg>()
  for number, edge in edges {
    if edge.length > 0 {
      pauses.append(List.filled_by(edge.length + 1, at => ahead(number, at, at)))
    }
  }

  fill_gaps(path, gap => {
    rng.choice(pauses.filter(pause => joins(edges, path[..gap] + [pause] + path[gap..])))
  })
}

// The path with any leg that `filler` gives for each gap. Gap n comes after the first n legs.
fn fill_gaps(path: [Leg], filler: fn(Size) -> Leg?) -> List<Leg> {
  var filled = List<Leg>()
  for gap in 0..=path.size {
    if filler(gap) is some(leg) { filled.push(leg) }
    if path.get(gap) is some(leg) { filled.push(leg) }
  }

  filled
}
