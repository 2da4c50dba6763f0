// Runs networks of a million edges through every call, where anything quadratic or recursive would
// never finish.

import passthrough { Edge, Leg, Network, Options, Simplified, simplify }
import random

const size = 1_000_000

// The data lists the nodes along an edge, so it grows as a map's geometry would.
type Line = List<Int>

fn edge(from: Int, to: Int) -> Edge<Line> { Edge { from, to, length: 2, data: [from, to] } }

fn timed(label: Str, original: Network<Line>, options: Options) -> Simplified<Line> {
  start = Clock.monotonic()
  result = simplify(
    original,
    can_fuse: (_, _) => true,
    combine: (edit fused, next) => fused.extend(next[1..]),
    reverse: line => line.reversed(),
    options: options,
  )

  elapsed = Clock.monotonic() - start
  Console.print("{label}: {original.edges.size} edges to {result.network.edges.size} in {elapsed}")
  result
}

fn check(holds: Bool, what: Str) {
  if not holds { panic("expected that {what}") }
}

// One ring, with its edges shuffled and half of them turned around.
fn ring() {
  var rng = random.new(1)
  var edges = List.filled_by(size, n => {
    if n % 2 == 0 { edge(n, (n + 1) % size) } else { edge((n + 1) % size, n) }
  })

  rng.shuffle(edit edges)
  result = timed("ring", Network { node_count: size, edges }, Options {})
  check(result.network.edges.size == 1, "a ring is one edge")
  check(result.network.edges[0].data.size == size + 1, "its line has every node")

  mapping = result.mapping
  for node in 0..size {
    :kept(position) = mapping.simplified_position(:node(node)) else panic("nothing was trimmed")
    check(mapping.original_position(position) == :node(node), "each node comes back")
  }

  short_legs = List.filled_by(2 * size, at => Leg { edge: 0, low: at, high: at + 1 })
  lap = mapping.simplified_path(mapping.original_path(short_legs))
  check(lap == [Leg { edge: 0, low: 0, high: 2 * size }], "short legs add up to a lap")
  check(mapping.original_path(lap).size == size, "a lap has every edge")
}

// A line with a whisker at each of its inner nodes.
fn comb() {
  spine = size / 2
  var edges = List.filled_by(spine, n => edge(n, n + 1))
  for n in 1..spine { edges.push(edge(n, spine + n)) }
  options = Options { protected: [0, spine], trim_shorter_than: 3, fuse_after_trimming: true }
  result = timed("comb", Network { node_count: 2 * spine, edges }, options)
  check(result.network.edges.size == 1, "a comb is trimmed to its spine")
  check(result.mapping.spurs().size == spine - 1, "each whisker is a spur")
}

// One junction, with nothing to fuse.
fn star() {
  edges = List.filled_by(size, n => edge(0, n + 1))
  original = Network { node_count: size + 1, edges }
  check(timed("star", original, Options {}).network == original, "a star is unchanged")
}

// A trace that stands still for most of its nodes, so that they all have the same offset.
fn standstill() {
  edges = List.filled_by(size, n => Edge { ..edge(n, n + 1), length: Int(n == 0 or n == size - 1) })
  mapping = timed("standstill", Network { node_count: size + 1, edges }, Options {}).mapping

  start = Clock.monotonic()
  for node in 1..size {
    :kept(:edge(fused, high)) = mapping.simplified_position(:node(node)) else panic("it's fused")
    path = mapping.original_path([Leg { edge: fused, low: 0, high }])
    check(path == [Leg { edge: 0, low: 0, high: 1 }], "a path ends where the standstill begins")
    check(mapping.simplified_path(path) == [Leg { edge: fused, low: 0, high }], "it comes back")
    check(mapping.original_position(:edge(fused, high)) == :node(1), "the first node is found")
    check(Clock.monotonic() - start < 30s, "paths of one leg are quick to translate")
  }
}

// A trace that stands still at both ends, so that all of those nodes stay.
fn standstills_at_ends() {
  moves = size / 2
  edges =
    List.filled_by(size, n => Edge { ..edge(n, n + 1), length: Int(moves <= 2 * n < 3 * moves) })
  result = timed("standstills at the ends", Network { node_count: size + 1, edges }, Options {})
  check(result.network.edges.size == size - moves + 1, "just the middle is fused")
}

// Both directions of each road, as one-way edges in a random order.
fn shuffled_twins(roads: [(Int, Int)]) -> List<Edge<Line>> {
  var rng = random.new(1), edges = List<Edge<Line>>()
  for (a, b) in roads {
    edges.push(Edge { ..edge(a, b), direction: :one_way })
    edges.push(Edge { ..edge(b, a), direction: :one_way, length: 3 })
  }

  rng.shuffle(edit edges)
  edges
}

// One street of twins, with a trip that turns around at each of its nodes.
fn long_street() {
  roads = size / 2
  original = Network {
    node_count: roads + 1,
    edges: shuffled_twins(List.filled_by(roads, n => (n, n + 1))),
  }

  result = timed("street", original, Options { pair_twins: true })
  mapping = result.mapping
  check(result.network.edges.size == 2 and mapping.twin_edge(0) == 1, "a street is two twins")

  for node in 1..roads {
    [:kept(:edge(0, high)), :kept(:edge(1, low))] =
      mapping.simplified_places(node) else panic("a node has a place on each twin")
    turn = [Leg { edge: 0, low: high - 1, high }, Leg { edge: 1, low, high: low + 1 }]
    check(mapping.simplified_path(mapping.original_path(turn)) == turn, "a turn comes back")
  }
}

// One junction with a million roads of twins, which are all trimmed.
fn star_of_twins() {
  edges = shuffled_twins(List.filled_by(size, n => (0, n + 1)))
  options = Options { pair_twins: true, trim_shorter_than: 4, fuse_after_trimming: true }
  result = timed("star of twins", Network { node_count: size + 1, edges }, options)
  check(result.network.node_count == 1, "a star of short roads is trimmed to its center")
  check(result.mapping.spurs().size == 2 * size, "each direction is a spur")
}

// Three long roads of twins from one junction, where every other point is repeated. The shortest
// is trimmed.
fn repeated_points() {
  (roads, short) = (size / 2, size / 10)
  ends = List.filled_by(roads, n => (if n == short or n == 3 * short { 0 } else { n }, n + 1))
  edges = shuffled_twins(ends).map(edge => Edge { ..edge, length: max(edge.from, edge.to) % 2 })
  options = Options { pair_twins: true, trim_shorter_than: short }
  result = timed("repeated points", Network { node_count: roads + 1, edges }, options)
  check(result.mapping.spurs().size == 2, "each direction of the short road is a spur")
  check(result.network.edges.size == 2 * (roads - short), "the other roads keep their nodes")
}

// One very long road among many short ones, which all have to be put in order.
fn long_and_short() {
  long = size / 4
  edges = shuffled_twins(List.filled_by(2 * long, n => (if n < long { n } else { 0 }, n + 1)))
  original = Network { node_count: 2 * long + 1, edges }
  result = timed("long and short", original, Options { pair_twins: true })
  check(result.network.edges.size == 2 * long + 2, "just the long road is fused")
}

// One long road, with a limit that keeps all of its nodes, a few of them, or none.
fn limited_road() {
  original = Network { node_count: size + 1, edges: List.filled_by(size, n => edge(n, n + 1)) }
  for (limit, stretches) in [(-1, size), (2000, size / 1000), (2 * size, 1)] {
    result = timed("road within {limit}", original, Options { max_fused_length: limit })
    check(result.network.edges.size == stretches, "each stretch is as long as it may be")
  }
}

// The same for twins, whichever of the two directions is the longer.
fn limited_street() {
  roads = size / 2
  edges = shuffled_twins(List.filled_by(roads, n => (n, n + 1)))
  for lengths in [edges, edges.map(edge => Edge { ..edge, length: 5 - edge.length })] {
    original = Network { node_count: roads + 1, edges: lengths }
    for (limit, stretches) in [(-1, roads), (3 * roads / 4, 4)] {
      options = Options { pair_twins: true, max_fused_length: limit }
      result = timed("street within {limit}", original, options)
      check(result.network.edges.size == 2 * stretches, "twins are parted at the same nodes")
    }
  }
}

fn main() {
  ring()
  comb()
  star()
  standstill()
  standstills_at_ends()
  long_street()
  star_of_twins()
  repeated_points()
  long_and_short()
  limited_road()
  limited_street()
}
