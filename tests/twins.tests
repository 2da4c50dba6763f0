// Examples of networks that give a two-way road as two one-way edges.

import passthrough {
  Edge, Network, Options, Placement, Position, Simplified, Spur, SpurDirection, SpurPosition,
  simplify,
}
import ./support/legs { ahead }
import ./support/roads {
  Road, Turn, arrows, made_of, one_way, road, routes, simplified, survivors, twins,
}

const paired = Options { pair_twins: true }

fn street() -> List<Edge<Road>> {
  twins(0, 1, 10, 12) + twins(1, 2, 20, 25) + twins(2, 3, 30, 31)
}

fn twin_edges(result: Simplified<Road>) -> List<Int?> {
  List.filled_by(result.network.edges.size, edge => result.mapping.twin_edge(edge))
}

test "each direction of a street becomes one edge, and they're twins" {
  result = simplified(4, street(), paired)
  expect survivors(result) == [0, 3] and arrows(result) == ["0→1 (60)", "1→0 (68)"]
  expect made_of(result, 0) == [0, 2, 4] and made_of(result, 1) == [5, 3, 1]
  expect routes(result) == ["0-1-2-3", "3-2-1-0"]
  expect result.network.edges.all(edge => edge.direction == :one_way)
  expect twin_edges(result) == [1, 0]

  unknown = each(-1, 2)
  expect result.mapping.twin_edge(unknown) fails :unknown_edge(unknown)
}

test "by default, no edge has a twin" {
  result = simplified(4, street())
  expect survivors(result) == [1, 2]
  expect arrows(result) == ["0→0 (22)", "0→1 (20)", "1→0 (25)", "1→1 (61)"]
  expect twin_edges(result) == [none, none, none, none]
}

test "the data of twins is never reversed" {
  edges = street().map(edge => {
    Edge { from: edge.from, to: edge.to, length: 1, data: edge.length, direction: :one_way }
  })

  result = simplify(
    Network { node_count: 4, edges },
    can_fuse: (_, _) => true,
    combine: (edit fused, next) => { fused = 100 * fused + next },
    reverse: _ => panic("nothing is reversed"),
    options: paired,
  )

  expect result.network.edges.map(edge => edge.data) == [10_20_30, 31_25_12]
}

test "a node with twins stays if either way through it is refused, or it's protected" {
  result = each(
    simplified(4, street(), paired, [Turn { from: 2, via: 1, to: 0 }]),
    simplified(4, street(), paired, [Turn { from: 0, via: 1, to: 2 }]),
    simplified(4, street(), Options { ..paired, protected: [1] }),
  )

  expect survivors(result) == [0, 1, 3]
  expect arrows(result) == ["0→1 (10)", "1→0 (12)", "1→2 (50)", "2→1 (56)"]
  expect twin_edges(result) == [1, 0, 3, 2]
}

test "the caller isn't asked about turning around" {
  u_turns = [Turn { from: 0, via: 1, to: 0 }, Turn { from: 2, via: 1, to: 2 }]
  expect survivors(simplified(4, street(), paired, u_turns)) == [0, 3]
}

test "a node with twins stays if one of its edges has no length" {
  var edges = street()
  edges[1].length = 0
  result = simplified(4, edges, paired)
  expect survivors(result) == [0, 1, 3]
  expect arrows(result) == ["0→1 (10)", "1→0 (0)", "1→2 (50)", "2→1 (56)"]
}

test "a node stays where twins meet any other edge" {
  edges = twins(0, 1, 10, 12) + [each(road(1, 2, 1), one_way(1, 2, 1), one_way(2, 1, 1))]
  expect simplified(3, edges, paired).network.edges == edges
}

test "a ring of twins becomes two loops at one node" {
  edges = [
    one_way(1, 2, 1),
    one_way(2, 0, 2),
    one_way(0, 1, 3),
    one_way(2, 1, 4),
    one_way(0, 2, 5),
    one_way(1, 0, 6),
  ]

  result = simplified(3, edges, Options { ..paired, trim_shorter_than: each(0, 7, 100) })
  expect survivors(result) == [1] and arrows(result) == ["0→0 (6)", "0→0 (15)"]
  expect made_of(result, 0) == [0, 1, 2] and made_of(result, 1) == [5, 4, 3]
  expect twin_edges(result) == [1, 0]
}

test "a third edge between two nodes parts their twins" {
  edges = street() + [one_way(1, 2, 9)]
  result = simplified(4, edges, paired)
  expect result.network == Network { node_count: 4, edges }
  expect twin_edges(result) == [1, 0, none, none, 5, 4, none]
}

test "fused twins stay twins, whatever else joins their ends" {
  result = simplified(4, street() + twins(0, 3, 1, 2), Options { ..paired, protected: [0, 3] })
  expect routes(result) == ["0-1-2-3", "3-2-1-0", "0-3", "3-0"]
  expect twin_edges(result) == [1, 0, 3, 2]
}

test "a detour doesn't become the twin of an edge that it ends up opposite" {
  edges = [one_way(0, 1, 1), one_way(1, 2, 1), one_way(2, 0, 1)]
  result = simplified(3, edges, Options { ..paired, protected: [0, 1] })
  expect routes(result) == ["0-1", "1-2-0"] and twin_edges(result) == [none, none]
}

test "simplifying a result again can pair streets that weren't twins" {
  streets = [one_way(1, 4, 2), one_way(4, 2, 2), one_way(2, 5, 2), one_way(5, 1, 2)]
  once = simplified(6, twins(0, 1, 2, 2) + twins(2, 3, 2, 2) + streets, paired)
  expect survivors(once) == [0, 1, 2, 3] and arrows(once)[4..] == ["1→2 (4)", "2→1 (4)"]
  expect twin_edges(once) == [1, 0, 3, 2, none, none]

  twice = simplified(4, once.network.edges, paired)
  expect arrows(twice) == ["0→1 (8)", "1→0 (8)"] and twin_edges(twice) == [1, 0]
}

test "each direction is numbered by its own lowest edge" {
  edges = [one_way(0, 1, 1), road(3, 4, 1), one_way(1, 2, 1), one_way(2, 1, 1), one_way(1, 0, 1)]
  result = simplified(5, edges, paired)
  expect routes(result) == ["0-1-2", "3-4", "2-1-0"] and twin_edges(result) == [2, none, 0]
}

// The street, with a dead end from node 1 to node 4.
fn with_driveway(options: Options) -> Simplified<Road> {
  simplified(5, street() + twins(1, 4, 3, 7), options)
}

const paired_trimming = Options { ..paired, trim_shorter_than: 8 }
const paired_trimming_and_fusing = Options { ..paired_trimming, fuse_after_trimming: true }

test "twins aren't trimmed if just one of them is short" {
  edges = street() + each(twins(1, 4, 3, 7), twins(1, 4, 7, 3))
  result = simplified(5, edges, Options { ..paired, trim_shorter_than: 7 })
  expect result.mapping.spurs() == [] and survivors(result) == [0, 1, 3, 4]
}

test "each direction of a short dead end is a spur" {
  result = with_driveway(paired_trimming)
  expect survivors(result) == [0, 1, 3]
  expect arrows(result) == ["0→1 (10)", "1→0 (12)", "1→2 (50)", "2→1 (56)"]
  expect result.mapping.spurs() == [
    Spur { root: 1, tip: 4, length: 3, edges: [6], direction: :away_from_root },
    Spur { root: 1, tip: 4, length: 7, edges: [7], direction: :toward_root },
  ]
}

test "both spurs list their edges from the root" {
  edges = street() + twins(5, 4, 1, 2) + twins(1, 4, 3, 4)
  expect simplified(6, edges, paired_trimming).mapping.spurs() == [
    Spur { root: 1, tip: 5, length: 5, edges: [9, 6], direction: :toward_root },
    Spur { root: 1, tip: 5, length: 5, edges: [8, 7], direction: :away_from_root },
  ]
}

test "twins aren't trimmed if either end is protected" {
  expect with_driveway(Options { ..paired_trimming, protected: [each(1, 4)] }).mapping.spurs() == []
}

test "a junction is fused by the edges that trimming leaves it" {
  expect with_driveway(paired_trimming_and_fusing).network
    == simplified(4, street(), paired).network
  expect routes(simplified(5, street() + [road(1, 4, 1)], paired_trimming_and_fusing))
    == ["0-1-2-3", "3-2-1-0"]
  edges = twins(1, 3, 1, 1) + [road(0, 1, 50), road(1, 2, 50)]
  expect routes(simplified(4, edges, paired_trimming_and_fusing)) == ["0-1-2"]
}

test "twins that trimming leaves as a dead end aren't fused into each other" {
  edges = twins(0, 1, 50, 50) + twins(1, 2, 1, 1) + twins(1, 3, 1, 1)
  expect routes(simplified(4, edges, paired_trimming_and_fusing)) == ["0-1", "1-0"]
}

test "twins and one other edge don't make a junction" {
  edges = twins(0, 1, 10, 12) + [road(1, 2, 1)]
  result = simplified(3, edges, Options { ..paired, trim_shorter_than: 5 })
  expect result.network == Network { node_count: 3, edges }
}

test "a node that was fused away has a place on each twin, and translates to the first" {
  mapping = simplified(4, street(), paired).mapping
  expect mapping.simplified_places(1) == [:kept(:edge(0, 10)), :kept(:edge(1, 56))]
  expect mapping.simplified_position(:node(1)) == :kept(:edge(0, 10))
  expect mapping.original_position(each(Position.edge(0, 10), Position.edge(1, 56))) == :node(1)
}

test "any other node has one place, and an unknown one is refused" {
  mapping = simplified(4, street(), paired).mapping
  expect mapping.simplified_places(3) == [:kept(:node(1))]
  expect simplified(4, street()).mapping.simplified_places(0) == [:kept(:edge(0, 12))]

  unknown = each(-1, 4)
  expect mapping.simplified_places(unknown) fails :unknown_node(unknown)
}

test "a point on an edge stays with its own direction" {
  mapping = simplified(4, street(), paired).mapping
  expect mapping.simplified_position(:edge(3, 5)) == :kept(:edge(1, 36))
  expect mapping.simplified_position(:edge(3, 25)) == :kept(:edge(1, 56))
}

fn on_spur(spur: Int, distance: Int, root: Position, direction: SpurDirection) -> Placement {
  :trimmed(SpurPosition { spur, distance, root, direction })
}

test "a trimmed node has a place on each spur, and both give the root's first place" {
  mapping = with_driveway(paired_trimming_and_fusing).mapping
  first = on_spur(0, 3, :edge(0, 10), :away_from_root)
  expect mapping.simplified_position(:node(4)) == first
  expect mapping.simplified_places(4) == [first, on_spur(1, 7, :edge(0, 10), :toward_root)]
}

test "a root has one place if only its spur had twins" {
  edges = twins(1, 3, 1, 1) + [road(0, 1, 50), road(1, 2, 50)]
  expect simplified(4, edges, paired_trimming_and_fusing).mapping.simplified_places(1)
    == [:kept(:edge(0, 50))]
}

// A road 0-1-2, with a dead end 1-3-4 whose last point is repeated.
fn repeated_point() -> List<Edge<Road>> {
  twins(0, 1, 100, 100) + twins(1, 2, 100, 100) + twins(1, 3, 2, 2) + twins(3, 4, 0, 0)
}

test "a repeated point doesn't stop a dead end of twins from being trimmed" {
  options = Options { ..paired, trim_shorter_than: 10 }
  result = simplified(5, repeated_point(), options)
  expect survivors(result) == [0, 1, 2]
  expect result.mapping.spurs() == [
    Spur { root: 1, tip: 4, length: 2, edges: [4, 6], direction: :away_from_root },
    Spur { root: 1, tip: 4, length: 2, edges: [5, 7], direction: :toward_root },
  ]

  expect result.mapping.simplified_places(each(3, 4))
    == [on_spur(0, 2, :node(1), :away_from_root), on_spur(1, 2, :node(1), :toward_root)]

  fused = simplified(5, repeated_point(), Options { ..options, fuse_after_trimming: true })
  expect arrows(fused) == ["0→1 (200)", "1→0 (200)"]
}

test "a dead end whose twins have no length one way is judged by each direction's total" {
  edges = twins(0, 1, 100, 100) + twins(1, 2, 100, 100) + twins(1, 3, 0, 4) + twins(3, 4, 3, 0)
  mapping = simplified(5, edges, Options { ..paired, trim_shorter_than: 5 }).mapping
  expect mapping.spurs() == [
    Spur { root: 1, tip: 4, length: 3, edges: [4, 6], direction: :away_from_root },
    Spur { root: 1, tip: 4, length: 4, edges: [5, 7], direction: :toward_root },
  ]

  expect mapping.simplified_places(3)
    == [on_spur(0, 0, :node(1), :away_from_root), on_spur(1, 4, :node(1), :toward_root)]
  expect simplified(5, edges, Options { ..paired, trim_shorter_than: 4 }).network
    == Network { node_count: 5, edges }
}

test "without trimming, the caller isn't asked about twins of no length" {
  original = Network { node_count: 3, edges: twins(0, 1, 5, 5) + twins(1, 2, 5, 0) }
  result = simplify(
    original,
    can_fuse: (_, _) => panic("nothing is asked"),
    combine: (edit _fused, _next) => {},
    reverse: data => data,
    options: paired,
  )

  expect result.network == original
}

test "in what isn't trimmed, twins of no length keep the nodes at both their ends" {
  options = Options { ..paired, trim_shorter_than: 2, fuse_after_trimming: each(false, true) }
  expect simplified(5, repeated_point(), options).network
    == Network { node_count: 5, edges: repeated_point() }

  ring = street() + twins(3, 4, 0, 0) + twins(4, 0, 5, 5)
  expect survivors(simplified(5, ring, options)) == [3, 4]
}

test "a path may turn around at a node that was fused away" {
  mapping = simplified(4, street(), paired).mapping
  trip = Network { node_count: 4, edges: street() }.path_from(0, [0, 2, 3, 1])
  expect mapping.simplified_path(trip) == [ahead(0, 0, 30), ahead(1, 31, 68)]
  expect mapping.original_path([ahead(0, 0, 30), ahead(1, 31, 68)]) == trip
  expect mapping.original_path([ahead(1, 0, 56), ahead(0, 10, 15)])
    == [ahead(5, 0, 31), ahead(3, 0, 25), ahead(2, 0, 5)]
}

test "changing to the twin anywhere else is a broken path" {
  mapping = simplified(4, street(), paired).mapping
  (end, start) = each((30, 38), (30, 56), (30, 30), (30, 0), (29, 32), (29, 31), (60, 31))
  expect mapping.original_path([ahead(0, 0, end), ahead(1, start, 68)]) fails :not_joined(1)
}

test "a path can't change to another road, or skip along its own" {
  edges = street() + twins(4, 5, 10, 12) + twins(5, 6, 20, 25) + twins(6, 7, 30, 31)
  mapping = simplified(8, edges, paired).mapping
  next = each(ahead(3, 31, 68), ahead(2, 30, 60), ahead(0, 10, 60))
  expect mapping.original_path([ahead(0, 0, 30), next]) fails :not_joined(1)
}

test "a path that turns around in a spur turns at its root, if the spur is left out" {
  mapping = with_driveway(paired_trimming_and_fusing).mapping
  trip = [ahead(0, 0, 10), ahead(6, 0, 3), ahead(7, 0, 7), ahead(1, 0, 12)]
  expect mapping.simplified_path(trip) fails :on_spur(1)
  expect mapping.simplified_path_lossy(trip) == [ahead(0, 0, 10), ahead(1, 56, 68)]
  expect mapping.original_path([ahead(0, 0, 10), ahead(1, 56, 68)])
    == [ahead(0, 0, 10), ahead(1, 0, 12)]
}
