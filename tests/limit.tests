// Examples of the limit on a fused edge's length.

import passthrough { Edge, Leg, Network, Options, Simplified, Spur, SpurPosition, Step }
import ./support/roads {
  Road, arrows, made_of, one_way, road, routes, simplified, survivors, twins,
}

fn at_most(limit: Int?) -> Options { Options { max_fused_length: limit } }

// Edges of these lengths, from each node to the next.
fn line(lengths: [Int]) -> List<Edge<Road>> {
  List.filled_by(lengths.size, n => road(n, n + 1, lengths[n]))
}

fn country_road() -> List<Edge<Road>> { line([10, 20, 30, 15, 5]) }

test "a road may reach the limit exactly" {
  limit: Int? = each(none, 80, Int.max_value())
  expect arrows(simplified(6, country_road(), at_most(limit))) == ["0→1 (80)"]
}

test "a node stays where the next edge would pass the limit" {
  result = simplified(6, country_road(), at_most(79))
  expect survivors(result) == [0, 4, 5] and arrows(result) == ["0→1 (75)", "1→2 (5)"]
}

test "an edge that's longer than the limit stays by itself" {
  result = simplified(6, country_road(), at_most(25))
  expect survivors(result) == [0, 1, 2, 3, 5]
  expect arrows(result) == ["0→1 (10)", "1→2 (20)", "2→3 (30)", "3→4 (20)"]
}

test "a negative limit fuses nothing" {
  edges = each(country_road(), line([0, 0, 0, 0, 0]))
  result = simplified(6, edges, at_most(each(-1, Int.min_value())))
  expect result.network == Network { node_count: 6, edges }
}

test "each stretch is a fused edge with its own data" {
  result = simplified(6, country_road(), at_most(50))
  expect survivors(result) == [0, 2, 5] and arrows(result) == ["0→1 (30)", "1→2 (50)"]
  expect made_of(result, 0) == [0, 1] and made_of(result, 1) == [2, 3, 4]
  expect routes(result) == ["0-1-2", "2-3-4-5"]
}

test "a node that the limit keeps is an ordinary one in positions and paths" {
  mapping = simplified(6, country_road(), at_most(50)).mapping
  expect mapping.simplified_position(:node(2)) == :kept(:node(1))
  expect mapping.simplified_position(:node(3)) == :kept(:edge(1, 30))
  expect mapping.original_position(:edge(1, 35)) == :edge(3, 5)

  trip = Network { node_count: 6, edges: country_road() }.path_from(0, [0, 1, 2, 3, 4])
  legs = [Leg { edge: 0, low: 0, high: 30 }, Leg { edge: 1, low: 0, high: 50 }]
  expect mapping.simplified_path(trip) == legs and mapping.original_path(legs) == trip
}

test "the length is counted afresh from a protected node" {
  result = simplified(6, country_road(), Options { ..at_most(50), protected: [1] })
  expect survivors(result) == [0, 1, 3, 5]
  expect arrows(result) == ["0→1 (10)", "1→2 (50)", "2→3 (20)"]
}

test "a road is followed from its start, and each stretch points as its own lowest edge does" {
  var edges = country_road()
  edges[0] = road(1, 0, 10)
  expect routes(simplified(6, edges)) == ["5-4-3-2-1-0"]

  result = simplified(6, edges, at_most(79))
  expect survivors(result) == [0, 1, 5] and arrows(result) == ["1→0 (10)", "1→2 (70)"]
  expect result.mapping.original_edges(1)
    == [1, 2, 3, 4].map(edge => Step { edge, is_reversed: false })
}

test "the nodes at the very ends of a stretch stay, even where the limit would fuse them" {
  edges = each(line([10, 0, 40, 0]), line([10, 0, 10, 0]), line([0, 0, 1, 0]))
  result = simplified(5, edges, at_most(each(0, 10)))
  expect result.network == Network { node_count: 5, edges }
}

test "the limit is applied before the nodes at the very ends are kept" {
  // Without the limit, the middle comes back as 4-3-2-1, and from its start that would keep node 2.
  edges = [road(0, 1, 0), road(2, 1, 10), road(3, 2, 10), road(4, 3, 10)]
  expect routes(simplified(5, edges)) == ["0-1", "4-3-2-1"]
  expect routes(simplified(5, edges, at_most(20))) == ["0-1", "3-2-1", "4-3"]
}

test "lengths and the limit can be as large as an Int" {
  most = Int.max_value()
  expect routes(simplified(4, line([1, most - 2, 1]), at_most(most))) == ["0-1-2-3"]
  expect routes(simplified(4, line([1, most - 2, 1]), at_most(most - 1))) == ["0-1-2", "2-3"]
}

test "a ring is followed from the node that it keeps anyway" {
  edges = [one_way(1, 2, 10), one_way(2, 3, 10), one_way(3, 0, 10), one_way(0, 1, 10)]
  expect routes(simplified(4, edges, at_most(40))) == ["1-2-3-0-1"]

  result = simplified(4, edges, at_most(30))
  expect survivors(result) == [0, 1] and arrows(result) == ["1→0 (30)", "0→1 (10)"]
  expect made_of(result, 0) == [0, 1, 2]
  expect result.network.edges.all(edge => edge.direction == :one_way)
}

// A road of five nodes, with a dead end from the middle one.
fn road_with_branch() -> List<Edge<Road>> {
  line([40, 40, 40, 40]) + [road(2, 5, 30), road(5, 6, 30)]
}

test "a spur is judged and listed whole" {
  untrimmed = simplified(7, road_with_branch(), Options { ..at_most(50), trim_shorter_than: 60 })
  expect untrimmed.network == Network { node_count: 7, edges: road_with_branch() }

  result = simplified(7, road_with_branch(), Options { ..at_most(50), trim_shorter_than: 61 })
  expect result.mapping.spurs() == [Spur { root: 2, tip: 6, length: 60, edges: [4, 5] }]
  expect result.network == Network { node_count: 5, edges: road_with_branch()[..4] }
}

fn trimmed_and_fused(limit: Int) -> Simplified<Road> {
  options = Options { ..at_most(limit), trim_shorter_than: 61, fuse_after_trimming: true }
  simplified(7, road_with_branch(), options)
}

test "the limit applies after fusing through a spur's root" {
  result = trimmed_and_fused(120)
  expect survivors(result) == [0, 3, 4] and arrows(result) == ["0→1 (120)", "1→2 (40)"]
  expect result.mapping.simplified_position(:node(6))
    == :trimmed(SpurPosition { spur: 0, distance: 60, root: :edge(0, 80) })
}

test "the limit may keep a spur's root" {
  result = trimmed_and_fused(80)
  expect survivors(result) == [0, 2, 4] and arrows(result) == ["0→1 (80)", "1→2 (80)"]
  expect result.mapping.simplified_position(:node(6))
    == :trimmed(SpurPosition { spur: 0, distance: 60, root: :node(1) })
}

// Twins from each node to the next, with their lengths ahead and back.
fn street_of(lengths: [(Int, Int)]) -> List<Edge<Road>> {
  var edges = List<Edge<Road>>()
  for n, (ahead, back) in lengths { edges.append(twins(n, n + 1, ahead, back)) }
  edges
}

fn paired_within(limit: Int) -> Options { Options { ..at_most(limit), pair_twins: true } }

test "twins are parted at the same nodes, which the lower-numbered one picks" {
  var edges = street_of([(10, 10), (10, 10), (10, 10)])
  result = simplified(4, edges, paired_within(20))
  expect routes(result) == ["0-1-2", "2-1-0", "2-3", "3-2"]
  expect [0, 1, 2, 3].map(edge => result.mapping.twin_edge(edge)) == [1, 0, 3, 2]
  expect result.mapping.simplified_places(2) == [:kept(:node(1))]
  expect result.mapping.simplified_places(1) == [:kept(:edge(0, 10)), :kept(:edge(1, 10))]

  edges.swap(0, 1)
  expect survivors(simplified(4, edges, paired_within(20))) == [0, 1, 3]
}

test "either twin's length keeps a node" {
  edges = each(street_of([(10, 1), (10, 1), (10, 1)]), street_of([(1, 10), (1, 10), (1, 10)]))
  expect survivors(simplified(4, edges, paired_within(20))) == [0, 2, 3]
}

test "both lengths are counted afresh from a node that either one keeps" {
  // By itself, the way ahead would keep node 3. From node 2, it reaches the end.
  edges = street_of([(10, 11), (10, 11), (10, 11), (10, 11)])
  expect routes(simplified(5, edges, paired_within(30))) == ["0-1-2", "2-1-0", "2-3-4", "4-3-2"]
}

test "both twins may keep nodes" {
  edges = street_of([(10, 1), (10, 1), (10, 1), (1, 10), (1, 10), (1, 10)])
  expect survivors(simplified(7, edges, paired_within(20))) == [0, 2, 4, 6]
}

test "twins of different lengths aren't cut into slivers" {
  result = simplified(5, street_of([(20, 20), (20, 25), (20, 20), (30, 35)]), paired_within(60))
  expect survivors(result) == [0, 2, 4]
  expect arrows(result) == ["0→1 (40)", "1→0 (45)", "1→2 (50)", "2→1 (55)"]
}

test "the lower-numbered twin is followed from its start, even if just the other is too long" {
  var edges = street_of([(10, 12), (20, 25), (30, 31)])
  result = simplified(4, edges, paired_within(65))
  expect survivors(result) == [0, 2, 3]
  expect arrows(result) == ["0→1 (30)", "1→0 (37)", "1→2 (30)", "2→1 (31)"]

  edges.swap(0, 1)
  swapped = simplified(4, edges, paired_within(65))
  expect survivors(swapped) == [0, 1, 3]
  expect arrows(swapped) == ["1→0 (12)", "0→1 (10)", "1→2 (50)", "2→1 (56)"]
}

test "a ring of twins still keeps its own node" {
  edges = street_of([(10, 10), (10, 10), (10, 10)]) + twins(3, 0, 10, 10)
  expect routes(simplified(4, edges, paired_within(40))) == ["0-1-2-3-0", "0-3-2-1-0"]
  expect routes(simplified(4, edges, paired_within(30))) == ["0-1-2-3", "3-2-1-0", "3-0", "0-3"]
}

test "a ring of twins is parted where its longer direction would pass the limit" {
  edges = street_of([(10, 10), (10, 25), (10, 10)]) + twins(3, 0, 10, 10)
  result = simplified(4, edges, paired_within(40))
  expect survivors(result) == [0, 2]
  expect arrows(result) == ["0→1 (20)", "1→0 (35)", "1→0 (20)", "0→1 (20)"]
  expect [0, 1, 2, 3].map(edge => result.mapping.twin_edge(edge)) == [1, 0, 3, 2]
}

test "the two halves of a one-way ring don't become twins" {
  result =
    simplified(3, [one_way(0, 1, 10), one_way(1, 2, 10), one_way(2, 0, 10)], paired_within(20))
  expect routes(result) == ["0-1-2", "2-0"] and result.mapping.twin_edge(each(0, 1)) is none
}
