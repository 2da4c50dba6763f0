import passthrough { Edge, Options, Spur, SpurDirection, SpurPosition }
import ./support/roads { Road, one_way, road, routes, simplified, with_spur }

// A long road, 0-1-2, with a dead end of length 5 that goes 1-3-4.
fn road_with_dead_end() -> List<Edge<Road>> {
  [road(0, 1, 50), road(1, 2, 50), road(4, 3, 2), road(1, 3, 3)]
}

const trimming = Options { trim_shorter_than: 6 }
const trimming_and_fusing = Options { trim_shorter_than: 6, fuse_after_trimming: true }

test "a short dead end is trimmed, and its junction stays" {
  result = simplified(5, road_with_dead_end(), trimming)
  expect routes(result) == ["0-1", "1-2"] and result.network.node_count == 3
  expect result.mapping.spurs() == [Spur { root: 1, tip: 4, length: 5, edges: [3, 2] }]
  expect result.mapping.edge_fate(2) == :trimmed(0) and result.mapping.edge_fate(1) == :fused(1)
}

test "the limit is on the whole dead end, and one that's just that long stays" {
  limit = each(-1, 0, 3, 5)
  expect simplified(5, road_with_dead_end(), Options { trim_shorter_than: limit }).mapping.spurs()
    == []
}

test "the caller can have the former junction fused" {
  expect routes(simplified(5, road_with_dead_end(), trimming_and_fusing)) == ["0-1-2"]
}

test "a former junction stays if the edges that are left differ" {
  edges = [road(0, 1, 50), each(road(1, 2, 50, :gravel), one_way(1, 2, 50)), road(1, 3, 1)]
  expect routes(simplified(4, edges, trimming_and_fusing)) == ["0-1", "1-2"]
}

test "a dead end isn't trimmed if any of its nodes is protected" {
  options = Options { ..trimming, protected: [each(1, 3, 4)] }
  expect simplified(5, road_with_dead_end(), options).mapping.spurs() == []
}

test "a dead end isn't trimmed if its kind changes" {
  edges = [road(0, 1, 50), road(1, 2, 50), road(1, 3, 1), road(3, 4, 1, :gravel)]
  expect routes(simplified(5, edges, trimming)) == ["0-1", "1-2", "1-3", "3-4"]
}

test "a dead end is trimmed whichever way it goes, and the spur and its places say which" {
  (edge, direction) = each(
    (one_way(1, 3, 5), SpurDirection.away_from_root),
    (one_way(3, 1, 5), SpurDirection.toward_root),
    (road(1, 3, 5), SpurDirection.both_ways),
    (road(3, 1, 5), SpurDirection.both_ways),
  )

  mapping = with_spur(edge)
  expect mapping.spurs() == [Spur { root: 1, tip: 3, length: 5, edges: [2], direction }]
  expect mapping.simplified_position(:node(3))
    == :trimmed(SpurPosition { spur: 0, distance: 5, root: :node(1), direction })
}

test "a short island isn't a spur, and nor is a short loop" {
  expect routes(simplified(3, [road(0, 1, 1), road(1, 2, 1)], trimming)) == ["0-1-2"]
  edges = [road(0, 1, 50), road(1, 2, 1), road(2, 1, 1)]
  expect routes(simplified(3, edges, trimming)) == ["0-1", "1-2-1"]
}

test "a star of spurs leaves its center" {
  result = simplified(4, [road(1, 0, 1), road(1, 2, 1), road(1, 3, 1)], trimming_and_fusing)
  expect result.network.node_count == 1 and result.mapping.original_node(0) == 1
}

test "trimming a fork doesn't go on to trim its stem" {
  edges = [road(0, 1, 50), road(1, 2, 50), road(1, 3, 1), road(3, 4, 1), road(3, 5, 1)]
  expect routes(simplified(6, edges, trimming_and_fusing)) == ["0-1", "1-2", "1-3"]
}

test "a ring survives the loss of its only spur" {
  edges = [road(0, 1, 1), road(1, 2, 1), road(2, 0, 1), road(2, 3, 1)]
  expect routes(simplified(4, edges, trimming)) == ["2-0-1-2"]
  expect routes(simplified(4, edges, trimming_and_fusing)) == ["0-1-2-0"]
}
