// Examples of edges of no length at the ends of what would be one fused edge.

import passthrough { Leg, Network, Options, Spur }
import ./support/roads { arrows, made_of, one_way, road, simplified, survivors }

test "an edge of no length doesn't open a way back along itself" {
  edges = [one_way(0, 1, 0), one_way(1, 2, 10), one_way(0, 3, 5)]
  result = simplified(4, edges)
  expect result.network == Network { node_count: 4, edges }
  expect result.mapping.simplified_position(:node(1)) == :kept(:node(1))

  path = [Leg { edge: 1, low: 0, high: 0 }, Leg { edge: 2, low: 0, high: 5 }]
  expect result.mapping.original_path(path) fails :not_joined(1)
}

test "a path that stops at a gate of no length doesn't come back having passed it" {
  edges = [road(0, 1, 10), road(1, 2, 0)]
  result = simplified(3, edges, Options { protected: [2] })
  path = [Leg { edge: 0, low: 0, high: 10 }]
  expect result.mapping.original_path(result.mapping.simplified_path(path)) == path
  expect result.network == Network { node_count: 3, edges }
}

test "the nodes at either very end stay, and edges of no length further inside are fused" {
  lengths = [0, 0, 10, 0, 20, 0]
  edges = List.filled_by(6, n => road(n, n + 1, lengths[n]))
  result = simplified(7, edges)
  expect survivors(result) == [0, 1, 2, 5, 6]
  expect arrows(result) == ["0→1 (0)", "1→2 (0)", "2→3 (30)", "3→4 (0)"]
  expect made_of(result, 2) == [2, 3, 4]
  expect result.mapping.simplified_position(:node(each(3, 4))) == :kept(:edge(2, 10))

  limited = simplified(7, edges, Options { max_fused_length: 25 })
  expect limited.network == Network { node_count: 7, edges }
}

test "a ring keeps its own node, and one that's no distance from it" {
  result = simplified(3, [road(0, 1, 10), road(1, 2, 10), road(2, 0, 0)])
  expect survivors(result) == [0, 2] and arrows(result) == ["0→1 (20)", "1→0 (0)"]
}

test "a spur's root stays if fusing after trimming would put it at the very end" {
  edges = [one_way(0, 1, 0), one_way(1, 2, 100), road(1, 3, 2)]
  options = Options { protected: [0], trim_shorter_than: 10, fuse_after_trimming: true }
  expect simplified(4, edges, options).network == Network { node_count: 3, edges: edges[..2] }
}

test "a spur that ends in an edge of no length is judged and listed whole" {
  edges = [road(0, 1, 100), road(1, 2, 100), road(1, 3, 2), road(3, 4, 0)]
  expect simplified(5, edges, Options { trim_shorter_than: 10 }).mapping.spurs()
    == [Spur { root: 1, tip: 4, length: 2, edges: [2, 3] }]
}
