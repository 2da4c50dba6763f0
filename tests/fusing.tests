import passthrough { Edge, Network, Options, Step, simplify }
import ./support/roads { Road, Turn, one_way, road, routes, simplified }

test "a chain becomes one edge, with its data in order" {
  result = simplified(4, [road(1, 2, 5), road(3, 2, 7), road(1, 0, 1)])
  fused = Edge { from: 0, to: 1, length: 13, data: Road { surface: :paved, nodes: [0, 1, 2, 3] } }
  expect result.network == Network { node_count: 2, edges: [fused] }
}

test "the mapping links the nodes and edges of the two networks" {
  mapping = simplified(5, [road(1, 2, 5), road(3, 2, 7), road(1, 0, 1)]).mapping
  expect [0, 1, 2, 3, 4].map(node => mapping.simplified_node(node)) == [0, none, none, 1, 2]
  expect [0, 1, 2].map(node => mapping.original_node(node)) == [0, 3, 4]
  expect mapping.edge_fate(2) == :fused(0)
  expect mapping.original_edges(0) == [
    Step { edge: 2, is_reversed: true },
    Step { edge: 0, is_reversed: false },
    Step { edge: 1, is_reversed: true },
  ]

  expect mapping.simplified_node(5) fails :unknown_node(5)
  expect mapping.original_node(3) fails :unknown_node(3)
  expect mapping.edge_fate(-1) fails :unknown_edge(-1)
  expect mapping.original_edges(1) fails :unknown_edge(1)
}

test "a one-way chain stays one-way" {
  result = simplified(4, [one_way(1, 0, 1), one_way(3, 2, 1), one_way(2, 1, 1)])
  expect routes(result) == ["3-2-1-0"] and result.network.edges[0].direction == :one_way
}

test "a node stays where the kind changes, or if it's protected" {
  edges = [road(0, 1, 1), road(1, 2, 1), road(2, 3, 1, :gravel), road(3, 4, 1, :gravel)]
  expect routes(simplified(5, edges)) == ["0-1-2", "2-3-4"]
  expect routes(simplified(5, edges, Options { protected: [3] })) == ["0-1-2", "2-3", "3-4"]
}

test "a node stays if the kind changes in any way that it can be passed" {
  (ahead, back) = (Turn { from: 0, via: 1, to: 2 }, Turn { from: 2, via: 1, to: 0 })
  two_way = [road(0, 1, 1), road(2, 1, 1)]
  expect routes(simplified(3, two_way, banned: [each(ahead, back)])) == ["0-1", "2-1"]

  onward = [one_way(1, 2, 1), one_way(0, 1, 1)]
  expect routes(simplified(3, onward, banned: [ahead])) == ["1-2", "0-1"]
  expect routes(simplified(3, onward, banned: [back])) == ["0-1-2"]
}

test "an isolated ring becomes a loop" {
  result = simplified(3, [road(1, 2, 1), road(2, 0, 2), road(1, 0, 3)])
  expect routes(result) == ["1-2-0-1"] and result.network.node_count == 1
  expect result.network.edges[0].length == 6
}

test "parallel chains stay apart" {
  edges = [road(0, 2, 1), road(2, 1, 1), road(0, 3, 1), road(3, 1, 1), road(0, 1, 9)]
  expect routes(simplified(4, edges)) == ["0-2-1", "0-3-1", "0-1"]
}

test "an empty network is left empty" {
  expect simplified(0, []).network == Network<Road> { node_count: 0, edges: [] }
}

test "a bad network is refused" {
  expect simplified(1, [road(0, 1, 1)]) fails :unknown_endpoint(0)
  expect simplified(1, [], Options { protected: [1] }) fails :unknown_protected_node(1)
}

fn refusal_with_node_7_protected(edges: [Edge<Road>]) -> Text {
  _ = simplified(2, edges, Options { protected: [7] }) catch error { return "{error}" }
  panic("the network was accepted")
}

test refusal_with_node_7_protected {
  [road(0, 1, -1), road(0, 5, 1)] => "edge 0 has a negative length"
  [road(0, 1, 1), road(0, 5, -1)] => "edge 1 ends at a node that isn't in the network"
  [road(0, 1, 1)]                 => "protected node 7 isn't in the network"
}

// The data is the edge's climb, from its `from` to its `to`.
fn slopes(climbs: [(Int, Int, Int)]) -> Network<Int> {
  edges = climbs.map(((from, to, data)) => Edge { from, to, length: 1, data })
  Network { node_count: 4, edges }
}

test "edges are compared as they face the same way" {
  hill = slopes([(0, 1, 5), (2, 1, -3), (3, 2, 4)])
  result = simplify(hill, (a, b) => a.sign() == b.sign(), (edit a, b) => { a += b }, a => -a)
  expect result.network.edges.map(edge => edge.data) == [8, 4]
}

data TooSteep {}

test "a failure in the caller's function is passed on" {
  hill = slopes([(0, 1, 5), (1, 2, 6)])
  expect simplify(
    hill,
    (_, _) => true,
    (edit a, b) => {
      a += b
      if a > 10 { fail TooSteep {} }
    },
    a => -a,
  ) fails TooSteep {}
}

test "a failure in judging or reversing is passed on too" {
  hill = slopes([(0, 1, 5), (1, 2, 6)])
  expect simplify(
    hill,
    (a, _) => gentle(a) > 0,
    (edit a, b) => { a += b },
    a => -a,
  ) fails TooSteep {}
  expect simplify(
    hill,
    (_, _) => true,
    (edit a, b) => { a += b },
    a => -gentle(a),
  ) fails TooSteep {}
}

fn gentle(climb: Int) -> Int {
  if climb.abs() > 4 { fail TooSteep {} }
  climb
}

test "the data of one-way edges is never reversed" {
  edges = slopes([(1, 2, 5), (2, 3, 6), (0, 1, 7)]).edges
    .map(edge => Edge { ..edge, direction: :one_way })
  hill = Network { node_count: 4, edges }
  result = simplify(hill, (_, _) => true, (edit a, b) => { a = 10 * a + b }, a => -gentle(a))
  expect result.network.edges.map(edge => edge.data) == [756]
}
