fn two_nodes(edges: [(Int, Int, Int)]) -> Network<Bool> {
  Network {
    node_count: 2,
    edges: edges.map(((from, to, length)) => Edge { from, to, length, data: true }),
  }
}

test "loops, parallel edges and edges of no length are accepted" {
  expect links_of(two_nodes([(0, 0, 4), (0, 1, 0), (0, 1, 7)])) == [
    Link { from: 0, to: 0, length: 4, direction: :two_way },
    Link { from: 0, to: 1, length: 0, direction: :two_way },
    Link { from: 0, to: 1, length: 7, direction: :two_way },
  ]
}

test "an edge has to end at nodes of the network" {
  bad = each(-1, 2, Int.max_value())
  expect links_of(two_nodes([(0, 1, 1), (bad, 1, 1)])) fails :unknown_endpoint(1)
  expect links_of(two_nodes([(0, bad, 1)])) fails :unknown_endpoint(0)
}

test "a length can't be negative" {
  expect links_of(two_nodes([(0, 1, 1), (0, 1, -1)])) fails :negative_length(1)
}

test "the lengths have to add up to an Int" {
  expect links_of(two_nodes([(0, 1, Int.max_value() - 1), (0, 1, 1)])).size == 2
  expect links_of(two_nodes([(0, 1, Int.max_value()), (0, 1, 1)])) fails :too_long
}

test "protected nodes may repeat, but have to exist" {
  expect protection_flags(3, [2, 0, 2]) == [true, false, true]
  expect protection_flags(3, [3]) fails :unknown_protected_node(3)
  expect protection_flags(3, [-1]) fails :unknown_protected_node(-1)
}
