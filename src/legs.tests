import ./network { Edge, Network, links_of }
import /tests/support/legs { ahead, back }

// 0 <-10-> 1 -20-> 2 <-0-> 3, with a loop at 0.
fn town() -> Network<Bool> {
  edges: List<Edge<Bool>> = [
    Edge { from: 0, to: 1, length: 10, data: true },
    Edge { from: 1, to: 2, length: 20, data: true, direction: :one_way },
    Edge { from: 3, to: 2, length: 0, data: true },
    Edge { from: 0, to: 0, length: 5, data: true },
  ]

  Network { node_count: 4, edges }
}

fn checked(path: [Leg]) -> Bool {
  links = links_of(town())
  check_path(path, edge => links.get(edge), (_, _) => none)
  true
}

test "a path of whole edges gets its directions from its start" {
  path = town().path_from(1, [0, 3, 0, 1, 2])
  expect path == [back(0, 0, 10), ahead(3, 0, 5), ahead(0, 0, 10), ahead(1, 0, 20), back(2, 0, 0)]
  expect checked(path)
}

test "edges that don't make a path are refused" {
  expect town().path_from(0, [0, 4]) fails :unknown_edge(1)
  expect town().path_from(0, [0, 2]) fails :not_joined(1)
  expect town().path_from(2, [1]) fails :wrong_way(0)
}

test "a path may be empty, start and end inside edges, and turn around" {
  expect checked([])
  expect checked([ahead(0, 2, 7), back(0, 5, 7), ahead(0, 5, 10), ahead(1, 0, 3)])
}

test "a path that can't be traveled is refused" {
  expect checked([ahead(each(-1, 4), 0, 0)]) fails :unknown_edge(0)
  expect checked([each(ahead(0, -1, 3), ahead(0, 4, 3), ahead(0, 0, 11))]) fails :outside_edge(0)
  expect checked([back(1, 0, 20)]) fails :wrong_way(0)
  expect checked([ahead(0, 0, 9), ahead(1, 0, 20)]) fails :not_joined(1)
  expect checked([ahead(0, 0, 9), ahead(1, 9, 20)]) fails :not_joined(1)
  expect checked([ahead(1, 0, 20), ahead(2, 0, 0)]) fails :not_joined(1)
}
