import passthrough { Edge, Mapping, Options, Placement, Position, SpurPosition }
import ./support/roads { Road, road, simplified }
import ./support/samples { on_random_samples }

// 0 -10-> 1 <-20- 2 -30-> 3, with a spur 2 <-3- 4 <-2- 5.
fn lane_with_spur(fuse_after_trimming: Bool) -> Mapping {
  edges = [road(0, 1, 10), road(2, 1, 20), road(2, 3, 30), road(4, 2, 3), road(5, 4, 2)]
  simplified(6, edges, Options { trim_shorter_than: 6, fuse_after_trimming }).mapping
}

test "a point keeps its place, even on an edge that was turned around" {
  (original, simple) = each(
    (Position.node(3), Position.node(2)),
    (Position.node(1), Position.edge(0, 10)),
    (Position.edge(0, 0), Position.edge(0, 0)),
    (Position.edge(0, 4), Position.edge(0, 4)),
    (Position.edge(1, 4), Position.edge(0, 26)),
    (Position.edge(2, 30), Position.edge(1, 30)),
  )

  expect lane_with_spur(false).simplified_position(original) == :kept(simple)
  expect lane_with_spur(false).original_position(simple) == original
}

test "a point on a spur says how far it is from what's left" {
  (original, distance) =
    each((Position.node(5), 5), (Position.node(4), 3), (Position.edge(3, 1), 2))
  on_spur = SpurPosition { spur: 0, distance, root: :node(1) }
  expect lane_with_spur(false).simplified_position(original) == :trimmed(on_spur)
  fused = SpurPosition { ..on_spur, root: :edge(0, 30) }
  expect lane_with_spur(true).simplified_position(original) == :trimmed(fused)
}

test "a point that isn't in the network is refused" {
  mapping = lane_with_spur(false)
  expect mapping.simplified_position(:node(6)) fails :unknown_node(6)
  expect mapping.simplified_position(:edge(5, 0)) fails :unknown_edge(5)
  expect mapping.simplified_position(:edge(0, 11)) fails :outside_edge(0, 11)
  expect mapping.simplified_position(:edge(0, -1)) fails :outside_edge(0, -1)
  expect mapping.original_position(:node(3)) fails :unknown_node(3)
  expect mapping.original_position(:edge(2, 0)) fails :unknown_edge(2)
  expect mapping.original_position(:edge(0, 31)) fails :outside_edge(0, 31)
  expect mapping.original_position(:edge(0, -1)) fails :outside_edge(0, -1)
}

test "of several nodes at one offset, the first is returned" {
  mapping = simplified(4, [road(0, 1, 5), road(1, 2, 0), road(2, 3, 5)]).mapping
  expect mapping.simplified_position(:node(2)) == :kept(:edge(0, 5))
  expect mapping.original_position(:edge(0, 5)) == :node(1)
}

test "offsets can be as large as an Int" {
  most = Int.max_value()
  mapping = simplified(3, [road(0, 1, 1), road(2, 1, most - 1)]).mapping
  expect mapping.simplified_position(:edge(1, 0)) == :kept(:edge(0, most))
  expect mapping.original_position(:edge(0, most)) == :edge(1, 0)
}

fn all_points(node_count: Size, edges: [Edge<Road>]) -> List<Position> {
  var points = List.filled_by(node_count, node => Position.node(node))
  for number, edge in edges {
    for offset in 0..=edge.length { points.push(:edge(number, offset)) }
  }

  points
}

test "every simplified point comes back from the original network, or as its node's first place" {
  set_time_limit(120s)
  on_random_samples(1000, (sample, result, edit _) => {
    shared = sample.shared_nodes(result)
    for point in all_points(result.network.node_count, result.network.edges) {
      original = result.mapping.original_position(point)
      first = if shared.any(found => found.place == point) {
        shared.filter(found => original == :node(found.node))[0].place
      } else {
        point
      }

      expect result.mapping.simplified_position(original) == :kept(first)
    }
  })
}

test "every original point is placed as far along its chain as a walk finds it" {
  set_time_limit(120s)
  on_random_samples(1000, (sample, result, edit _) => {
    mapping = result.mapping
    var places = List.filled(sample.node_count, List<Placement>())
    for number in 0..result.network.edges.size {
      var walked = 0
      for index, step in mapping.original_edges(number) {
        edge = sample.edges[step.edge]
        node = if step.is_reversed { edge.to } else { edge.from }
        if index > 0 { places[node].push(:kept(:edge(number, walked))) }

        for gone in 0..=edge.length {
          point = Position.edge(step.edge, if step.is_reversed { edge.length - gone } else { gone })
          placed = Position.edge(number, walked + gone)
          expect mapping.simplified_position(point) == :kept(placed)
          if 0 < gone < edge.length { expect mapping.original_position(placed) == point }
        }

        walked += edge.length
      }
    }

    for number in 0..result.network.node_count {
      places[mapping.original_node(number)].push(:kept(:node(number)))
    }

    expect_places(mapping, places)
  })
}

// Each node for which any places were found has just those, and translates to the first.
fn expect_places(mapping: Mapping, places: [List<Placement>]) {
  for node, found in places {
    first = found.first() else continue
    expect mapping.simplified_places(node) == found
    expect mapping.simplified_position(:node(node)) == first
  }
}

test "an offset where nodes were fused away translates to the first of them" {
  set_time_limit(120s)
  on_random_samples(1000, (sample, result, edit _) => {
    for number, fused in result.network.edges {
      steps = result.mapping.original_edges(number)
      offsets = List.filled_by(steps.size - 1, last => {
        steps[..last + 1].sum(step => sample.edges[step.edge].length)
      })

      for offset in offsets {
        first = offsets.find(offset) else panic("it's in the list")
        expect result.mapping.original_position(:edge(number, offset))
          == :node(fused.data.nodes[first + 1])
      }
    }
  })
}

test "every point on a spur is as far from its root as a walk finds it, and has its direction" {
  set_time_limit(120s)
  on_random_samples(1000, (sample, result, edit _) => {
    mapping = result.mapping
    var places = List.filled(sample.node_count, List<Placement>())
    for number, spur in mapping.spurs() {
      :kept(root) = mapping.simplified_position(:node(spur.root)) else panic("the root is gone")
      at_root = SpurPosition { spur: number, distance: 0, root, direction: spur.direction }
      var at = spur.root, walked = 0
      for edge_number in spur.edges {
        edge = sample.edges[edge_number]
        for gone in 0..=edge.length {
          point =
            Position.edge(edge_number, if edge.from == at { gone } else { edge.length - gone })
          expect mapping.simplified_position(point)
            == :trimmed(SpurPosition { ..at_root, distance: walked + gone })
        }

        at = if edge.from == at { edge.to } else { edge.from }
        walked += edge.length
        places[at].push(:trimmed(SpurPosition { ..at_root, distance: walked }))
      }
    }

    expect_places(mapping, places)
  })
}
