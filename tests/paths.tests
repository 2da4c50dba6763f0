import passthrough { Leg, Mapping, Network, Options }
import ./support/legs { ahead, back }
import ./support/path_model {
  all_moves, can_be_traveled, end_of, hidden_edges, joins, nodes_reached, off_spurs, stops,
  unit_moves,
}
import ./support/random_paths { random_path, random_trip, spoiled, with_pauses, with_random_pauses }
import ./support/roads { arrows, one_way, road, simplified, with_spur }
import ./support/samples { on_random_samples }

// 0 -10-> 1 <-20- 2 -30-> 3, with a spur 2 -3-> 4. It's fused into one edge.
fn fused_lane() -> Mapping {
  edges = [road(0, 1, 10), road(2, 1, 20), road(2, 3, 30), road(2, 4, 3)]
  simplified(5, edges, Options { trim_shorter_than: 6, fuse_after_trimming: true }).mapping
}

fn expect_same_route(mapping: Mapping, simple: [Leg], original: [Leg]) {
  expect mapping.original_path(simple) == original
  expect mapping.simplified_path(original) == simple
}

test "a whole fused edge is all of its original edges, in either direction" {
  mapping = fused_lane()
  expect_same_route(mapping, [], [])
  expect_same_route(mapping, [ahead(0, 0, 60)], [ahead(0, 0, 10), back(1, 0, 20), ahead(2, 0, 30)])
  expect_same_route(mapping, [back(0, 0, 60)], [back(2, 0, 30), ahead(1, 0, 20), back(0, 0, 10)])
}

test "a path can start, turn around and end inside a fused edge" {
  mapping = fused_lane()
  expect_same_route(mapping, [ahead(0, 10, 30)], [back(1, 0, 20)])
  original = [ahead(0, 4, 10), back(1, 5, 20), ahead(1, 5, 8)]
  expect_same_route(mapping, [ahead(0, 4, 25), back(0, 22, 25)], original)
}

test "each lap of a ring is a leg" {
  ring = simplified(2, [one_way(0, 1, 1), one_way(1, 0, 1)]).mapping
  lap = [ahead(0, 0, 1), ahead(1, 0, 1)]
  expect_same_route(ring, [ahead(0, 0, 2), ahead(0, 0, 2)], lap[..] + lap)

  laps = [ahead(0, 0, 0), ahead(0, 0, 0)]
  expect_same_route(simplified(1, [one_way(0, 0, 0)]).mapping, laps, laps)
}

test "a trip around a fused ring keeps its way as legs, but not as edge numbers" {
  edges = [road(0, 1, 10), road(1, 2, 1), road(2, 3, 2), road(3, 1, 3)]
  result = simplified(4, edges)
  expect arrows(result) == ["0→1 (10)", "1→1 (6)"]

  trip = Network { node_count: 4, edges }.path_from(0, [0, 3, 2, 1])
  expect_same_route(result.mapping, [ahead(0, 0, 10), back(1, 0, 6)], trip)

  from_numbers = result.network.path_from(0, [0, 1])
  expect result.mapping.original_path(from_numbers).map(leg => leg.edge) == [0, 1, 2, 3]
}

test "legs that run on are joined in the simplified network, but not in the original" {
  mapping = simplified(3, [road(0, 1, 10), road(1, 2, 20)]).mapping
  path = [ahead(0, 0, 3), ahead(0, 3, 5)]
  expect mapping.simplified_path(path) == [ahead(0, 0, 5)]
  expect mapping.simplified_path_lossy(path) == [ahead(0, 0, 5)]
  expect mapping.original_path(path) == path
}

test "edges of no length are covered once" {
  edges = [road(0, 1, 0), road(1, 2, 5), road(2, 3, 0), road(3, 4, 5), road(4, 5, 0)]
  mapping = simplified(6, edges).mapping
  whole = Network { node_count: 6, edges }.path_from(0, [0, 1, 2, 3, 4])
  expect_same_route(mapping, [ahead(0, 0, 0), ahead(1, 0, 10), ahead(2, 0, 0)], whole)
  expect mapping.original_path([ahead(1, 0, 5), ahead(1, 5, 5), ahead(1, 5, 10)]) == whole[1..4]
}

test "a path loses the edge of no length that it ends on, unless its last node is protected" {
  edges = [one_way(0, 1, 5), one_way(1, 2, 0), one_way(2, 3, 5)]
  path = [ahead(0, 0, 5), ahead(1, 0, 0)]
  fused = simplified(4, edges)
  expect arrows(fused) == ["0→1 (10)"]
  expect fused.mapping.simplified_path(path) == [ahead(0, 0, 5)]
  expect fused.mapping.original_path([ahead(0, 0, 5)]) == [ahead(0, 0, 5)]

  kept = simplified(4, edges, Options { protected: [2] })
  expect kept.network == Network { node_count: 4, edges }
  expect_same_route(kept.mapping, path, path)
}

test "a visit to a spur is only left out on request" {
  mapping = fused_lane()
  path = [back(1, 0, 20), ahead(3, 0, 3), back(3, 0, 3), ahead(2, 0, 30)]
  expect mapping.simplified_path(path) fails :on_spur(1)
  expect mapping.simplified_path_lossy(path) == [ahead(0, 10, 60)]
}

test "a pause on a spur is left out, wherever on it that is" {
  mapping = with_spur(road(1, 3, 5))
  expect mapping.simplified_path([ahead(2, 0, 0), ahead(1, 0, 100)]) == [ahead(1, 0, 100)]
  offset = each(0, 2, 5)
  expect mapping.simplified_path([ahead(2, offset, offset)]) == []
}

test "any other leg on a spur is refused, and the first is named" {
  mapping = with_spur(road(1, 3, 5))
  expect mapping.simplified_path([ahead(2, 0, 0), ahead(2, 0, 2)]) fails :on_spur(1)
  expect with_spur(road(1, 3, 0)).simplified_path([ahead(2, 0, 0), back(2, 0, 0)]) fails :on_spur(0)
}

test "a pause on a spur doesn't mend a broken path" {
  mapping = with_spur(road(1, 3, 5))
  expect mapping.simplified_path([ahead(2, 2, 2), ahead(1, 0, 100)]) fails :not_joined(1)
  expect mapping.simplified_path([ahead(2, 6, 6)]) fails :outside_edge(0)
}

fn refusal(mapping: Mapping, path: [Leg]) -> Text {
  _ = mapping.simplified_path(path) catch error { return "{error}" }
  panic("the path was accepted")
}

test "a broken path is refused as broken, even if an earlier leg is on a spur" {
  mapping = with_spur(road(1, 3, 5))
  expect refusal(mapping, [ahead(2, 0, 5), ahead(1, 0, 100)])
    == "leg 1 doesn't start where the path has got to"
  expect refusal(mapping, [ahead(2, 0, 5), back(2, 0, 5), ahead(1, 0, 100)])
    == "leg 0 is on a spur that was trimmed"
}

test "a path is checked against its own network" {
  mapping = fused_lane()
  expect mapping.original_path([ahead(1, 0, 1)]) fails :unknown_edge(0)
  expect mapping.original_path([ahead(0, 0, 5), ahead(0, 6, 9)]) fails :not_joined(1)
  expect mapping.simplified_path([ahead(0, 0, 60)]) fails :outside_edge(0)
  expect mapping.simplified_path_lossy([ahead(0, 0, 10), ahead(2, 0, 30)]) fails :not_joined(1)
}

test "a simplified path is as long in the original network, and has the same ends" {
  set_time_limit(120s)
  on_random_samples(1000, (sample, result, edit rng) => {
    path = random_path(edit rng, result.network.edges, sample.shared_nodes(result))
    original = result.mapping.original_path(path)
    expect joins(sample.edges, original) and unit_moves(original).size == unit_moves(path).size
    expect unit_moves(result.mapping.simplified_path(original)) == unit_moves(path)
    if path.is_empty() { return }

    start = result.mapping.original_position(end_of(result.network.edges, path[0], true))
    expect end_of(sample.edges, original[0], true) == start
    end = result.mapping.original_position(end_of(result.network.edges, path[path.size - 1], false))
    expect end_of(sample.edges, original[original.size - 1], false) == end
  })
}

test "an original path comes back as the same route, apart from its spurs" {
  set_time_limit(120s)
  on_random_samples(1000, (sample, result, edit rng) => {
    path = random_path(edit rng, sample.edges)
    kept = off_spurs(result.mapping, path)
    simple = result.mapping.simplified_path_lossy(path)
    expect joins(result.network.edges, simple, sample.shared_nodes(result))
    expect unit_moves(result.mapping.original_path(simple)) == unit_moves(kept)
    if kept == path {
      expect result.mapping.simplified_path(path) == simple
    } else {
      expect result.mapping.simplified_path(path) fails :on_spur(_)
    }
  })
}

// `unit_moves` can't see an edge of no length, so this compares the legs themselves.
test "a trip along whole fused edges translates exactly, even where they have no length" {
  set_time_limit(120s)
  on_random_samples(3000, (sample, result, edit rng) => {
    trip = random_trip(edit rng, result.network.edges)
    original = trip.flat_map(leg => {
      legs = result.mapping.original_edges(leg.edge).map(step => Leg {
        edge: step.edge,
        low: 0,
        high: sample.edges[step.edge].length,
        is_reversed: step.is_reversed != leg.is_reversed,
      })

      if leg.is_reversed { legs.reversed() } else { legs }
    })

    expect_same_route(result.mapping, trip, original)
  })
}

test "a path keeps its edges of no length, unless it stops beside some inside a fused edge" {
  set_time_limit(120s)
  var crossings = 0

  // A limit leaves fewer such edges inside, so it takes more networks to find as many.
  (with_limit, seeds) = each((false, 10_000), (true, 25_000))
  on_random_samples(seeds, (sample, result, edit rng) => {
    mapping = result.mapping
    path = random_path(edit rng, sample.edges)
    kept = off_spurs(mapping, path)
    ends = stops(sample.edges, kept)
    hidden = hidden_edges(sample.edges, mapping)
    if hidden.any(edge => ends.has(:node(edge.from)) or ends.has(:node(edge.to))) { return }
    expect all_moves(mapping.original_path(mapping.simplified_path_lossy(path))) == all_moves(kept)
    crossings += kept.count(leg => hidden.has(sample.edges[leg.edge]))
  }, with_limit: with_limit)

  expect crossings > 100
}

test "a translated route reaches just the surviving nodes that it reached before" {
  set_time_limit(120s)
  on_random_samples(1000, (sample, result, edit rng) => {
    (edges, mapping) = (result.network.edges, result.mapping)

    path = random_path(edit rng, sample.edges)
    kept = off_spurs(mapping, path)
    expect nodes_reached(edges, mapping.simplified_path_lossy(path))
      == nodes_reached(sample.edges, kept).filter_map(node => mapping.simplified_node(node))

    simple = random_path(edit rng, edges, sample.shared_nodes(result))
    passed = nodes_reached(sample.edges, mapping.original_path(simple))
    expect passed.filter_map(node => mapping.simplified_node(node)) == nodes_reached(edges, simple)
  })
}

test "a path is accepted just if it can be traveled" {
  set_time_limit(120s)
  on_random_samples(1000, (sample, result, edit rng) => {
    original = spoiled(edit rng, sample.edges.size, random_path(edit rng, sample.edges))
    expect (result.mapping.simplified_path_lossy(original) succeeds)
      == can_be_traveled(sample.edges, original)

    edges = result.network.edges
    shared = sample.shared_nodes(result)
    simple = spoiled(edit rng, edges.size, random_path(edit rng, edges, shared))
    expect (result.mapping.original_path(simple) succeeds) == can_be_traveled(edges, simple, shared)
  })
}

test "of all the ways to change from an edge to its twin, just those at a node are accepted" {
  set_time_limit(120s)
  var turns = 0

  // A limit leaves fewer nodes to turn at, so it takes more networks to find as many.
  (with_limit, seeds) = each((false, 1000), (true, 3000))
  on_random_samples(
    seeds,
    (sample, result, edit _) => {
      (edges, shared) = (result.network.edges, sample.shared_nodes(result))
      for number, edge in edges {
        twin = result.mapping.twin_edge(number) else continue
        for high in 1..edge.length {
          for low in 0..edges[twin].length {
            path = [ahead(number, 0, high), ahead(twin, low, edges[twin].length)]
            if joins(edges, path, shared) {
              expect result.mapping.simplified_path(result.mapping.original_path(path)) == path
              turns += 1
            } else {
              expect result.mapping.original_path(path) fails :not_joined(1)
            }
          }
        }
      }
    },
    with_twins: true,
    with_limit: with_limit,
  )

  expect turns > 1000
}

test "a pause doesn't change a path's translation" {
  set_time_limit(120s)
  on_random_samples(1000, (sample, result, edit rng) => {
    mapping = result.mapping
    original = random_path(edit rng, sample.edges)
    expect mapping.simplified_path_lossy(with_pauses(original))
      == mapping.simplified_path_lossy(original)
    simple = random_path(edit rng, result.network.edges, sample.shared_nodes(result))
    expect mapping.original_path(with_pauses(simple)) == mapping.original_path(simple)
  })
}

test "pauses on any edge are left out, and the first move on a spur is refused" {
  set_time_limit(120s)
  var pauses_on_spurs = 0
  on_random_samples(12_000, (sample, result, edit rng) => {
    mapping = result.mapping
    path = copy random_path(edit rng, sample.edges).first_items(rng.below(5))
    paused = with_random_pauses(edit rng, sample.edges, path)
    on_spurs = paused.filter(leg => mapping.edge_fate(leg.edge) is :trimmed(_))
    if paused.find_where(leg => on_spurs.has(leg) and path.has(leg)) is some(first) {
      expect mapping.simplified_path(paused) fails :on_spur(first)
    } else {
      expect mapping.simplified_path(paused) == mapping.simplified_path(path)
      pauses_on_spurs += on_spurs.size
    }
  }, with_limit: false)

  expect pauses_on_spurs > 100
}
