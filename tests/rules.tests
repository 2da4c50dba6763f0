// Checks the rules of SPEC.md on many networks, against slow and plain definitions of them.

import passthrough { Edge, EdgeFate, Options, Placement, Simplified, Spur }
import ./support/roads { Road, Turn, made_of, road, simplified, survivors }
import ./support/samples {
  Sample, random_sample, small_samples, small_samples_with_twins, small_streets,
}

test "the rules hold in random networks" {
  set_time_limit(120s)
  with_twins = each(false, true)
  for seed in 0..3000 { check_rules(random_sample(u64(seed), with_twins)) }
}

test "the rules hold when the kind depends on the way of travel" {
  set_time_limit(120s)
  with_twins = each(false, true)
  for seed in 0..3000 {
    check_rules(random_sample(u64(seed), with_twins).with_bans(u64(seed)))
  }
}

test "the rules hold in every small network" {
  set_time_limit(120s)
  options = Options { trim_shorter_than: 2, fuse_after_trimming: each(false, true) }
  for sample in small_samples(options) { check_rules(sample) }
}

test "the rules hold in every small network of twins and one-way edges" {
  set_time_limit(120s)
  options = Options { trim_shorter_than: 3, fuse_after_trimming: each(false, true) }
  for sample in small_samples_with_twins(options) { check_rules(sample) }
}

test "the rules hold in random networks with a length limit" {
  set_time_limit(120s)
  with_twins = each(false, true)
  for seed in 0..3000 {
    check_rules(random_sample(u64(seed), with_twins, with_limit: true))
  }
}

test "the rules hold in every small network with a length limit" {
  set_time_limit(120s)
  options = Options { trim_shorter_than: 2, fuse_after_trimming: true, max_fused_length: 2 }
  samples = if each(false, true) {
    small_samples_with_twins(options)
  } else {
    small_samples(options)
  }

  for sample in samples { check_rules(sample) }
}

test "the rules hold in every small street of twins, whatever the length limit" {
  set_time_limit(120s)
  limit = each(1..12)
  for sample in small_streets() { check_rules(sample.with_limit(limit)) }
}

test "no choice of nodes parts a street of twins into fewer stretches" {
  set_time_limit(120s)
  limit = each(1..12)
  for sample in small_streets() {
    kept = sample.with_limit(limit).result().network.node_count
    for choice in 0..16 {
      nodes = [0, 1, 2, 3, 4, 5].filter(n => n == 0 or n == 5 or ((choice >> (n - 1)) & 1) == 1)
      expect nodes.size >= kept or not are_close_enough(sample.edges, nodes, limit)
    }
  }
}

// In a street whose nodes are numbered in order, each of these nodes is next to the one before it,
// or within the limit of it in both directions.
fn are_close_enough(edges: [Edge<Road>], nodes: [Int], limit: Int) -> Bool {
  for at in 1..nodes.size {
    (low, high) = (nodes[at - 1], nodes[at])
    ahead = edges.filter(edge => low <= edge.from < edge.to <= high).sum(edge => edge.length)
    back = edges.filter(edge => low <= edge.to < edge.from <= high).sum(edge => edge.length)
    if high > low + 1 and max(ahead, back) > limit { return false }
  }

  true
}

test "the same dead ends are trimmed, whether roads are two-way edges or twins" {
  set_time_limit(120s)
  var trimmed = 0
  for seed in 0..3000 {
    drawn = random_sample(u64(seed))
    sample = Sample { ..drawn, options: Options { ..drawn.options, pair_twins: true } }
    doubled = Sample { ..sample, edges: sample.edges.flat_map(as_one_ways) }

    // Twins have to stand for the two-way edges and no others. A loop, or a road with another
    // beside it, doesn't become twins, and a pair of one-way edges may be twins already.
    if sample.edges.any(edge => doubled.has_twin(edge) != (edge.direction == :two_way)) { continue }
    expect dead_ends(doubled) == dead_ends(sample)
    trimmed += dead_ends(sample).size
  }

  expect trimmed > 100
}

fn as_one_ways(edge: Edge<Road>) -> List<Edge<Road>> {
  if edge.direction == :one_way { return [edge] }
  back = road(edge.to, edge.from, edge.length, edge.data.surface)
  [Edge { ..edge, direction: :one_way }, Edge { ..back, direction: :one_way }]
}

// The root and tip of each dead end that's trimmed.
fn dead_ends(sample: Sample) -> Set<(Int, Int)> {
  Set.of(sample.result().mapping.spurs().map(spur => (spur.root, spur.tip)))
}

test "simplifying again fuses nothing more" (seed: u64) {
  sample = random_sample(seed)
  once = simplified(sample.node_count, sample.edges).network
  expect simplified(once.node_count, once.edges).network == once
}

fn check_rules(sample: Sample) {
  result = sample.result()
  check_distances(sample, result)
  check_edges(sample, result)
  check_spurs(sample, result)
  check_kept_nodes(sample, result)
  check_order(sample, result)
  check_twins(sample, result)
}

fn check_distances(sample: Sample, result: Simplified<Road>) {
  before = distances(sample.node_count, sample.edges)
  after = distances(result.network.node_count, result.network.edges)
  for a in 0..after.size {
    for b in 0..after.size {
      expect after[a][b] == before[result.mapping.original_node(a)][result.mapping.original_node(b)]
    }
  }

  // A node that was fused away is as far from each surviving one as it was, in either direction.
  for node in 0..sample.node_count {
    places = result.mapping.simplified_places(node)
    if places[0] is not :kept(:edge(_, _)) { continue }
    for number, survivor in survivors(result) {
      var there: Int? = none, back: Int? = none
      for (end, length) in places.flat_map(place => ends_in_reach(result, place, true)) {
        if after[end][number] is some(rest) { improve(edit there, length + rest) }
      }

      for (end, length) in places.flat_map(place => ends_in_reach(result, place, false)) {
        if after[number][end] is some(rest) { improve(edit back, length + rest) }
      }

      expect there == before[node][survivor] and back == before[survivor][node]
    }
  }
}

// The ends of its edge by which a path can leave a place, or else get to it, and how far away each
// is. A path that's at the very end of an edge is at the node there, whichever way the edge goes.
fn ends_in_reach(result: Simplified<Road>, place: Placement, is_leaving: Bool) -> List<(Int, Int)> {
  :kept(:edge(number, offset)) = place else panic("the node was fused away")
  edge = result.network.edges[number]
  behind = (edge.from, offset)
  ahead = (edge.to, edge.length - offset)
  (along, against) = if is_leaving { (ahead, behind) } else { (behind, ahead) }
  if edge.direction == :two_way or against.1 == 0 { [along, against] } else { [along] }
}

// The Floyd-Warshall algorithm.
fn distances(node_count: Size, edges: [Edge<Road>]) -> List<List<Int?>> {
  var best = List.filled(node_count, List<Int?>.filled(node_count, none))
  for node in 0..node_count { best[node][node] = 0 }
  for edge in edges {
    improve(edit best[edge.from][edge.to], edge.length)
    if edge.direction == :two_way { improve(edit best[edge.to][edge.from], edge.length) }
  }

  for via in 0..node_count {
    for a in 0..node_count {
      first = best[a][via] else continue
      for b in 0..node_count {
        second = best[via][b] else continue
        improve(edit best[a][b], first + second)
      }
    }
  }

  best
}

fn improve(edit best: Int?, distance: Int) { best = min(best else distance, distance) }

// Each edge has one owner, and a fused edge is just what its original edges add up to.
fn check_edges(sample: Sample, result: Simplified<Road>) {
  mapping = result.mapping
  var owners = List.filled(sample.edges.size, List<EdgeFate>())
  for number, fused in result.network.edges {
    var nodes: List<Int> = [mapping.original_node(fused.from)], length = 0
    for step in mapping.original_edges(number) {
      edge = sample.edges[step.edge]
      owners[step.edge].push(:fused(number))
      expect nodes.last() == if step.is_reversed { edge.to } else { edge.from }
      expect edge.direction == fused.direction and edge.data.surface == fused.data.surface
      expect edge.direction == :two_way or not step.is_reversed
      nodes.push(if step.is_reversed { edge.from } else { edge.to })
      length += edge.length
    }

    expect nodes.last() == mapping.original_node(fused.to)
    expect fused.data.nodes == nodes and fused.length == length
  }

  for number, spur in mapping.spurs() {
    for edge in spur.edges { owners[edge].push(:trimmed(number)) }
  }

  for edge, found in owners { expect found == [mapping.edge_fate(edge)] }
}

fn check_spurs(sample: Sample, result: Simplified<Road>) {
  var expected = List<Spur>()
  for node in 0..sample.node_count { expected.append(spurs_ending_at(sample, node)) }
  expect result.mapping.spurs() == expected.sorted_by(spur => spur.edges.min() else 0)
}

// A dead end gives one spur, or two if it's a chain of twins, or none.
fn spurs_ending_at(sample: Sample, tip: Int) -> List<Spur> {
  if roads(sample, tip) != 1 or sample.options.protected.has(tip) { return [] }
  var at = tip, edges = List<Int>(), inward = List<Int>(), outward = List<Int>()

  // An edge's length has no say in where a dead end begins.
  unmeasured = sample.edges.map(edge => Edge { ..edge, length: 1 })
  while edges.is_empty() or not has_to_stay(sample, unmeasured, at) {
    node = at
    for number, edge in sample.edges {
      if edges.has(number) or (edge.from != node and edge.to != node) { continue }
      edges.insert(0, number)
      if edge.from == node { inward.insert(0, number) } else { outward.insert(0, number) }
      at = edge.from + edge.to - node
    }
  }

  if roads(sample, at) < 3 or sample.options.protected.has(at) { return [] }
  ways: List<List<Int>> = if sample.has_twin(sample.edges[edges[0]]) {
    [inward, outward]
  } else {
    [edges]
  }

  spurs = ways.map(way => Spur {
    root: at,
    tip,
    length: way.sum(edge => sample.edges[edge].length),
    edges: way,
    direction: if sample.edges[way[0]].direction == :two_way {
      :both_ways
    } else if way == outward {
      :away_from_root
    } else {
      :toward_root
    },
  })

  if spurs.all(spur => spur.length < sample.options.trim_shorter_than) { spurs } else { [] }
}

// The nodes that have to stay do, and the only others are one for each isolated ring.
fn check_survivors(sample: Sample, result: Simplified<Road>) {
  spurs = result.mapping.spurs()
  counted = counted_edges(sample, result)
  var on_spurs = List<Int>(), count = 0
  for number, edge in sample.edges {
    spur = spurs.first_where(spur => spur.edges.has(number))
    if spur is some(found) {
      on_spurs.extend([edge.from, edge.to].filter(n => n != found.root))
    }
  }

  for node in 0..sample.node_count {
    stays = has_to_stay(sample, counted, node) and not on_spurs.has(node)
    number = result.mapping.simplified_node(node) else {
      expect not stays
      continue
    }

    expect number == count and result.mapping.original_node(number) == node
    count += 1
    touching = result.network.edges.filter(edge => edge.from == number or edge.to == number)
    loops = if counted.any(edge => edge.from == node and sample.has_twin(edge)) { 2 } else { 1 }
    expect stays or (touching.size == loops and touching.all(edge => edge.from == edge.to))
  }

  expect count == result.network.node_count
}

// No fused edge is too long. The only extra nodes are those that the limit asks for, and then those
// that would be at the very end of an edge.
fn check_kept_nodes(sample: Sample, result: Simplified<Road>) {
  limit = sample.options.max_fused_length else Int.max_value()
  for number, fused in result.network.edges {
    expect fused.length <= limit or made_of(result, number).size == 1
  }

  padded = sample.padded()
  whole = padded.result()
  check_survivors(padded, whole)
  check_order(padded, whole)
  var expected = survivors(whole)
  for number in 0..whole.network.edges.size {
    if whole.mapping.twin_edge(number) is some(twin) and twin < number { continue }
    by_limit = kept_by_limit(sample, whole, number, limit)
    expected.append(by_limit + kept_at_ends(sample, whole, number, by_limit))
  }

  expected.sort()
  expected.dedup()
  expect survivors(result) == expected
}

// The nodes inside an edge of `whole` that are no distance from its ends, or from one of `cuts`.
fn kept_at_ends(sample: Sample, whole: Simplified<Road>, edge: Int, cuts: [Int]) -> List<Int> {
  nodes = whole.network.edges[edge].data.nodes
  lengths = made_of(whole, edge).map(number => sample.edges[number].length)
  var ends: List<Int> = [0, lengths.sum()], kept = List<Int>()
  for at in 1..lengths.size {
    if cuts.has(nodes[at]) { ends.push(lengths[..at].sum()) }
  }

  for at in 1..lengths.size {
    if ends.has(lengths[..at].sum()) { kept.push(nodes[at]) }
  }

  kept
}

// Follows an edge of `whole` from its start, and lists the nodes where the next original edge, or
// its twin, would take that direction's length since the last survivor past the limit.
fn kept_by_limit(sample: Sample, whole: Simplified<Road>, edge: Int, limit: Int) -> List<Int> {
  nodes = whole.network.edges[edge].data.nodes
  var directions: List<List<Int>> = [made_of(whole, edge)]
  if whole.mapping.twin_edge(edge) is some(twin) {
    directions.push(made_of(whole, twin).reversed())
  }

  var kept = List<Int>(), last = 0
  for at in 1..nodes.size - 1 {
    if directions.any(way => way[last..at + 1].sum(number => sample.edges[number].length) > limit) {
      kept.push(nodes[at])
      last = at
    }
  }

  kept
}

// Each fused edge and spur goes by its lowest-numbered edge, and so does a ring's one node.
fn check_order(sample: Sample, result: Simplified<Road>) {
  mapping = result.mapping
  counted = counted_edges(sample, result)
  var lowest_edges = List<Int>()
  for number, fused in result.network.edges {
    steps = mapping.original_edges(number)
    lowest = steps.min_by(step => step.edge) else panic("a fused edge has an original one")
    expect not lowest.is_reversed
    lowest_edges.push(lowest.edge)
    start = mapping.original_node(fused.from)
    is_second_twin = mapping.twin_edge(number) is some(twin) and twin < number
    is_stretch = fused.from != fused.to
    if not has_to_stay(sample, counted, start) and not is_second_twin and not is_stretch {
      expect steps[0] == lowest
    }
  }

  expect lowest_edges.is_sorted()
  expect mapping.spurs().filter_map(spur => spur.edges.min()).is_sorted()
}

// A fused edge has a twin just if its edges do, and that's another edge, back over the same nodes.
fn check_twins(sample: Sample, result: Simplified<Road>) {
  for number, fused in result.network.edges {
    twin = result.mapping.twin_edge(number)
    for step in result.mapping.original_edges(number) {
      expect sample.has_twin(sample.edges[step.edge]) == (twin is not none)
    }

    other = twin else continue
    expect other != number and result.mapping.twin_edge(other) == number
    expect result.network.edges[other].data.nodes == fused.data.nodes.reversed()
  }
}

// The edges that a node is judged by.
fn counted_edges(sample: Sample, result: Simplified<Road>) -> List<Edge<Road>> {
  trimmed = result.mapping.spurs().flat_map(spur => spur.edges)
  var counted = List<Edge<Road>>()
  for number, edge in sample.edges {
    if not (sample.options.fuse_after_trimming and trimmed.has(number)) { counted.push(edge) }
  }

  counted
}

fn degree(edges: [Edge<Road>], node: Int) -> Int {
  edges.count(edge => edge.from == node) + edges.count(edge => edge.to == node)
}

// A pair of twins is one road, and so is each other edge end.
fn roads(sample: Sample, node: Int) -> Int {
  touching = sample.edges.filter(edge => edge.from == node or edge.to == node)
  degree(touching, node) - touching.count(edge => sample.has_twin(edge)) / 2
}

// Judges a node by `edges`, which may leave out the sample's spurs.
fn has_to_stay(sample: Sample, edges: [Edge<Road>], node: Int) -> Bool {
  if sample.options.protected.has(node) { return true }
  touching = edges.filter(edge => edge.from == node or edge.to == node)
  if touching.any(edge => sample.has_twin(edge)) { return not twins_pass(sample, touching, node) }
  if degree(edges, node) != 2 { return true }
  [a, b] = touching else return true
  if a.data.surface != b.data.surface or a.direction != b.direction { return true }
  if a.direction == :one_way and (a.to == node) == (b.to == node) { return true }
  is_banned(sample, a, node, b) or is_banned(sample, b, node, a)
}

fn twins_pass(sample: Sample, touching: [Edge<Road>], node: Int) -> Bool {
  touching.size == 4
    and touching.all(edge => sample.has_twin(edge) and edge.length > 0)
    and touching.all(a => touching.all(b => {
      is_straight_through = a.to == node and b.from == node and a.from != b.to
      not is_straight_through
        or (a.data.surface == b.data.surface and not is_banned(sample, a, node, b))
    }))
}

// A ban on a turn that nobody can make doesn't count.
fn is_banned(sample: Sample, before: Edge<Road>, via: Int, after: Edge<Road>) -> Bool {
  turn = Turn { from: before.from + before.to - via, via, to: after.from + after.to - via }
  (before.direction == :two_way or before.to == via) and sample.banned.has(turn)
}
