// A slow, plain model of simplifying, written from the rules. It shares no code with the package.

import passthrough { Edge, Placement, Simplified, Spur }
import ./roads { Road, Turn, made_of, survivors }
import ./samples { Sample }

// ## Which nodes pass through

// Judges a node by `edges`, which may leave out the sample's spurs.
pub fn has_to_stay(sample: Sample, edges: [Edge<Road>], node: Int) -> Bool {
  if sample.options.protected.has(node) { return true }
  touching = edges.filter(edge => edge.from == node or edge.to == node)
  if touching.any(edge => sample.has_twin(edge)) { return not twins_pass(sample, touching, node) }
  if degree(edges, node) != 2 { return true }
  [a, b] = touching else return true
  if a.data.surface != b.data.surface or a.direction != b.direction { return true }
  if a.direction == :one_way and (a.to == node) == (b.to == node) { return true }
  is_banned(sample, a, node, b) or is_banned(sample, b, node, a)
}

fn twins_pass(sample: Sample, touching: [Edge<Road>], node: Int) -> Bool {
  touching.size == 4
    and touching.all(edge => sample.has_twin(edge) and edge.length > 0)
    and touching.all(a => touching.all(b => {
      is_straight_through = a.to == node and b.from == node and a.from != b.to
      not is_straight_through
        or (a.data.surface == b.data.surface and not is_banned(sample, a, node, b))
    }))
}

// A ban on a turn that nobody can make doesn't count.
fn is_banned(sample: Sample, before: Edge<Road>, via: Int, after: Edge<Road>) -> Bool {
  turn = Turn { from: before.from + before.to - via, via, to: after.from + after.to - via }
  (before.direction == :two_way or before.to == via) and sample.banned.has(turn)
}

// The edges that a node is judged by.
pub fn counted_edges(sample: Sample, result: Simplified<Road>) -> List<Edge<Road>> {
  trimmed = result.mapping.spurs().flat_map(spur => spur.edges)
  var counted = List<Edge<Road>>()
  for number, edge in sample.edges {
    if not (sample.options.fuse_after_trimming and trimmed.has(number)) { counted.push(edge) }
  }

  counted
}

fn degree(edges: [Edge<Road>], node: Int) -> Int {
  edges.count(edge => edge.from == node) + edges.count(edge => edge.to == node)
}

// A pair of twins is one road, and so is each other edge end.
fn road_count(sample: Sample, node: Int) -> Int {
  touching = sample.edges.filter(edge => edge.from == node or edge.to == node)
  degree(touching, node) - touching.count(edge => sample.has_twin(edge)) / 2
}

// ## Spurs

// All the spurs, in the order of their lowest-numbered edges.
pub fn expected_spurs(sample: Sample) -> List<Spur> {
  var spurs = List<Spur>()
  for node in 0..sample.node_count { spurs.append(spurs_ending_at(sample, node)) }
  spurs.sorted_by(spur => spur.edges.min() else 0)
}

// A dead end gives one spur, or two if it's a chain of twins, or none.
fn spurs_ending_at(sample: Sample, tip: Int) -> List<Spur> {
  if road_count(sample, tip) != 1 or sample.options.protected.has(tip) { return [] }
  var at = tip, edges = List<Int>(), inward = List<Int>(), outward = List<Int>()

  // An edge's length has no say in where a dead end begins.
  unmeasured = sample.edges.map(edge => Edge { ..edge, length: 1 })
  while edges.is_empty() or not has_to_stay(sample, unmeasured, at) {
    node = at
    for number, edge in sample.edges {
      if edges.has(number) or (edge.from != node and edge.to != node) { continue }
      edges.insert(0, number)
      if edge.from == node { inward.insert(0, number) } else { outward.insert(0, number) }
      at = edge.from + edge.to - node
    }
  }

  if road_count(sample, at) < 3 or sample.options.protected.has(at) { return [] }
  ways: List<List<Int>> = if sample.has_twin(sample.edges[edges[0]]) {
    [inward, outward]
  } else {
    [edges]
  }

  spurs = ways.map(way => Spur {
    root: at,
    tip,
    length: way.sum(edge => sample.edges[edge].length),
    edges: way,
    direction: if sample.edges[way[0]].direction == :two_way {
      :both_ways
    } else if way == outward {
      :away_from_root
    } else {
      :toward_root
    },
  })

  if spurs.all(spur => spur.length < sample.options.trim_shorter_than) { spurs } else { [] }
}

// ## The length limit, and an edge's very ends

// `whole` is the result without those two rules. The only extra nodes are those that the limit asks
// for, and then those that would be at the very end of an edge.
pub fn expected_survivors(sample: Sample, whole: Simplified<Road>) -> List<Int> {
  limit = sample.options.max_fused_length else Int.max_value()
  var nodes = survivors(whole)
  for number in 0..whole.network.edges.size {
    if whole.mapping.twin_edge(number) is some(twin) and twin < number { continue }
    by_limit = kept_by_limit(sample, whole, number, limit)
    nodes.append(by_limit + kept_at_ends(sample, whole, number, by_limit))
  }

  nodes.sort()
  nodes.dedup()
  nodes
}

// Follows an edge of `whole` from its start, and lists the nodes where the next original edge, or
// its twin, would take that direction's length since the last survivor past the limit.
fn kept_by_limit(sample: Sample, whole: Simplified<Road>, edge: Int, limit: Int) -> List<Int> {
  nodes = whole.network.edges[edge].data.nodes
  var directions: List<List<Int>> = [made_of(whole, edge)]
  if whole.mapping.twin_edge(edge) is some(twin) {
    directions.push(made_of(whole, twin).reversed())
  }

  var kept = List<Int>(), last = 0
  for at in 1..nodes.size - 1 {
    if directions.any(way => way[last..at + 1].sum(number => sample.edges[number].length) > limit) {
      kept.push(nodes[at])
      last = at
    }
  }

  kept
}

// The nodes inside an edge of `whole` that are no distance from its ends, or from one of `cuts`.
fn kept_at_ends(sample: Sample, whole: Simplified<Road>, edge: Int, cuts: [Int]) -> List<Int> {
  nodes = whole.network.edges[edge].data.nodes
  lengths = made_of(whole, edge).map(number => sample.edges[number].length)
  var ends: List<Int> = [0, lengths.sum()], kept = List<Int>()
  for at in 1..lengths.size {
    if cuts.has(nodes[at]) { ends.push(lengths[..at].sum()) }
  }

  for at in 1..lengths.size {
    if ends.has(lengths[..at].sum()) { kept.push(nodes[at]) }
  }

  kept
}

// In a street whose nodes are numbered in order, each of these nodes is next to the one before it,
// or within the limit of it in both directions.
pub fn are_close_enough(edges: [Edge<Road>], nodes: [Int], limit: Int) -> Bool {
  for at in 1..nodes.size {
    (low, high) = (nodes[at - 1], nodes[at])
    ahead = edges.filter(edge => low <= edge.from < edge.to <= high).sum(edge => edge.length)
    back = edges.filter(edge => low <= edge.to < edge.from <= high).sum(edge => edge.length)
    if high > low + 1 and max(ahead, back) > limit { return false }
  }

  true
}

// ## Distances

// The Floyd-Warshall algorithm.
pub fn distances(node_count: Size, edges: [Edge<Road>]) -> List<List<Int?>> {
  var best = List.filled(node_count, List<Int?>.filled(node_count, none))
  for node in 0..node_count { best[node][node] = 0 }
  for edge in edges {
    improve(edit best[edge.from][edge.to], edge.length)
    if edge.direction == :two_way { improve(edit best[edge.to][edge.from], edge.length) }
  }

  for via in 0..node_count {
    for a in 0..node_count {
      first = best[a][via] else continue
      for b in 0..node_count {
        second = best[via][b] else continue
        improve(edit best[a][b], first + second)
      }
    }
  }

  best
}

pub fn improve(edit best: Int?, distance: Int) { best = min(best else distance, distance) }

// The ends of its edge by which a path can leave a place, or else get to it, and how far away each
// is. A path that's at the very end of an edge is at the node there, whichever way the edge goes.
pub fn ends_in_reach(
  result: Simplified<Road>,
  place: Placement,
  is_leaving: Bool,
) -> List<(Int, Int)> {
  :kept(:edge(number, offset)) = place else panic("the node was fused away")
  edge = result.network.edges[number]
  behind = (edge.from, offset)
  ahead = (edge.to, edge.length - offset)
  (along, against) = if is_leaving { (ahead, behind) } else { (behind, ahead) }
  if edge.direction == :two_way or against.1 == 0 { [along, against] } else { [along] }
}
