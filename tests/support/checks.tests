// Checks one network's result against the rules, and against the slow model.

import passthrough { EdgeFate, Simplified }
import ./model {
  counted_edges, distances, ends_in_reach, expected_spurs, expected_survivors, has_to_stay, improve,
}
import ./roads { Road, made_of, survivors }
import ./samples { Sample }

pub fn check_rules(sample: Sample) {
  result = sample.result()
  check_distances(sample, result)
  check_edges(sample, result)
  check_limit(sample, result)
  check_order(sample, result)
  check_twins(sample, result)
  expect result.mapping.spurs() == expected_spurs(sample)

  // The length limit and the rule about an edge's very ends are both defined on the fused edges
  // that there would be without them. So the package is run again on a padded network, where
  // neither applies. That result is checked by the other rules, and the model then applies those
  // two to it.
  padded = sample.padded()
  whole = padded.result()
  check_survivors(padded, whole)
  check_order(padded, whole)
  expect survivors(result) == expected_survivors(sample, whole)
}

fn check_distances(sample: Sample, result: Simplified<Road>) {
  before = distances(sample.node_count, sample.edges)
  after = distances(result.network.node_count, result.network.edges)
  for a in 0..after.size {
    for b in 0..after.size {
      expect after[a][b] == before[result.mapping.original_node(a)][result.mapping.original_node(b)]
    }
  }

  // A node that was fused away is as far from each surviving one as it was, in either direction.
  for node in 0..sample.node_count {
    places = result.mapping.simplified_places(node)
    if places[0] is not :kept(:edge(_, _)) { continue }
    for number, survivor in survivors(result) {
      var there: Int? = none, back: Int? = none
      for (end, length) in places.flat_map(place => ends_in_reach(result, place, true)) {
        if after[end][number] is some(rest) { improve(edit there, length + rest) }
      }

      for (end, length) in places.flat_map(place => ends_in_reach(result, place, false)) {
        if after[number][end] is some(rest) { improve(edit back, length + rest) }
      }

      expect there == before[node][survivor] and back == before[survivor][node]
    }
  }
}

// Each edge has one owner, and a fused edge is just what its original edges add up to.
fn check_edges(sample: Sample, result: Simplified<Road>) {
  mapping = result.mapping
  var owners = List.filled(sample.edges.size, List<EdgeFate>())
  for number, fused in result.network.edges {
    var nodes: List<Int> = [mapping.original_node(fused.from)], length = 0
    for step in mapping.original_edges(number) {
      edge = sample.edges[step.edge]
      owners[step.edge].push(:fused(number))
      expect nodes.last() == if step.is_reversed { edge.to } else { edge.from }
      expect edge.direction == fused.direction and edge.data.surface == fused.data.surface
      expect edge.direction == :two_way or not step.is_reversed
      nodes.push(if step.is_reversed { edge.from } else { edge.to })
      length += edge.length
    }

    expect nodes.last() == mapping.original_node(fused.to)
    expect fused.data.nodes == nodes and fused.length == length
  }

  for number, spur in mapping.spurs() {
    for edge in spur.edges { owners[edge].push(:trimmed(number)) }
  }

  for edge, found in owners { expect found == [mapping.edge_fate(edge)] }
}

// No fused edge is too long, unless it's a single original edge.
fn check_limit(sample: Sample, result: Simplified<Road>) {
  limit = sample.options.max_fused_length else return
  for number, fused in result.network.edges {
    expect fused.length <= limit or made_of(result, number).size == 1
  }
}

// Each fused edge and spur goes by its lowest-numbered edge, and so does a ring's one node.
fn check_order(sample: Sample, result: Simplified<Road>) {
  mapping = result.mapping
  counted = counted_edges(sample, result)
  var lowest_edges = List<Int>()
  for number, fused in result.network.edges {
    steps = mapping.original_edges(number)
    lowest = steps.min_by(step => step.edge) else panic("a fused edge has an original one")
    expect not lowest.is_reversed
    lowest_edges.push(lowest.edge)
    start = mapping.original_node(fused.from)
    is_second_twin = mapping.twin_edge(number) is some(twin) and twin < number
    is_stretch = fused.from != fused.to
    if not has_to_stay(sample, counted, start) and not is_second_twin and not is_stretch {
      expect steps[0] == lowest
    }
  }

  expect lowest_edges.is_sorted()
  expect mapping.spurs().filter_map(spur => spur.edges.min()).is_sorted()
}

// A fused edge has a twin just if its edges do, and that's another edge, back over the same nodes.
fn check_twins(sample: Sample, result: Simplified<Road>) {
  for number, fused in result.network.edges {
    twin = result.mapping.twin_edge(number)
    for step in result.mapping.original_edges(number) {
      expect sample.has_twin(sample.edges[step.edge]) == (twin is not none)
    }

    other = twin else continue
    expect other != number and result.mapping.twin_edge(other) == number
    expect result.network.edges[other].data.nodes == fused.data.nodes.reversed()
  }
}

// The nodes that have to stay do, and the only others are one for each isolated ring. That's so
// only of a padded sample.
fn check_survivors(sample: Sample, result: Simplified<Road>) {
  spurs = result.mapping.spurs()
  counted = counted_edges(sample, result)
  var on_spurs = List<Int>(), count = 0
  for number, edge in sample.edges {
    spur = spurs.first_where(spur => spur.edges.has(number))
    if spur is some(found) {
      on_spurs.extend([edge.from, edge.to].filter(n => n != found.root))
    }
  }

  for node in 0..sample.node_count {
    stays = has_to_stay(sample, counted, node) and not on_spurs.has(node)
    number = result.mapping.simplified_node(node) else {
      expect not stays
      continue
    }

    expect number == count and result.mapping.original_node(number) == node
    count += 1
    touching = result.network.edges.filter(edge => edge.from == number or edge.to == number)
    loops = if counted.any(edge => edge.from == node and sample.has_twin(edge)) { 2 } else { 1 }
    expect stays or (touching.size == loops and touching.all(edge => edge.from == edge.to))
  }

  expect count == result.network.node_count
}
