// Checks the rules of SPEC.md on many networks. support/checks.tests says what's checked, and
// support/model.tests has the slow, plain definitions that the answers are compared with.

import passthrough { Options }
import ./support/checks { check_rules }
import ./support/model { are_close_enough }
import ./support/roads { dead_ends, simplified }
import ./support/samples {
  Sample, as_one_ways, random_sample, small_samples, small_samples_with_twins, small_streets,
}

test "the rules hold in random networks" {
  set_time_limit(120s)
  with_twins = each(false, true)
  for seed in 0..3000 { check_rules(random_sample(u64(seed), with_twins)) }
}

test "the rules hold when the kind depends on the way of travel" {
  set_time_limit(120s)
  with_twins = each(false, true)
  for seed in 0..3000 {
    check_rules(random_sample(u64(seed), with_twins).with_bans(u64(seed)))
  }
}

test "the rules hold in every small network" {
  set_time_limit(120s)
  options = Options { trim_shorter_than: 2, fuse_after_trimming: each(false, true) }
  for sample in small_samples(options) { check_rules(sample) }
}

test "the rules hold in every small network of twins and one-way edges" {
  set_time_limit(120s)
  options = Options { trim_shorter_than: 3, fuse_after_trimming: each(false, true) }
  for sample in small_samples_with_twins(options) { check_rules(sample) }
}

test "the rules hold in random networks with a length limit" {
  set_time_limit(120s)
  with_twins = each(false, true)
  for seed in 0..3000 {
    check_rules(random_sample(u64(seed), with_twins, with_limit: true))
  }
}

test "the rules hold in every small network with a length limit" {
  set_time_limit(120s)
  options = Options { trim_shorter_than: 2, fuse_after_trimming: true, max_fused_length: 2 }
  samples = if each(false, true) {
    small_samples_with_twins(options)
  } else {
    small_samples(options)
  }

  for sample in samples { check_rules(sample) }
}

test "the rules hold in every small street of twins, whatever the length limit" {
  set_time_limit(120s)
  limit = each(1..12)
  for sample in small_streets() { check_rules(sample.with_limit(limit)) }
}

test "no choice of nodes parts a street of twins into fewer stretches" {
  set_time_limit(120s)
  limit = each(1..12)
  for sample in small_streets() {
    kept = sample.with_limit(limit).result().network.node_count
    for choice in 0..16 {
      nodes = [0, 1, 2, 3, 4, 5].filter(n => n == 0 or n == 5 or ((choice >> (n - 1)) & 1) == 1)
      expect nodes.size >= kept or not are_close_enough(sample.edges, nodes, limit)
    }
  }
}

test "the same dead ends are trimmed, whether roads are two-way edges or twins" {
  set_time_limit(120s)
  var trimmed = 0
  for seed in 0..3000 {
    drawn = random_sample(u64(seed))
    sample = Sample { ..drawn, options: Options { ..drawn.options, pair_twins: true } }
    doubled = Sample { ..sample, edges: sample.edges.flat_map(as_one_ways) }

    // Twins have to stand for the two-way edges and no others. A loop, or a road with another
    // beside it, doesn't become twins, and a pair of one-way edges may be twins already.
    if sample.edges.any(edge => doubled.has_twin(edge) != (edge.direction == :two_way)) { continue }
    expect dead_ends(doubled.result()) == dead_ends(sample.result())
    trimmed += dead_ends(sample.result()).size
  }

  expect trimmed > 100
}

test "simplifying again fuses nothing more" (seed: u64) {
  sample = random_sample(seed)
  once = simplified(sample.node_count, sample.edges).network
  expect simplified(once.node_count, once.edges).network == once
}
