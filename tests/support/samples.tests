// Networks and options for the tests that check a rule on many of them.

import passthrough { Edge, Options, Position, Simplified }
import random
import ./roads { Road, Surface, Turn, one_way, road, simplified }

pub data Sample {
  node_count: Size,
  edges: List<Edge<Road>>,
  options: Options,
  banned: List<Turn> = [],
}

pub fn Sample.result(self) -> Simplified<Road> {
  simplified(@node_count, @edges, @options, @banned)
}

// Bans about a fifth of the turns from one edge to another, including those that can't be made.
pub fn Sample.with_bans(self, seed: u64) -> Sample {
  var rng = random.new(seed), banned = List<Turn>()
  ways = @edges.map(edge => (edge.from, edge.to)) + @edges.map(edge => (edge.to, edge.from))
  for (from, via) in ways {
    for (start, to) in ways {
      if start == via and rng.below(5) == 0 { banned.push(Turn { from, via, to }) }
    }
  }

  Sample { ..self, banned }
}

pub fn Sample.with_limit(self, limit: Int?) -> Sample {
  Sample { ..self, options: Options { ..@options, max_fused_length: limit } }
}

// The same network with no length limit, and in units so small that an edge of no length can have
// one without changing what's trimmed. Twins of no length have their own rule, and don't get one.
pub fn Sample.padded(self) -> Sample {
  scale = @edges.size + 1
  edges = @edges.map(edge => Edge {
    ..edge,
    length: scale * edge.length + Int(edge.length == 0 and not @has_twin(edge)),
  })

  trim_shorter_than = scale * @options.trim_shorter_than
  Sample {
    ..self,
    edges,
    options: Options { ..@options, trim_shorter_than, max_fused_length: none },
  }
}

// Whether the edge has a twin, in the words of NOTES.md.
pub fn Sample.has_twin(self, edge: Edge<Road>) -> Bool {
  ends = [(edge.from, edge.to), (edge.to, edge.from)]
  [a, b] = @edges.filter(other => ends.has((other.from, other.to))) else return false
  @options.pair_twins and a.direction == :one_way and b.direction == :one_way and a.from != b.from
}

// A node that was fused away from between twins, and one of its two places.
pub data SharedNode { node: Int, place: Position }

// Finds those by walking along each fused edge.
pub fn Sample.shared_nodes(self, result: Simplified<Road>) -> List<SharedNode> {
  var found = List<SharedNode>()
  for number in 0..result.network.edges.size {
    var walked = 0
    for index, step in result.mapping.original_edges(number) {
      edge = @edges[step.edge]
      if index > 0 and @has_twin(edge) {
        found.push(SharedNode { node: edge.from, place: :edge(number, walked) })
      }

      walked += edge.length
    }
  }

  found
}

// The edge as a one-way edge for each way that it can be traveled.
pub fn as_one_ways(edge: Edge<Road>) -> List<Edge<Road>> {
  if edge.direction == :one_way { return [edge] }
  back = road(edge.to, edge.from, edge.length, edge.data.surface)
  [Edge { ..edge, direction: :one_way }, Edge { ..back, direction: :one_way }]
}

// Gives most two-way roads as two one-way edges, which are nearly always read as twins.
fn Sample.with_twins(self, edit rng: random.Rng) -> Sample {
  var edges = List<Edge<Road>>()
  for edge in @edges {
    if edge.direction == :one_way or rng.below(8) == 0 {
      edges.push(edge)
      continue
    }

    for (from, to) in [(edge.from, edge.to), (edge.to, edge.from)] {
      length = if rng.below(20) == 0 { 0 } else { 1 + rng.below(3) }
      surface = if rng.below(40) == 0 { Surface.gravel } else { edge.data.surface }
      edges.push(Edge { ..road(from, to, length, surface), direction: :one_way })
    }
  }

  rng.shuffle(edit edges)
  Sample { ..self, edges, options: Options { ..@options, pair_twins: rng.below(10) > 0 } }
}

// Strings of edges between a few hubs, with rings, dead ends and edges of no length among them. A
// network with independently random edges would be nearly all junctions.
pub fn random_sample(seed: u64, with_twins: Bool = false, with_limit: Bool = false) -> Sample {
  var rng = random.new(seed), edges = List<Edge<Road>>()
  hubs = 1 + rng.below(6)
  var node_count = hubs
  for _ in 0..rng.below(7) {
    var at = rng.below(hubs)
    is_one_way = rng.below(3) == 0
    for _ in 0..rng.below(4) {
      edges.push(random_edge(edit rng, at, node_count, is_one_way))
      at = node_count
      node_count += 1
    }

    if rng.below(3) > 0 {
      edges.push(random_edge(edit rng, at, rng.below(hubs), is_one_way))
    }
  }

  rng.shuffle(edit edges)
  options = Options {
    protected: List.filled_by(rng.below(3), _ => rng.below(node_count)),
    trim_shorter_than: rng.below(9),
    fuse_after_trimming: rng.below(2) == 0,
  }

  var sample = Sample { node_count, edges, options }
  if with_twins { sample = sample.with_twins(edit rng) }
  if with_limit { sample.with_limit(rng.below(9) - 1) } else { sample }
}

// Calls `check` with this many random samples, the result of each, and random numbers that are the
// same on every run. The test runs both with and without twins and a length limit, unless it says.
pub fn on_random_samples(
  count: Size,
  check: fn(Sample, Simplified<Road>, edit random.Rng),
  with_twins: Bool? = none,
  with_limit: Bool? = none,
) {
  has_twins = with_twins else each(false, true)
  has_limit = with_limit else each(false, true)
  for seed in 0..count {
    sample = random_sample(u64(seed), has_twins, has_limit)
    var rng = random.new(u64(seed))
    check(sample, sample.result(), edit rng)
  }
}

// Now and then the edge differs from the rest of its string.
fn random_edge(edit rng: random.Rng, from: Int, to: Int, is_one_way: Bool) -> Edge<Road> {
  length = rng.below(4)
  match rng.below(20) {
    0 => road(from, to, length, :gravel)
    1 => one_way(to, from, length)
    _ if is_one_way => one_way(from, to, length)
    else => if rng.below(2) == 0 { road(from, to, length) } else { road(to, from, length) }
  }
}

// Every network of three paved edges among four nodes, where edge n has the length n.
pub fn small_samples(options: Options) -> List<Sample> {
  List.filled_by(32 * 32 * 32, code => {
    edges = List.filled_by(3, n => {
      digit = (code >> (5 * n)) & 31
      (from, to) = (digit & 3, (digit >> 2) & 3)
      if digit < 16 { road(from, to, n) } else { one_way(from, to, n) }
    })

    Sample { node_count: 4, edges, options }
  })
}

// The same networks, with each two-way edge given as two one-way edges that are read as twins.
pub fn small_samples_with_twins(options: Options) -> List<Sample> {
  small_samples(Options { ..options, pair_twins: true }).map(sample => {
    edges = sample.edges.flat_map(edge => {
      var ways: List<Edge<Road>> = [one_way(edge.from, edge.to, edge.length + 1)]
      if edge.direction == :two_way { ways.push(one_way(edge.to, edge.from, 1)) }
      ways
    })

    Sample { ..sample, edges }
  })
}

// Every street of five roads of twins, where each direction of each road has the length 1 or 3.
pub fn small_streets() -> List<Sample> {
  List.filled_by(1 << 10, code => {
    edges = List.filled_by(10, n => {
      (at, length) = (n / 2, 1 + 2 * ((code >> n) & 1))
      if n % 2 == 0 { one_way(at, at + 1, length) } else { one_way(at + 1, at, length) }
    })

    Sample { node_count: 6, edges, options: Options { pair_twins: true } }
  })
}
