// Networks and options for the tests that check a rule on many of them.

import passthrough { Edge, Options, Simplified }
import random
import ./roads { Road, Turn, one_way, road, simplified }

pub data Sample {
  node_count: Size,
  edges: List<Edge<Road>>,
  options: Options,
  banned: List<Turn> = [],
}

pub fn Sample.result(self) -> Simplified<Road> {
  simplified(@node_count, @edges, @options, @banned)
}

// Bans about a fifth of the turns from one edge to another, including those that can't be made.
pub fn Sample.with_bans(self, seed: u64) -> Sample {
  var rng = random.new(seed), banned = List<Turn>()
  ways = @edges.map(edge => (edge.from, edge.to)) + @edges.map(edge => (edge.to, edge.from))
  for (from, via) in ways {
    for (start, to) in ways {
      if start == via and rng.below(5) == 0 { banned.push(Turn { from, via, to }) }
    }
  }

  Sample { ..self, banned }
}

// Strings of edges between a few hubs, with rings, dead ends and edges of no length among them. A
// network with independently random edges would be nearly all junctions.
pub fn random_sample(seed: u64) -> Sample {
  var rng = random.new(seed), edges = List<Edge<Road>>()
  hubs = 1 + rng.below(6)
  var node_count = hubs
  for _ in 0..rng.below(7) {
    var at = rng.below(hubs)
    is_one_way = rng.below(3) == 0
    for _ in 0..rng.below(4) {
      edges.push(random_edge(edit rng, at, node_count, is_one_way))
      at = node_count
      node_count += 1
    }

    if rng.below(3) > 0 {
      edges.push(random_edge(edit rng, at, rng.below(hubs), is_one_way))
    }
  }

  rng.shuffle(edit edges)
  options = Options {
    protected: List.filled_by(rng.below(3), _ => rng.below(node_count)),
    trim_shorter_than: rng.below(9),
    fuse_after_trimming: rng.below(2) == 0,
  }

  Sample { node_count, edges, options }
}

// Now and then the edge differs from the rest of its string.
fn random_edge(edit rng: random.Rng, from: Int, to: Int, is_one_way: Bool) -> Edge<Road> {
  length = rng.below(4)
  match rng.below(20) {
    0 => road(from, to, length, :gravel)
    1 => one_way(to, from, length)
    _ if is_one_way => one_way(from, to, length)
    else => if rng.below(2) == 0 { road(from, to, length) } else { road(to, from, length) }
  }
}

// Every network of three paved edges among four nodes, where edge n has the length n.
pub fn small_samples(options: Options) -> List<Sample> {
  List.filled_by(32 * 32 * 32, code => {
    edges = List.filled_by(3, n => {
      digit = (code >> (5 * n)) & 31
      (from, to) = (digit & 3, (digit >> 2) & 3)
      if digit < 16 { road(from, to, n) } else { one_way(from, to, n) }
    })

    Sample { node_count: 4, edges, options }
  })
}
