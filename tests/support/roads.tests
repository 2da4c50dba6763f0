// A small kind of network for the other tests to share.

import passthrough { Edge, Mapping, Network, Options, Simplified, simplify }

pub type Surface = paved | gravel

// `nodes` lists the nodes along the road, so it shows how the data was combined and reversed.
pub data Road { surface: Surface, nodes: List<Int> }

pub fn road(from: Int, to: Int, length: Int, surface: Surface = :paved) -> Edge<Road> {
  Edge { from, to, length, data: Road { surface, nodes: [from, to] } }
}

pub fn one_way(from: Int, to: Int, length: Int) -> Edge<Road> {
  Edge { ..road(from, to, length), direction: :one_way }
}

pub fn twins(from: Int, to: Int, length: Int, length_back: Int) -> List<Edge<Road>> {
  [one_way(from, to, length), one_way(to, from, length_back)]
}

// Three nodes, in the order that they're passed.
pub data Turn { from: Int, via: Int, to: Int }

// Roads are of one kind if they have the same surface and the turn between them isn't banned. A ban
// only goes one way, so it can stand for any rule that depends on the way of travel.
fn is_same_kind(before: Road, after: Road, banned: [Turn]) -> Bool {
  expect before.nodes.last() == after.nodes.first()
  turn = Turn { from: before.nodes[before.nodes.size - 2], via: after.nodes[0], to: after.nodes[1] }
  before.surface == after.surface and not banned.has(turn)
}

pub fn simplified(
  node_count: Size,
  take edges: List<Edge<Road>>,
  options: Options = Options {},
  banned: [Turn] = [],
) -> Simplified<Road> {
  simplify(
    Network { node_count, edges },
    can_fuse: (before, after) => is_same_kind(before, after, banned),
    combine: (edit fused, next) => fused.nodes.extend(next.nodes[1..]),
    reverse: data => Road { ..data, nodes: data.nodes.reversed() },
    options: options,
  )
}

// A long road, 0-1-2, with this edge trimmed off it.
pub fn with_spur(edge: Edge<Road>) -> Mapping {
  simplified(4, [road(0, 1, 100), road(1, 2, 100), edge], Options { trim_shorter_than: 10 }).mapping
}

// Each simplified edge's original nodes, as in "0-1-2".
pub fn routes(result: Simplified<Road>) -> List<Text> {
  result.network.edges.map(edge => edge.data.nodes.map(node => "{node}").join("-"))
}

// Each simplified edge, as in "0→1 (10)".
pub fn arrows(result: Simplified<Road>) -> List<Text> {
  result.network.edges.map(edge => "{edge.from}→{edge.to} ({edge.length})")
}

pub fn survivors(result: Simplified<Road>) -> List<Int> {
  List.filled_by(result.network.node_count, node => result.mapping.original_node(node))
}

// The root and tip of each dead end that was trimmed.
pub fn dead_ends(result: Simplified<Road>) -> Set<(Int, Int)> {
  Set.of(result.mapping.spurs().map(spur => (spur.root, spur.tip)))
}

pub fn made_of(result: Simplified<Road>, edge: Int) -> List<Int> {
  result.mapping.original_edges(edge).map(step => Int(step.edge))
}
