// A small kind of network for the other tests to share.

import passthrough { Edge, Network, Options, Simplified, simplify }

pub type Surface = paved | gravel

// `nodes` lists the nodes along the road, so it shows how the data was combined and reversed.
pub data Road { surface: Surface, nodes: List<Int> }

pub fn road(from: Int, to: Int, length: Int, surface: Surface = :paved) -> Edge<Road> {
  Edge { from, to, length, data: Road { surface, nodes: [from, to] } }
}

pub fn one_way(from: Int, to: Int, length: Int) -> Edge<Road> {
  Edge { ..road(from, to, length), direction: :one_way }
}

pub fn simplified(
  node_count: Size,
  take edges: List<Edge<Road>>,
  options: Options = Options {},
) -> Simplified<Road> {
  simplify(
    Network { node_count, edges },
    can_fuse: (before, after) => before.surface == after.surface,
    combine: (edit fused, next) => fused.nodes.extend(next.nodes[1..]),
    reverse: data => Road { ..data, nodes: data.nodes.reversed() },
    options: options,
  )
}

// Each simplified edge's original nodes, as in "0-1-2".
pub fn routes(result: Simplified<Road>) -> List<Text> {
  result.network.edges.map(edge => edge.data.nodes.map(node => "{node}").join("-"))
}
