// Simplifies a small trail map, finds a route on what's left, and follows it on the original.
//
//     gate --- oak --- fork --- bridge === ridge === summit        --- dirt
//                       |                                          === steps
//                     bench

import graph
import passthrough { Edge, Network, Options, Simplified, simplify }

table Place {
  gate
  oak
  fork
  bench
  bridge
  ridge
  summit
}

type Surface = dirt | steps

// `climb` is in meters, from the edge's `from` to its `to`.
data Trail { surface: Surface, climb: Int }

fn trail(from: Place, to: Place, length: Int, surface: Surface, climb: Int) -> Edge<Trail> {
  Edge { from: Int(from), to: Int(to), length, data: Trail { surface, climb } }
}

fn trail_map() -> Network<Trail> {
  edges: List<Edge<Trail>> = [
    trail(:gate, :oak, 300, :dirt, 10),
    trail(:fork, :oak, 200, :dirt, -15),
    trail(:fork, :bench, 20, :dirt, 0),
    trail(:fork, :bridge, 400, :dirt, 5),
    trail(:bridge, :ridge, 150, :steps, 60),
    trail(:ridge, :summit, 100, :steps, 45),
  ]

  Network { node_count: Place.all.size, edges }
}

fn name(original_node: Int) -> Str { Place.all[original_node].name }

fn print_edges(small: Simplified<Trail>) {
  for edge in small.network.edges {
    from = name(small.mapping.original_node(edge.from))
    to = name(small.mapping.original_node(edge.to))
    Console.print(
      "{from} to {to}: {edge.length} m of {edge.data.surface.name}, up {edge.data.climb} m"
    )
  }
}

fn print_place(small: Simplified<Trail>, place: Place) {
  found = match small.mapping.simplified_position(:node(Int(place))) {
    :kept(:node(node)) => "node {node}"
    :kept(:edge(edge, offset)) => "{offset} m along edge {edge}"
    :trimmed(on_spur) => "{on_spur.distance} m along a trimmed spur"
  }

  Console.print("{place.name} is {found}")
}

// Any route finder can work on the simplified network. This one is from the `graph` package.
fn print_route(original: Network<Trail>, small: Simplified<Trail>, from: Place, to: Place) {
  start = small.mapping.simplified_node(Int(from)) else panic("the start is protected")
  goal = small.mapping.simplified_node(Int(to)) else panic("the goal is protected")
  edges = small.network.edges
  finder = graph.Network.undirected(small.network.node_count, edges.map(e => (e.from, e.to)))
    else panic("the network is small")
  route = finder.shortest_path(start, goal, edges.map(edge => u32(edge.length)))
    else panic("the trails are connected")

  path = small.network.path_from(start, route.edges.map(edge => Int(edge)))
  stops = small.mapping.original_path(path).map(leg => {
    edge = original.edges[leg.edge]
    name(if leg.is_reversed { edge.from } else { edge.to })
  })

  Console.print("{route.cost} m from {from.name}: {stops.join(", ")}")
}

fn main() {
  original = trail_map()
  small = simplify(
    original,
    can_fuse: (before, after) => before.surface == after.surface,
    combine: (edit fused, next) => { fused.climb += next.climb },
    reverse: data => Trail { ..data, climb: -data.climb },
    options: Options {
      protected: [Int(Place.gate), Int(Place.summit)],
      trim_shorter_than: 50,
      fuse_after_trimming: true,
    },
  )

  print_edges(small)
  print_place(small, :fork)
  print_place(small, :bench)
  print_route(original, small, :summit, :gate)
}
