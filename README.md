# passthrough
A network that's traced from a map or a scan is mostly long strings of nodes with one way in and one way out. This Stet package shrinks such a network, so that a route finder has less to search. It fuses each chain of those pass-through nodes into one edge, and it can trim short dead ends, which it calls spurs. Distances between the surviving nodes don't change, and you get a mapping that translates positions and paths between the two networks.

## Getting started
To see it work, run `stet run demo/main.stet` in this folder. The demo simplifies a small trail map, finds a route on what's left, and follows that route on the original.

To use it in a program of your own, run `stet add DIR local/passthrough` in that program's folder, where DIR is this folder. Then save this as src/main.stet, and run it with `stet run src/main.stet`.

```stet
import local/passthrough { Edge, Network, Options, simplify }

data Road { is_paved: Bool, climb: Int }

fn road(from: Int, to: Int, length: Int, climb: Int) -> Edge<Road> {
  Edge { from, to, length, data: Road { is_paved: true, climb } }
}

fn main() {
  // 0 --- 1 --- 2 --- 3, with a driveway from 2 to 4.
  edges: List<Edge<Road>> = [
    road(0, 1, 100, 5),
    road(2, 1, 200, -7),
    road(2, 3, 300, 1),
    road(2, 4, 8, 0),
  ]

  small = simplify(
    Network { node_count: 5, edges },
    can_fuse: (before, after) => before.is_paved == after.is_paved,
    combine: (edit fused, next) => { fused.climb += next.climb },
    reverse: data => Road { ..data, climb: -data.climb },
    options: Options { trim_shorter_than: 10, fuse_after_trimming: true },
  )

  for edge in small.network.edges {
    Console.print("{edge.from} to {edge.to} is {edge.length} long, and climbs {edge.data.climb}")
  }

  if small.mapping.simplified_position(:node(2)) is :kept(:edge(edge, offset)) {
    Console.print("the old node 2 is {offset} along edge {edge}")
  }

  // Follow the new edge 0 from node 0, and see which of the old edges that takes.
  path = small.network.path_from(0, [0])
  old_edges = small.mapping.original_path(path).map(leg => leg.edge)
  Console.print("it's made of the old edges {old_edges}")
}
```
The driveway is trimmed and the rest becomes one edge, so the program prints:
```text
0 to 1 is 600 long, and climbs 13
the old node 2 is 300 along edge 0
it's made of the old edges [0, 1, 2]
```

## Simplifying
Nodes are numbered from 0, and an edge's number is its index. An edge is two-way unless it says `direction: :one_way`. Lengths are whole numbers, so scale yours to a unit such as centimeters. `simplify` fails with a `NetworkError` if a node doesn't exist, a length is negative, or the total length doesn't fit in an Int.

Each edge carries data of your own, and you give three functions that deal with it.

| Your function | What it does |
|-|-|
| `can_fuse(before, after)` | Says whether two neighboring edges are of the same kind. Two-way edges have to pass in both directions. |
| `combine(edit fused, next)` | Adds the next edge's data to that of the chain so far. |
| `reverse(data)` | Returns a two-way edge's data as it's seen from the other end, so that the other two get data that faces the way of travel. If that makes no difference, pass `data => data`. |

A node stays if it's protected, is a junction of three or more roads, has no road at all, is a dead end that isn't trimmed, or joins edges that differ in direction or kind. Each edge end counts as a road. An isolated ring becomes a loop at one of its nodes.

| Option | What it does |
|-|-|
| `protected` | Lists nodes that have to stay. No edge is trimmed off them either. |
| `trim_shorter_than` | Trims each spur that's shorter than this. A spur is a chain from a junction to a dead end. By default, nothing is trimmed. |
| `fuse_after_trimming` | Also fuses through a junction that trimming has turned into a pass-through node. By default, every junction stays. |
| `pair_twins` | Reads opposite one-way edges as one road, as in [Twins](#twins). It's off by default. |
| `max_fused_length` | Keeps enough nodes that no fused edge is longer than this, as in [A length limit](#a-length-limit). By default, there's no limit. |

Apart from your functions, time and memory are linear in the number of edges and `node_count`. A million edges take about a second. Unused node numbers count too, so renumber sparse ids first.

## Translating
A `Position` is `:node(node)` or `:edge(edge, offset)`. A path is a list of `Leg`s, each of which covers an edge from offset `low` to `high`, or the other way if it `is_reversed`. So a path can start, end or turn around inside an edge.

| `mapping.` | Returns |
|-|-|
| `simplified_node(node)`, `original_node(node)` | A node's number in the other network, or none if it's gone. |
| `edge_fate(edge)` | `:fused(edge)` or `:trimmed(spur)`, for an original edge. |
| `original_edges(edge)` | The edges that a fused edge is made of, in order, and which way each points. |
| `spurs()` | Each trimmed spur's root, tip, length, edges and direction. Each call builds the whole list, so keep it if you look up many. |
| `simplified_position(position)` | `:kept(position)`, or `:trimmed(…)` with the spur, the distance along it, its root's position and its direction. |
| `original_position(position)` | The same point in the original network. |
| `simplified_path(path)` | The same route in the simplified network. It fails at the first leg on a spur that isn't a pause. |
| `simplified_path_lossy(path)` | The same, with the legs on spurs left out. |
| `original_path(path)` | The same route in the original network. |

These fail with a `TranslationError` or a `PathError` if a number or an offset is out of range, or a path is broken or goes against a one-way edge.

`network.path_from(start, edges)` makes a path from a route finder's edge numbers. It always follows a loop forward, and a fused ring is a loop. So a trip that you keep as edge numbers can come back the other way around such a ring. If the direction matters, keep the trip's legs.

`simplified_path` and `simplified_path_lossy` join the legs that run on along one fused edge. `original_path` doesn't join any, so a leg from offset 0 to 3 and another from 3 to 5 come back as two legs, even if they're on one original edge.

A leg that covers none of an edge that has some length is a pause, and isn't part of a route. It's left out of a translated path, even on a spur, so a path that never moves translates to an empty one.

A spur's `direction` is `:both_ways`, `:away_from_root` or `:toward_root`, and each place on it says the same. Check it before you route from the root and add the distance.

## Special cases
You only need these if your two-way roads are pairs of one-way edges, you set a length limit, or some of your edges have length zero. NOTES.md has the remaining details, such as how the result is numbered.

### Twins
Routing data usually gives a two-way road as two one-way edges, each with its own length and data. Set `pair_twins` for such data, or the nodes between those edges will count as junctions. Two one-way edges are then twins if they run opposite ways between the same two different nodes, and no other edge joins those nodes. A pair of twins counts as one road.
- A node with twins is fused away just if it's unprotected, its edges are exactly two pairs of twins, none of the four has length zero, and `can_fuse` accepts both ways straight through it.
- Each direction becomes its own one-way edge, with its own length, and its data is combined in the order of travel and never reversed. These two stay twins, whatever else joins their ends, and so do twins that fused with nothing. An isolated ring becomes two loops at one node.
- A dead end of twins is trimmed only if both directions are shorter than `trim_shorter_than`. Each is then a spur, with the same root and tip, and its own direction.

Fusing makes no new twins, and `mapping.twin_edge(edge)` returns a simplified edge's twin, or none. But only the mapping knows that, since a network doesn't record its twins. So if you simplify a result again with `pair_twins`, two separate one-way streets that now run opposite ways between the same nodes can be paired, and the junctions at their ends can then be fused away.

A node that was removed from twins has two places, one on each fused edge or spur, and any other node has one. `mapping.simplified_places(node)` returns them all, with that on the lower-numbered edge or spur first. The node translates to the first, and so does a spur's root that was fused away, so use both places to route from it in both directions. A point on an original edge stays with its own direction.

A simplified path may turn around at such a node, by ending one leg at its place on one twin and beginning the next at its place on the other. Changing over anywhere else inside the edges is a broken path.

### A length limit
With `max_fused_length`, each edge that would be fused without it is followed from its start. A node is kept just if the next original edge would take the length since the last surviving node past the limit. Reaching it exactly is fine.
- A node that's kept is an ordinary surviving node, and each stretch between two is a fused edge with its own data.
- Original edges are never split, so one that's longer than the limit stays by itself, even beside edges of no length. A negative limit fuses nothing.
- An isolated ring is followed from the node that it keeps anyway, which still stays.
- Spurs are judged and listed whole. The limit applies to what's left, after any fusing after trimming.
- Twins stay twins. The lower-numbered direction is followed from its start, and a node is kept just if the next pair of twins would take either direction's length past the limit. So the nodes may depend on the order of the edges.

### Edges of no length
Traced data often repeats a point, which makes an edge of length zero. Such edges are fused like any others, with two exceptions.
- A node stays if they would put it at the very end of its fused edge, at offset 0 or the whole length. That's judged last, after the length limit has followed the whole edge.
- Twins of no length keep the nodes at both their ends.

Neither of those stops a dead end from being trimmed, since spurs are judged and listed whole.

A translated route reaches just the surviving nodes that it reached before, even across edges of no length. But inside a fused edge, offsets can't tell apart the two ends of an edge of no length. So a path that starts, ends or turns around beside such edges may gain or lose some of them. The removed nodes there share one place, so each seems to reach the others, and any spurs rooted at them, even against a one-way edge. If that matters, protect those nodes, or give every edge some length.

## What's proved
`simplify` accepts every valid network whose protected nodes exist, and refuses every other. It always ends, and never panics. These hold of its result, with any options:
- The shortest distance from one surviving node to another is the same as it was, and so is whether there's a way at all.
- Protected nodes, junctions, and nodes that join edges of different directions survive. With `fuse_after_trimming`, a junction goes only if trimming leaves it just two roads, which pass through it.
- No fused edge or spur runs through a change of kind. `can_fuse` accepts each two neighbors in it, in every direction that they can be traveled, with their data facing that way.
- Every original edge is in exactly one fused edge or trimmed spur. `edge_fate` names that one, and `original_edges` or `spurs` lists the edge there and nowhere else.
- A fused edge is an unbroken route along its `original_edges`, between its two nodes. It has their direction, goes against no one-way edge, and is as long as they add up to.
- A trimmed spur is shorter than `trim_shorter_than`, runs from a junction through pass-through nodes to a dead end, and touches no protected node. `spurs` gives its edges in that order, with its true root, tip and length.
- A spur, and each place on it, says that it can be traveled just the ways that its edges allow.
- A ring survives: none of its edges is trimmed, and it keeps at least one node.

These hold of translating:
- `simplified_node` and `original_node` undo each other, and a surviving node's position is that node.
- Any other point translates to its true distance along its fused edge. A point on a spur translates to its true distance from the root, and the root's position.
- A simplified position comes back unchanged from the original network, except that a node's second place, on a twin, comes back as its first.
- A position, or a number given to `simplified_places` or `twin_edge`, is refused just if it isn't in its network.
- If a path is accepted, its translation is just as long, and each new leg fits the edge that it names and doesn't go against a one-way edge. Only `simplified_path_lossy` drops any length, and just that of the legs on spurs. Which paths count as broken, and that a translation joins up and follows the same route, are only tested.
- Of the paths that `simplified_path_lossy` accepts, `simplified_path` refuses just those that do more than pause on a spur.
- No position or path causes a panic.

These hold of the special cases:
- Twins are fused or trimmed together, over the same nodes in opposite order, and never into each other. `twin_edge` gives the other direction just if `pair_twins` is set and the original edges are twins.
- Twins are only joined to other twins, and in a fused edge, never if one of the four edges has length zero. A pair of twins doesn't count as a ring above.
- A node that was removed from twins has its true place on each direction, the lower-numbered first, and translates to the first. If the twins weren't trimmed, both places translate back to the node.
- No fused edge is longer than `max_fused_length`, unless it's a single original edge. Which nodes are kept for that is only tested.
- No node that was fused away lies at offset 0 or the whole length of its fused edge.

src/laws.stet states most of these in terms of the calls above, and src/rules.stet, src/promises.stet and src/walks.stet define their words. `stet prove --thorough` checks the proofs.

### Where the proofs stop
- They're checked for edges that hold an Int, with any `can_fuse` and `reverse` that depend only on their arguments and can't fail, and one `combine` (proved.stet). The package never looks inside your data, but your own functions can still fail, panic or run forever.
- They don't cover running out of memory or time.
- They don't say that anything gets fused or trimmed, or what data a fused edge has. Both are only tested.

Most indexes and sums, and four calls of `panic`, are still checked at run time, though the proofs show that those checks never fail.

## What's only tested
These are compared with slow, plain definitions on thousands of random networks, with and without twins and a length limit, as the rules above are. The first four are also checked on every way of placing three edges among four nodes, and again with twins in place of the two-way edges.
- Everything that can be fused or trimmed is, and an isolated ring keeps just one node, apart from what the next line keeps.
- A length limit, and then the rule about an edge's very ends, keep just the nodes that they ask for, and don't change the spurs. On small streets of twins, no other choice of nodes gives fewer stretches.
- The data is combined in order, facing the way of travel.
- Nodes, fused edges and spurs are numbered in the order that NOTES.md gives.
- A path is accepted just if it can be traveled, and its translation joins up and is the same route. That includes turning onto a twin, leaving out pauses, naming the first leg on a spur, and keeping edges of no length as far as described above.
- A translated route reaches just the surviving nodes that it reached before, and a node that was fused away is as far from each of them as it was.
- An offset where nodes were fused away translates to the first of those nodes.

Examples alone check `path_from`'s result, that `original_path` joins no legs, what simplifying again does with twins, which error is given for bad input, and that a failure in one of your functions is passed on. Speed is only tested, by test/large.stet on networks of a million edges, and a junction with a million pairs of twins. `stet test --thorough --scripts` runs all the tests.
