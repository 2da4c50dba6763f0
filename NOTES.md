# Notes

## Open questions
None.

## Rules that must always hold
1. The distance from one surviving node to another is the same as it was, in either direction, and so is whether there's a way at all. That includes the nodes that the length limit keeps.
2. A node stays if it's protected, is a junction, or joins edges that differ in direction or kind. A junction has three or more roads, where a pair of twins is one road, and so is each other edge end.
3. Every original edge belongs to exactly one fused edge or one trimmed spur.
4. An isolated ring survives.
5. Only short dead ends are trimmed.
6. A position or a path means the same place or route after it's translated, and nothing is dropped from it unless the caller asks for that. The only limit is that a path which starts, ends or turns beside edges of no length, inside a fused edge, may gain or lose some of those.
7. A road's two directions are fused or trimmed together, over the same nodes in opposite order, and never into each other.
8. No fused edge is longer than the length limit, unless it's a single original edge.
9. A translated route reaches just the surviving nodes that it reached before, even across edges of no length.
10. A spur says that it can be traveled just the ways that its original edges allow.

## Other rules
- Surviving nodes keep their order. Fused edges and spurs are in the order of their lowest-numbered original edges, and a fused edge points the same way as that edge. So a network with nothing to simplify comes back as it was.
- An isolated ring with no node that has to stay keeps the `from` node of its lowest-numbered edge. A ring of twins becomes two loops there.
- Loops, parallel edges and edges of no length are allowed. A loop counts as two edge ends at its node. Edges of no length are fused like any others, unless they have twins or would be at the very end of a fused edge.
- A node that would lie at offset 0 or the whole length of its fused edge stays. That's judged last, after trimming, fusing after trimming and the length limit, and not on spurs. Each part is numbered and points as any other fused edge does, and an isolated ring still keeps its own node.
- Trimming is one round: a stem that becomes a dead end when its fork is trimmed stays. A junction whose edges are all trimmed stays, alone.
- A chain with two dead ends, or a loop, is never trimmed, however short it is. Nor is any part of a dead end whose kind or direction changes partway.
- `can_fuse` may be asked about the same pair more than once. If one of the caller's functions fails, `simplify` fails in the same way.
- A simplified position where a node was fused away translates to that node. If edges of no length put several there, it's the first.
- Translating a path joins the legs that run on along one fused edge.
- A pause isn't part of a route. So a leg that covers none of an edge that has some length is left out, and a path that never moves translates to an empty one.
- `simplified_path` leaves out a pause anywhere on a spur too. It refuses any other leg on a spur, even over an edge of no length, and names the first. A path that's also broken is refused as broken.

With the option `pair_twins`, which is off by default:
- Two one-way edges are twins if they run opposite ways between the same two different nodes, and no other edge joins those nodes. Fusing makes no new twins.
- A node with twins passes through just if it's unprotected, its edges are exactly two pairs of twins, none of the four has length zero, and `can_fuse` accepts both ways straight through it. Fusing after trimming judges a junction by the edges that it has left.
- Each direction becomes its own one-way edge, and the two stay twins, whatever else joins their ends. So do twins that fused with nothing.
- A chain of twins from a junction to a dead end is trimmed just if both directions are shorter than the limit and neither end is protected. Each direction is a spur, with the same root and tip.
- When spurs are judged, an edge of no length doesn't stop a chain of twins, so with trimming on, `can_fuse` may be asked about such twins anywhere. In what isn't trimmed, they keep the nodes at both their ends.
- A removed node with twins has a place on each of the two fused edges or spurs. It translates to the lower-numbered one, and so does a spur's root that was fused away. A point on an original edge stays with its own direction.
- A root that was fused away has one place if only its spur had twins.
- A simplified path may change from an edge to its twin at a removed node, and nowhere else inside them.

With the option `max_fused_length`, the length limit, of which there's none by default:
- Each fused edge is followed from its start, as it is before the nodes at its very ends are kept. A node is kept just if the next original edge would take the length since the last surviving node past the limit. Reaching it exactly is fine.
- Of two twins, the lower-numbered is followed, and a node is kept just if the next pair of twins would take either direction's length since the last surviving node past the limit. So the nodes may depend on the order of the edges.
- Original edges are never split, and one that's longer than the limit stays by itself, even beside edges of no length. A negative limit fuses nothing.
- A node that's kept is an ordinary surviving node. Each stretch is a fused edge, which is numbered and points as any other does.
- An isolated ring is followed from the node that it keeps without the limit, which still stays.
- Spurs are judged and listed whole. The limit applies to what's left, after any fusing after trimming.
