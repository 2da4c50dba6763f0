# Notes

## Open questions
None.

## Rules that must always hold
1. The distance from one surviving node to another is the same as it was, in either direction, and so is whether there's a way at all.
2. A node stays if it's protected, is a junction, or joins edges that differ in direction or kind. A junction has three or more roads, where a pair of twins is one road, and so is each other edge end. Fusing after trimming counts the roads that trimming leaves.
3. Every original edge belongs to exactly one fused edge or one trimmed spur.
4. An isolated ring survives.
5. Only short dead ends are trimmed.
6. A position or a path means the same place or route after it's translated, and nothing is dropped from it unless the caller asks for that. A path which starts, ends or turns beside edges of no length, inside a fused edge, may gain or lose some of those, but every route reaches just the surviving nodes that it reached before.
7. A road's two directions are fused or trimmed together, over the same nodes in opposite order, and never into each other.
8. No fused edge is longer than the length limit, unless it's a single original edge.
9. A spur says that it can be traveled just the ways that its original edges allow.

## Other rules
These are the ones that neither SPEC.md nor README.md gives.

Simplifying:
- Surviving nodes keep their order. Fused edges and spurs are in the order of their lowest-numbered original edges, and a fused edge points the same way as that edge, even if it's one part of a longer chain. So a network with nothing to simplify comes back as it was.
- An isolated ring with no node that has to stay keeps the `from` node of its lowest-numbered edge, even if the limit or an edge of no length keeps others.
- Loops, parallel edges and edges of no length are allowed. A loop counts as two edge ends at its node.
- Trimming is one round: a stem that becomes a dead end when its fork is trimmed stays. A junction whose edges are all trimmed stays, alone.
- A chain with two dead ends, or a loop, is never trimmed, however short it is. Nor is any part of a dead end whose kind or direction changes partway.
- `can_fuse` may be asked about the same pair more than once. It's asked about twins of no length only if trimming is on, but then it may be asked about them anywhere.
- If one of the caller's functions fails, `simplify` fails in the same way.
- Of several faults in a network, the one at the lowest-numbered edge is named, and an edge's ends are checked before its length. The protected nodes are checked last.

Translating:
- A simplified position where a node was fused away translates to that node. If edges of no length put several there, it's the first.
- A spur's root that was fused away has one place if only its spur had twins.
- `simplified_path` refuses a leg on a spur even if its edge has no length. A path that's also broken is refused as broken.
