# Notes

## Open questions
- **Is a junction still a junction once its spurs are trimmed?** SPEC.md says that junctions stay, so by default every junction of the original does, even if only two edges are left at it. A caller who wants those fused away sets `fuse_after_trimming`.
- **Does protecting a node protect the spurs that hang from it?** We read "aside from all changes" as yes: no edge is trimmed off a protected node.
- **Is a short dead end trimmed if its kind or direction changes partway?** The node where it changes has to stay, so we trim none of it.
- **Are two opposite one-way edges a two-way road?** We say no. A node with four such edges is a junction, so a caller should give such a road as one two-way edge.
- **Should edges of no length be fused?** They are, so a path that starts, ends or turns around beside them isn't translated exactly. With the edges A-m of length 0 and m-B of length 5, the path B, m, B comes back as B, m, A, m, B, and the path A, m translates to an empty one. Keeping the nodes at such edges would make this exact, but a trace that stands still wouldn't shrink there.

## Rules that must always hold
1. The distance from one surviving node to another is the same as it was, and so is whether there's a way at all.
2. A node stays if it's protected, is a junction, or joins edges that differ in direction or kind.
3. Every original edge belongs to exactly one fused edge or one trimmed spur.
4. An isolated ring survives.
5. Only short dead ends are trimmed.
6. A position or a path means the same place or route after it's translated, and nothing is dropped from it unless the caller asks for that. Legs that cover no distance are the one exception.

## Other rules
- Surviving nodes keep their order. Fused edges and spurs are in the order of their lowest-numbered original edges, and a fused edge points the same way as that edge. So a network with nothing to simplify comes back as it was.
- An isolated ring with no node that has to stay keeps the `from` node of its lowest-numbered edge.
- Loops, parallel edges and edges of no length are allowed. A loop counts as two edge ends at its node.
- Trimming is one round: a stem that becomes a dead end when its fork is trimmed stays. A junction whose edges are all trimmed stays, alone.
- A chain with two dead ends, or a loop, is never trimmed, however short it is.
- `can_fuse` may be asked about the same pair more than once. If one of the caller's functions fails, `simplify` fails in the same way.
- A simplified position where a node was fused away translates to that node. If edges of no length put several there, it's the first.
- Translating a path joins the legs that run on along one fused edge, and leaves out legs that cover no distance of an edge that has some. So a path that never moves translates to an empty one.
- `simplified_path` refuses any leg on a spur, even one that stays at the root.
