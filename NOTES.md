# Notes

## Open questions
- **Is a junction still a junction once its spurs are trimmed?** SPEC.md says that junctions stay, so by default every junction of the original does, even if only two edges are left at it. A caller who wants those fused away sets `fuse_after_trimming`.
- **Does protecting a node protect the spurs that hang from it?** We read "aside from all changes" as yes: no edge is trimmed off a protected node.
- **Is a short dead end trimmed if its kind or direction changes partway?** The node where it changes has to stay, so we trim none of it.
- **Are two opposite one-way edges a two-way road?** We say no. A node with four such edges is a junction, so a caller should give such a road as one two-way edge.

## Rules that must always hold
1. The distance from one surviving node to another is the same as it was, and so is whether there's a way at all.
2. A node stays if it's protected, is a junction, or joins edges that differ in direction or kind.
3. Every original edge belongs to exactly one fused edge or one trimmed spur.
4. An isolated ring survives.
5. Only short dead ends are trimmed.
6. A position or a path means the same place or route after it's translated, and nothing is dropped from it unless the caller asks for that.
