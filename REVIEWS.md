# Reviews

## 2027-01-07, after the length limit
No bug was found.

### What was tried
All of it went through programs that added the package with `stet add`, as a user's would.
- 100,000 random networks were compared with a separate model of SPEC.md, TICKET.md and NOTES.md: nodes, fused edges, data, twins, spurs, and every position in both directions. They mixed all five options with rings, loops, parallel edges, edges of no length, tied lengths, spurs on spurs, and kinds that depend on the way of travel.
- On about 119,000 chains of twins with a length limit, the kept nodes were checked against every set that fits the rule in NOTES.md.
- A million random paths, with turns and pauses, were compared unit by unit with their translations. About one in seven was broken, and just those were refused, apart from `simplified_path` on a spur.
- Rings, combs, grids, long spurs and parallel edges of a million edges, with and without twins, took 0.3 to 1.4 s with the options on, and under 400 MB. The time grew about in step with the size, as did that of translating every node and edge.
- README.md's example passes as it's written.
- The rule about changes of kind isn't an empty claim. In a copy that asked `can_fuse` about just one way through a node, the prover refused it.

### For the owner to decide
README.md or NOTES.md names each of these, but they could hurt a user. "0→1 (10)" is an edge from node 0 to node 1 of length 10.
1. **Edges of no length can change where a path goes.** Take the two-way edges 0→1 (10) and 1→2 (0), with node 2 protected. A path over the first edge alone comes back from the simplified network with the second too, so it seems to pass a gate that it stopped at. With the one-way edges 0→1 (0), 1→2 (10) and 0→3 (5), node 1 translates to offset 0 of edge 0. A simplified path from there to node 3 is accepted, though node 1 has no way to node 3. Should edges of no length stay unfused, as they do in twins?
2. **A repeated point stops a dead end of twins from being trimmed.** With twins along 0–1 (100), 1–2 (100), 1–3 (2) and 3–4 (0), and trimming under 10, nothing is trimmed, though the dead end is 2 long. Traced data often repeats a point.
3. **The nodes that a length limit keeps on twins depend on the order of the edges.** Three roads of twins, each 10 both ways, keep node 2 under a limit of 20. Swap the first two edges, and they keep node 1. The ticket's rule, followed in each direction by itself, would keep both. This is the open question in NOTES.md.
4. **Sparse node numbers end the caller's program.** A network with no edges and a `node_count` of 2^50 stops it with "ran out of memory", and not with a `NetworkError`. Someone who passes a map's own ids, in the billions, would need memory for each unused one.
5. **A pause on a spur is refused.** `simplified_path` fails if a leg stays at a spur's root, though a pause anywhere else is left out. A path may begin that way if its start was snapped to the nearest edge. `simplified_path_lossy` accepts it, but drops real visits to spurs too.

NOTES.md says that translating a path joins the legs that run on along one fused edge. Only `simplified_path` and its lossy form do. `original_path` returns offsets 0 to 3 and 3 to 5 of one edge as two legs, which is still the same route.
