# Reviews

## 2027-01-07, after the length limit
No bug was found.

### What was tried
All of it went through programs that added the package with `stet add`, as a user's would.
- 100,000 random networks were compared with a separate model of SPEC.md, TICKET.md and NOTES.md: nodes, fused edges, data, twins, spurs, and every position in both directions. They mixed all five options with rings, loops, parallel edges, edges of no length, tied lengths, spurs on spurs, and kinds that depend on the way of travel.
- On about 119,000 chains of twins with a length limit, the kept nodes were checked against every set that fits the rule in NOTES.md.
- A million random paths, with turns and pauses, were compared unit by unit with their translations. About one in seven was broken, and just those were refused, apart from `simplified_path` on a spur.
- Rings, combs, grids, long spurs and parallel edges of a million edges, with and without twins, took 0.3 to 1.4 s with the options on, and under 400 MB. The time grew about in step with the size, as did that of translating every node and edge.
- README.md's example passes as it's written.
- The rule about changes of kind isn't an empty claim. In a copy that asked `can_fuse` about just one way through a node, the prover refused it.

### For the owner to decide
README.md or NOTES.md names each of these, but they could hurt a user. "0→1 (10)" is an edge from node 0 to node 1 of length 10.
1. **Edges of no length can change where a path goes.** Take the two-way edges 0→1 (10) and 1→2 (0), with node 2 protected. A path over the first edge alone comes back from the simplified network with the second too, so it seems to pass a gate that it stopped at. With the one-way edges 0→1 (0), 1→2 (10) and 0→3 (5), node 1 translates to offset 0 of edge 0. A simplified path from there to node 3 is accepted, though node 1 has no way to node 3. Should edges of no length stay unfused, as they do in twins?
2. **A repeated point stops a dead end of twins from being trimmed.** With twins along 0–1 (100), 1–2 (100), 1–3 (2) and 3–4 (0), and trimming under 10, nothing is trimmed, though the dead end is 2 long. Traced data often repeats a point.
3. **The nodes that a length limit keeps on twins depend on the order of the edges.** Three roads of twins, each 10 both ways, keep node 2 under a limit of 20. Swap the first two edges, and they keep node 1. The ticket's rule, followed in each direction by itself, would keep both. This is the open question in NOTES.md.
4. **Sparse node numbers end the caller's program.** A network with no edges and a `node_count` of 2^50 stops it with "ran out of memory", and not with a `NetworkError`. Someone who passes a map's own ids, in the billions, would need memory for each unused one.
5. **A pause on a spur is refused.** `simplified_path` fails if a leg stays at a spur's root, though a pause anywhere else is left out. A path may begin that way if its start was snapped to the nearest edge. `simplified_path_lossy` accepts it, but drops real visits to spurs too.

NOTES.md says that translating a path joins the legs that run on along one fused edge. Only `simplified_path` and its lossy form do. `original_path` returns offsets 0 to 3 and 3 to 5 of one edge as two legs, which is still the same route.

## 2027-01-07, a second look
No bug was found. This review looked where the one above didn't, and that one's five questions are still open.

### What was tried
All of it went through programs that added the package with `stet add`.
- 200,000 random networks, with all five options mixed, were each run again with one thing changed, and the answers compared. The lengths were scaled up until their total nearly filled an Int. The two limits were set to the least and greatest Int. The nodes were renumbered, with a second copy of the network beside the first. Where nothing was trimmed, the surviving nodes were protected in place of the length limit.
- On those networks, `can_fuse` was only asked about neighbors that face the way of travel, and never at a protected node. `reverse` was never given a one-way edge.
- 1.2 million paths from `path_from` were translated and brought back. An unknown edge, a bad offset or a spur in a path gave the right error and the right leg's index. Each result was also simplified again, and a path came back unchanged through both mappings.
- The edges' data was a float, `()`, and a record with text, a map, a list and a NaN. The caller's functions logged, counted, changed their minds, and failed with three different types in one call. Several tasks translated through one mapping.
- Six such programs passed `stet release`, as did the package. A program's first release took from 8 s to 2 minutes, and proves some 55 of the package's claims again for its own functions. Releasing one again after a small edit took under a second.
- test/large.stet's time grows about in step with its size in a development build too. A million twins took under 0.6 s as a complete graph, with node numbers in patterns that might collide in a hash, and as one long road among 5 to 5,000 short ones.

### For the owner to decide
Each of these does what README.md, NOTES.md or a comment says, but could hurt a user.
1. **`path_from` can send a route the other way around a ring.** Take the two-way edges 0→1 (10), 1→2 (1), 2→3 (2) and 3→1 (3), whose ring is fused into a loop. The trip over edges 0, 3, 2, 1 translates to simplified edges 0 and 1, the second of them reversed. If just those numbers are kept and given to `path_from`, the trip comes back over edges 0, 1, 2, 3, with no error. Only the function's comment says that a loop is followed forward, and the original network had no loop.
2. **A place on a one-way spur looks like one on a two-way spur.** Take the two-way edges 0→1 (100) and 1→2 (100), the one-way edge 1→3 (5), and trimming under 10. Node 3 is 5 along a spur whose root is node 1. Its place and `spurs()` are just the same if that edge is 3→1, or two-way. So someone who routes from the root and adds the distance finds a way out of node 3, which has none. Only the original edges tell them apart.
3. **Looking up one spur takes as long as listing them all.** A place on a spur gives the spur's number, and the plain way to use it is `mapping.spurs()[place.spur]`. Doing that once for each spur took 0.9 s for 10,000 spurs and 21 s for 40,000. README.md says to keep the list. Should there be a call for one spur?
4. **Simplifying a result again can pair streets that aren't twins.** Take twins along 0–1 and 2–3, and the one-way streets 1→4→2 and 2→5→1, with every edge 2 long. With `pair_twins`, nodes 1 and 2 are junctions and stay, and the streets don't become twins. Simplify that result with the same option, and just 0→1 (8) and 1→0 (8) are left. Someone who trims in several rounds would lose those junctions, since a network doesn't record which edges are twins.
