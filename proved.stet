// This file is only here for its proofs, and the package's users can't import it.

import ./passthrough { Network, Options, Simplified, Step, simplify }
import ./src/mapping
import ./src/rules

// A function that takes closures is proved for the calls that are made of it. This one stands for
// any network and options, any way of reversing data, and any way of judging neighbors, which
// needn't even be symmetric.
pub fn simplify_any(
  original: Network<Int>,
  options: Options,
  compatible: Set<(Int, Int)>,
  opposites: Map<Int, Int>,
) -> Simplified<Int> {
  // Every valid network is accepted, and no other.
  claim succeeds
    == (rules.is_valid(original) and rules.are_nodes(options.protected, original.node_count))
  claim never panics
  claim terminates

  // A node stays where the kind changes, as judged on data that faces the way of travel.
  claim if succeeds {
    mapping.keeps_kinds_apart(result.mapping, (before, after) => {
      compatible.has((seen(original, opposites, before), seen(original, opposites, after)))
    })
  }

  simplify(
    original,
    can_fuse: (before, after) => compatible.has((before, after)),
    combine: (edit fused, next) => { fused = max(fused, next) },
    reverse: data => opposites.get(data) else data,
    options: options,
  )
}

// The data of a step's edge, as it's seen on that step.
spec fn seen(original: Network<Int>, opposites: Map<Int, Int>, step: Step) -> Int {
  edge = original.edges.get(step.edge) else return 0
  if step.is_reversed { opposites.get(edge.data) else edge.data } else { edge.data }
}
