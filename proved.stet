// This file is only here for its proofs, and the package's users can't import it.

import ./passthrough { Network, Options, Simplified, simplify }

// A function that takes closures is proved for the calls that are made of it. This one stands for
// any network and options, and any way of judging neighbors, which needn't even be symmetric.
pub fn simplify_any(
  original: Network<Int>,
  options: Options,
  compatible: Set<(Int, Int)>,
) -> Simplified<Int> {
  simplify(
    original,
    can_fuse: (before, after) => compatible.has((before, after)),
    combine: (edit fused, next) => { fused = max(fused, next) },
    reverse: data => ~data,
    options: options,
  )
}
