// Facts that follow from the definitions alone, whatever code made the values. Each part says what
// it covers. The lemmas about a Mapping are in proofs/.

part lemmas/chains
part lemmas/closing
part lemmas/division
part lemmas/limit

import ./chains { Chain }
import ./division { Division, Options }
import ./invariants {
  is_inside, is_swallowed, node_at, offset_at, only_passes, steps_length, steps_of, total_length,
  uses_in_steps,
}
import ./network { Edge, Link }
import ./passages { Passage, Step }
import ./rules {
  are_links_of, ignored_spurs, inner_nodes_may_go, is_division, is_of_one_kind, is_pass_through,
  is_route, is_unbranched, may_be_trimmed, may_go, uses_in_chain, uses_in_spurs,
}
import ./spurs { SpurChain }
import ./tracing { Tracing }
import ./walks { is_walk, length_of }
