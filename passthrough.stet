// Shrinks a network by fusing chains of pass-through nodes and trimming short spurs, and keeps a
// map between the simplified network and the original.

pub module

import ./src/chains { Chain }
import ./src/division { divide }
import ./src/invariants
import ./src/legs
import ./src/lemmas
import ./src/mapping { mapping_of, simplified_network }
import ./src/network { links_of }
import ./src/passages
import ./src/rules
import ./src/spurs
import ./src/twins { pair_twins }

pub type Network<Data: Owned> = network.Network<Data>
pub type Edge<Data: Owned> = network.Edge<Data>
pub type Direction = network.Direction
pub type NetworkError = network.NetworkError
pub type Options = division.Options
pub type Spur = spurs.Spur
pub type SpurDirection = spurs.SpurDirection
pub type EdgeFate = mapping.EdgeFate
pub type Step = passages.Step
pub type Mapping = mapping.Mapping
pub type Position = mapping.Position
pub type Placement = mapping.Placement
pub type SpurPosition = mapping.SpurPosition
pub type Leg = legs.Leg
pub type PathError = legs.PathError
pub type TranslationError = mapping.TranslationError

pub data Simplified<Data: Owned> { network: Network<Data>, mapping: Mapping }

// Fuses each chain of pass-through nodes into one edge, and trims spurs if the options say to. The
// three functions deal with the edges' data, and if one of them fails, so does this call.
// - `can_fuse(before, after)` says whether two neighboring edges are of the same kind.
// - `combine(edit fused, next)` adds an edge's data to that of the edges before it in its chain.
// - `reverse(data)` returns the data of a two-way edge as it's seen from the other end. The other
//   two functions are always given data that faces the way of travel.
pub fn simplify<Data: Owned + Copy, E>(
  original: Network<Data>,
  can_fuse: fn(Data, Data) -> Bool fails E,
  combine: fn(edit Data, Data) fails E,
  reverse: fn(Data) -> Data fails E,
  options: Options = Options {},
) -> Simplified<Data> fails NetworkError | E {
  claim if succeeds {
    mapping.keeps_distances(result.mapping, original, result.network)
  }

  claim if succeeds { mapping.divides(result.mapping, original) }
  claim if succeeds { mapping.knows_twins(result.mapping, options) }
  claim if succeeds {
    mapping.has_an_edge_for_each_chain(result.mapping, result.network)
  }

  claim if succeeds { mapping.only_removes_what_it_may(result.mapping, options) }
  claim if succeeds { mapping.keeps_edges_short(result.mapping, options) }
  claim if succeeds { mapping.keeps_ends_clear(result.mapping) }
  claim if succeeds {
    mapping.keeps_kinds_apart(
      result.mapping,
      (before, after) => can_fuse(
        facing(original, before, reverse),
        facing(original, after, reverse),
      ),
    )
  }

  var links = links_of(original)
  if options.pair_twins { pair_twins(edit links) }
  prove rules.names_twins(links, options.pair_twins) by { unfold rules.names_twins(links, false) }
  prove rules.are_links_of(links, original.edges) and invariants.twins_match(links)
  divided = divide(original.node_count, links, options, (before, after) => {
    prove before.edge < original.edges.size and after.edge < original.edges.size
    can_fuse(facing(original, before, reverse), facing(original, after, reverse))
  })

  prove every node in 0..original.node_count {
    if invariants.is_swallowed(divided.chains, divided.spurs, node) {
      rules.may_go(links, options, divided.spurs, node)
    }
  } by {
    lemmas.swallowed_node_may_go(links, options, divided, node)
  }

  map = mapping_of(original.node_count, links, divided)
  fused = simplified_network(map, chain => combined(original, chain, combine, reverse))
  proof mapping.distances_are_kept(map, original, fused)
  Simplified { network: fused, mapping: map }
}

// An edge's data, as it's seen by someone who takes this step.
fn facing<Data: Owned + Copy, E>(
  original: Network<Data>,
  step: Step,
  reverse: fn(Data) -> Data fails E,
) -> Data fails E {
  data = original.edges[step.edge].data
  if step.is_reversed { reverse(data) } else { data }
}

fn combined<Data: Owned + Copy, E>(
  original: Network<Data>,
  chain: Chain,
  combine: fn(edit Data, Data) fails E,
  reverse: fn(Data) -> Data fails E,
) -> Data fails E {
  var data = facing(original, chain.pieces[0].step, reverse)
  for piece in chain.pieces[1..] { combine(edit data, facing(original, piece.step, reverse)) }
  data
}
