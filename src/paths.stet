// Translates paths between the two networks.

part of mapping

// Returns the same route in the original network, with a leg for each original edge along it. The
// path may change from an edge to its twin at a node that was fused away.
pub fn Mapping.original_path(self, path: [Leg]) -> List<Leg> fails PathError {
  claim never panics
  claim if succeeds {
    every leg in result { rules.fits_links(@links, leg) }
  }

  claim if succeeds { rules.path_length(result) == rules.path_length(path) }

  // With `map` in place of `try`, a development build would copy the whole chain for each leg.
  check_path(
    path,
    link_of: edge => (try @chains.get(edge)).link(),
    shared_node: (edge, offset) => (try @chains.get(edge)).shared_node(offset),
  )

  prove every leg in path { rules.fits_chains(@chains, leg) }
  var original = List<Leg>()
  for at, leg in path {
    invariant rules.path_length(original) == rules.path_length(path[..at])

    first = original.size
    add_original_legs(edit original, @chains[leg.edge], leg, proof_only(@links))
    if leg.is_reversed { original[first..].reverse() }
  }

  original
}

// Adds a leg for each piece that `leg` covers, in the chain's order.
fn add_original_legs(edit original: List<Leg>, chain: Chain, leg: Leg, links: ProofOnly<[Link]>) {
  proved require rules.is_route(links, chain) and rules.fits(leg, chain.length, chain.direction)
  proved require every added in original { rules.fits_links(links, added) }
  claim never panics
  claim original.size >= (old original).size
    and every added in original { rules.fits_links(links, added) }
  claim rules.path_length(original) == rules.path_length(old original) + leg.high - leg.low

  if is_pause(leg, chain.length) { return }
  proof lemmas.offsets_grow(links, chain)
  first = chain.first_piece_reaching(leg.low)
  for at, piece in chain.pieces[first..] {
    invariant rules.path_length(original) - rules.path_length(old original)
      == min(max(invariants.offset_at(chain, first + at), leg.low), leg.high) - leg.low

    // Each piece after the first adds a leg, so the work is in proportion to the answer.
    invariant original.size - (old original).size >= at - 1

    // Pieces of no length belong to the stretch that follows them, so of two legs that meet at
    // their offset, just one covers them. One at the chain's end is the whole chain.
    if piece.start >= leg.high and leg.high < chain.length { break }
    (low, high) = (max(leg.low, piece.start), min(leg.high, piece.end))

    // The first piece may end just where the leg begins.
    if low == high and piece.start < piece.end { continue }
    (a, b) = (piece.edge_offset(low), piece.edge_offset(high))
    is_reversed = piece.step.is_reversed != leg.is_reversed
    original.push(Leg { edge: piece.step.edge, low: min(a, b), high: max(a, b), is_reversed })
  }
}

// Returns the same route in the simplified network, with one leg for each run along a fused edge.
// It fails with `:on_spur` if the path does more than pause on an edge that was trimmed.
pub fn Mapping.simplified_path(self, path: [Leg]) -> List<Leg> fails PathError {
  claim never panics
  claim if succeeds {
    every leg in result { rules.fits_chains(@chains, leg) }
  }

  claim if succeeds { rules.path_length(result) == rules.path_length(path) }
  claim if @simplified_path_lossy(path) succeeds {
    succeeds == every leg in path { not travels_on_spur(self, leg) }
  }

  simplified = @simplified_path_lossy(path)
  on_spur = path.find_where(leg => {
    @edge_homes[leg.edge].fate is :trimmed(_) and not is_pause(leg, @links[leg.edge].length)
  })

  if on_spur is some(index) { fail :on_spur(index) }
  simplified
}

// Like `simplified_path`, but leaves out the legs that are on spurs. The rest still join up, since
// a spur is only entered and left at its root.
pub fn Mapping.simplified_path_lossy(self, path: [Leg]) -> List<Leg> fails PathError {
  claim never panics
  claim if succeeds {
    every leg in path { rules.fits_links(@links, leg) }
  }

  claim if succeeds {
    every leg in result { rules.fits_chains(@chains, leg) }
  }

  claim if succeeds {
    rules.path_length(result) == length_off_spurs(@edge_homes, path)
  }

  check_path(path, link_of: edge => @links.get(edge), shared_node: (_, _) => none)
  var simplified = List<Leg>()
  for at, leg in path {
    invariant every added in simplified { rules.fits_chains(@chains, added) }
    invariant rules.path_length(simplified) == length_off_spurs(@edge_homes, path[..at])

    if @simplified_leg(leg) is some(next) { add_or_extend(edit simplified, next) }
  }

  simplified
}

// Returns none if the leg is on a spur, or doesn't move in the simplified network.
fn Mapping.simplified_leg(self, leg: Leg) -> Leg? {
  proved require rules.fits_links(@links, leg)
  claim never panics
  claim if result is some(found) {
    rules.fits_chains(@chains, found)
      and found.high - found.low == leg.high - leg.low
      and @edge_homes[leg.edge].fate is :fused(_)
  } else {
    leg.low == leg.high or @edge_homes[leg.edge].fate is :trimmed(_)
  }

  home = @edge_homes[leg.edge]
  :fused(edge) = home.fate else return none
  chain = @chains[edge]
  piece = chain.pieces[home.index]
  proof lemmas.offsets_grow(@links, chain)

  // An edge of no length is a pause in the simplified network, unless it's a chain by itself.
  if is_pause(leg, chain.length) { return none }
  (a, b) = (piece.chain_offset(leg.low), piece.chain_offset(leg.high))
  is_reversed = piece.step.is_reversed != leg.is_reversed
  Leg { edge, low: min(a, b), high: max(a, b), is_reversed }
}

fn add_or_extend(edit path: List<Leg>, next: Leg) {
  if edit path.last() is some(last) and carries_on(last, next) {
    last = Leg { ..last, low: min(last.low, next.low), high: max(last.high, next.high) }
  } else {
    path.push(next)
  }
}

// A second lap of a loop doesn't carry on from the first, even if the loop has no length.
fn carries_on(last: Leg, next: Leg) -> Bool {
  if last.edge != next.edge or last.is_reversed != next.is_reversed { return false }
  next.low < next.high
    and if next.is_reversed { last.low == next.high } else { last.high == next.low }
}
