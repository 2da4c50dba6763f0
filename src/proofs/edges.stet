// What a Mapping's table of edges holds.

part of mapping

// The home names a piece that follows this edge.
spec fn is_home_of(chains: [Chain], spurs: [SpurChain], home: EdgeHome, edge: Int) -> Bool {
  match home.fate {
    :fused(number) => 0 <= number < chains.size and has_piece(chains[number], home.index, edge)
    :trimmed(number) =>
      0 <= number < spurs.size and has_piece(spurs[number].chain, home.index, edge)
  }
}

spec fn has_piece(chain: Chain, index: Int, edge: Int) -> Bool {
  0 <= index < chain.pieces.size and chain.pieces[index].step.edge == edge
}

// The home of each piece's edge names that piece.
spec fn is_housed(homes: [EdgeHome], chain: Chain, fate: EdgeFate) -> Bool {
  every index, piece in chain.pieces {
    piece.step.edge < homes.size
      and homes[piece.step.edge].fate == fate
      and homes[piece.step.edge].index == index
  }
}

// The homes and the pieces match one to one.
spec fn edges_are_housed(homes: [EdgeHome], chains: [Chain], spurs: [SpurChain]) -> Bool {
  (every edge, home in homes { is_home_of(chains, spurs, home, edge) })
    and (every number, chain in chains {
      number <= Int.max_value() and is_housed(homes, chain, :fused(number))
    })
    and every number, spur in spurs {
      number <= Int.max_value() and is_housed(homes, spur.chain, :trimmed(number))
    }
}

proof fn counts_piece(chain: Chain, i: Int, j: Int) {
  require 0 <= i < chain.pieces.size, 0 <= j < chain.pieces.size

  spec edge = chain.pieces[i].step.edge
  claim rules.uses_in_chain(chain, edge) >= 1 + Int(i != j and chain.pieces[j].step.edge == edge)
}

proof fn counts_chain(chains: [Chain], a: Int, b: Int, edge: Int) {
  require 0 <= a < chains.size, 0 <= b < chains.size
  claim rules.uses_in_chains(chains, edge)
    >= rules.uses_in_chain(chains[a], edge)
      + if a == b { 0 } else { rules.uses_in_chain(chains[b], edge) }
}

proof fn counts_spur(spurs: [SpurChain], a: Int, b: Int, edge: Int) {
  require 0 <= a < spurs.size, 0 <= b < spurs.size
  claim rules.uses_in_spurs(spurs, edge)
    >= rules.uses_in_chain(spurs[a].chain, edge)
      + if a == b { 0 } else { rules.uses_in_chain(spurs[b].chain, edge) }
}

// An edge that's used once can't have two homes.
proof fn one_home(chains: [Chain], spurs: [SpurChain], edge: Int, a: EdgeHome, b: EdgeHome) {
  require rules.uses_in_chains(chains, edge) + rules.uses_in_spurs(spurs, edge) == 1
  require is_home_of(chains, spurs, a, edge), is_home_of(chains, spurs, b, edge)
  claim a == b

  // Two homes would each add one to the count, whether in one chain, in two, or in spurs.
  match (a.fate, b.fate) {
    (:fused(m), :fused(n)) => {
      counts_chain(chains, m, n, edge)
      counts_piece(chains[m], a.index, if m == n { b.index } else { a.index })
      counts_piece(chains[n], b.index, b.index)
    }
    (:trimmed(m), :trimmed(n)) => {
      counts_spur(spurs, m, n, edge)
      counts_piece(spurs[m].chain, a.index, if m == n { b.index } else { a.index })
      counts_piece(spurs[n].chain, b.index, b.index)
    }
    (:fused(m), :trimmed(n)) | (:trimmed(n), :fused(m)) => {
      counts_chain(chains, m, m, edge)
      counts_spur(spurs, n, n, edge)
      prove rules.uses_in_chain(chains[m], edge) >= 1
        and rules.uses_in_chain(spurs[n].chain, edge) >= 1
    }
  }
}

proof fn homes_match_pieces(links: [Link], division: Division, homes: [EdgeHome]) {
  require rules.is_division(links, division.chains, division.spurs), homes.size == links.size
  require every edge, home in homes { is_home_of(division.chains, division.spurs, home, edge) }
  claim edges_are_housed(homes, division.chains, division.spurs)

  (chains, spurs) = (division.chains, division.spurs)
  prove every number, chain in chains { is_housed(homes, chain, :fused(number)) } by {
    prove every index, piece in chain.pieces {
      homes[piece.step.edge] == EdgeHome { fate: :fused(number), index }
    } by {
      one_home(chains, spurs, piece.step.edge, homes[piece.step.edge], EdgeHome {
        fate: :fused(number),
        index,
      })
    }
  }

  prove every number, spur in spurs { is_housed(homes, spur.chain, :trimmed(number)) } by {
    prove every index, piece in spur.chain.pieces {
      homes[piece.step.edge] == EdgeHome { fate: :trimmed(number), index }
    } by {
      one_home(chains, spurs, piece.step.edge, homes[piece.step.edge], EdgeHome {
        fate: :trimmed(number),
        index,
      })
    }
  }
}
