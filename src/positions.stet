// Translates points between the two networks.

part of mapping

// A node, or a point on an edge at some distance from the edge's `from`: `:edge(edge, offset)`.
pub type Position = node(Int) | edge(Int, Int)

// Where an original position is now.
pub type Placement = kept(Position) | trimmed(SpurPosition)

// A point that's `distance` along a spur from its root. `root` is in the simplified network, and is
// the nearest point there. `direction` is the spur's, and says whether it leads there or back.
pub data SpurPosition {
  spur: Int,
  distance: Int,
  root: Position,
  direction: SpurDirection = :both_ways,
}

// Finds a point of the original network in the simplified one. A node that survived is still a
// node, and any other point is on an edge or a spur. A node with two places gets the first.
pub fn Mapping.simplified_position(self, position: Position) -> Placement fails TranslationError {
  claim never panics

  proof if position is :node(node) { removed_node_has_an_exit(self, node) }
  match position {
    :node(node) => match @node_homes.get(node) else fail :unknown_node(node) {
      :kept(number) => :kept(:node(number))
      :removed(step) =>
        @placement(step.edge, if step.is_reversed { @links[step.edge].length } else { 0 })
    }
    :edge(edge, offset) => {
      link = @links.get(edge) else fail :unknown_edge(edge)
      if not 0 <= offset <= link.length { fail :outside_edge(edge, offset) }
      @placement(edge, offset)
    }
  }
}

// All the places of an original node. One that was removed from between twins, or from their tip,
// has a place on each, and that on the lower-numbered edge or spur is first. Any other has just
// one.
pub fn Mapping.simplified_places(self, node: Int) -> List<Placement> fails TranslationError {
  claim never panics

  var places: List<Placement> = [@simplified_position(:node(node))]
  if @node_homes[node] is :removed(step) and @links[step.edge].twin is some(twin) {
    // The twin runs the other way, so the node is at its other end.
    places.push(@placement(twin, if step.is_reversed { 0 } else { @links[twin].length }))
  }

  places
}

fn Mapping.placement(self, edge: Size, offset: Length) -> Placement {
  proved require edge < @links.size and offset <= @links[edge].length
  claim never panics

  home = @edge_homes[edge]
  match home.fate {
    :fused(number) => :kept(:edge(number, @chains[number].pieces[home.index].chain_offset(offset)))
    :trimmed(number) => {
      spur = @spur_chains[number]
      along = spur.chain.pieces[home.index].chain_offset(offset)
      distance = if spur.starts_at_root { along } else { spur.chain.length - along }
      root = @root_position(spur)
      :trimmed(SpurPosition { spur: number, distance, root, direction: spur.direction() })
    }
  }
}

// The root survives, unless it was fused after trimming.
fn Mapping.root_position(self, spur: SpurChain) -> Position {
  proved require @spur_chains.has(spur)
  claim never panics

  proof if @spur_chains.find(spur) is some(number) { root_exit(self, number) }
  match @node_homes[spur.root()] {
    :kept(number) => :node(number)
    :removed(step) => {
      home = @edge_homes[step.edge]
      :fused(number) = home.fate else panic("a spur's root is never on another spur")
      :edge(number, @chains[number].pieces[home.index].start)
    }
  }
}

// Finds a point of the simplified network in the original one. A point where a node was fused away
// is that node again.
pub fn Mapping.original_position(self, position: Position) -> Position fails TranslationError {
  claim never panics

  match position {
    :node(node) => :node(@original_node(node))
    :edge(edge, offset) => {
      chain = @chains.get(edge) else fail :unknown_edge(edge)
      if not 0 <= offset <= chain.length { fail :outside_edge(edge, offset) }
      index = chain.first_piece_reaching(offset)
      piece = chain.pieces[index]
      if offset == piece.end and chain.pieces.get(index + 1) is some(next) {
        return :node(next.from)
      }

      :edge(piece.step.edge, piece.edge_offset(offset))
    }
  }
}
