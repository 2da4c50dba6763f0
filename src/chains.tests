import ./passages { find_passages }

// Traces two-way edges, where edge n has the length 10 + n.
fn traced(ends: [(Size, Size)], protected: [Int] = []) -> List<Chain> {
  links = List.filled_by(ends.size, n => {
    Link { from: ends[n].0, to: ends[n].1, length: 10 + n, direction: :two_way }
  })

  is_trimmed = links.map(_ => false)
  is_protected = List.filled_by(9, node => protected.has(node))
  found = find_passages(links, is_trimmed, is_protected, (_, _) => true)
  trace_chains(links, found, is_trimmed)
}

fn nodes(chains: [Chain]) -> List<Text> {
  chains.map(chain => chain.pieces.map(piece => "{piece.from}-").join("") + "{chain.to}")
}

test "a chain is traced both ways from its lowest edge, whichever way the others point" {
  [chain] = traced([(1, 2), (3, 2), (1, 0)]) else panic("expected one chain")
  expect (chain.from, chain.to, chain.length) == (0, 3, 33)
  expect chain.pieces == [
    Piece { step: Step { edge: 2, is_reversed: true }, from: 0, start: 0, end: 12 },
    Piece { step: Step { edge: 0, is_reversed: false }, from: 1, start: 12, end: 22 },
    Piece { step: Step { edge: 1, is_reversed: true }, from: 2, start: 22, end: 33 },
  ]
}

test "chains end at junctions and protected nodes" {
  expect nodes(traced([(0, 1), (1, 2), (2, 3), (2, 4), (4, 5)])) == ["0-1-2", "2-3", "2-4-5"]
  expect nodes(traced([(0, 1), (1, 2), (2, 3)], [2])) == ["0-1-2", "2-3"]
}

test "an isolated ring starts where its lowest edge does" {
  expect nodes(traced([(2, 0), (1, 2), (0, 1)])) == ["2-0-1-2"]
  expect nodes(traced([(0, 1), (0, 1)])) == ["0-1-0"]
  expect nodes(traced([(4, 4)])) == ["4-4"]
}

test "a ring with a node that stays starts there" {
  expect nodes(traced([(2, 0), (1, 2), (0, 1)], [1])) == ["1-2-0-1"]
  expect nodes(traced([(2, 0), (1, 2), (0, 1), (0, 3)])) == ["0-1-2-0", "0-3"]
}
