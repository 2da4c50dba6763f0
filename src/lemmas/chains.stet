// Facts about one chain, or one run of steps.

part of lemmas

// The first few pieces of a chain are a walk, which is as long as their offsets say.
pub proof fn chain_is_a_walk<Data: Owned>(
  edges: [Edge<Data>],
  links: [Link],
  chain: Chain,
  count: Int,
) {
  require are_links_of(links, edges), is_route(links, chain), 0 <= count <= chain.pieces.size
  decreases count

  spec steps = steps_of(chain)[..count]
  claim is_walk(edges, chain.from, steps, node_at(chain, count))
  claim length_of(edges, steps) == offset_at(chain, count)

  if count > 0 { chain_is_a_walk(edges, links, chain, count - 1) }
}

// A chain's offsets never go back.
pub proof fn offsets_grow(links: [Link], chain: Chain) {
  require is_route(links, chain)
  claim every j, later in chain.pieces {
    later.end <= chain.length and every i in 0..j { chain.pieces[i].end <= later.start }
  }

  prove every j in 0..=chain.pieces.size {
    every i in 0..j { chain.pieces[i].end <= offset_at(chain, j) }
  }
}

// Steps that use no edge twice are no longer than all the edges together.
pub proof fn distinct_steps_fit(links: [Link], steps: [Step]) {
  require every edge in 0..links.size { uses_in_steps(steps, edge) <= 1 }
  claim steps_length(links, steps) <= total_length(links)
  decreases links.size

  if links.size > 0 {
    last = links.size - 1
    distinct_steps_fit(links[..last], steps)
    last_link_adds(links, steps)
  }
}

proof fn last_link_adds(links: [Link], steps: [Step]) {
  require links.size > 0

  spec last = links.size - 1
  claim steps_length(links, steps)
    == steps_length(links[..last], steps) + uses_in_steps(steps, last) * links[last].length

  decreases steps.size

  if steps.size > 0 { last_link_adds(links, steps[..steps.size - 1]) }
}
