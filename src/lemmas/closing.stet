// What's still so, and what has changed, once some passages are closed.

part of lemmas

// Passages can't go on being closed forever.
pub proof fn fewer_are_open(before: [Passage?], after: [Passage?]) {
  require invariants.only_closes(before, after)
  claim after.count(found => found is not none) + Int(after != before)
    <= before.count(found => found is not none)
  decreases before.size

  if before.size > 0 {
    fewer_are_open(before[..before.size - 1], after[..after.size - 1])
  }
}

pub proof fn stays_parted_both_ways(
  links: [Link],
  before: [Passage?],
  after: [Passage?],
  chain: Chain,
  limit: Int,
) {
  require invariants.only_closes(before, after)
  claim if invariants.is_parted_both_ways(links, before, chain, limit) {
    invariants.is_parted_both_ways(links, after, chain, limit)
  }
}
