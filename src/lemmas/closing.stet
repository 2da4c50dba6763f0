// What's still so, and what has changed, once some passages are closed.

part of lemmas

// What's known of all passages is still so once some are closed.
proof fn closing_keeps_the_rest<E>(
  links: [Link],
  options: Options,
  is_ignored: [Bool],
  before: [Passage?],
  after: [Passage?],
  judge: fn(Step, Step) -> Bool fails E,
) {
  require invariants.only_closes(before, after), invariants.are_passages(links, is_ignored, before)
  require invariants.spares_protected(options, before)
  require invariants.are_approved(links, before, judge)

  claim invariants.are_passages(links, is_ignored, after)
  claim invariants.spares_protected(options, after)
  claim invariants.are_approved(links, after, judge)
}

// Passages can't go on being closed forever.
pub proof fn fewer_are_open(before: [Passage?], after: [Passage?]) {
  require invariants.only_closes(before, after)
  claim after.count(found => found is not none) + Int(after != before)
    <= before.count(found => found is not none)
  decreases before.size

  if before.size > 0 {
    fewer_are_open(before[..before.size - 1], after[..after.size - 1])
  }
}

// Closing more passages does no harm to a chain that's been parted.
proof fn stays_parted(before: [Passage?], after: [Passage?], chain: Chain, limit: Int) {
  require invariants.only_closes(before, after), invariants.is_parted(before, chain, limit)
  claim invariants.is_parted(after, chain, limit)
}

pub proof fn stays_parted_both_ways(
  links: [Link],
  before: [Passage?],
  after: [Passage?],
  chain: Chain,
  limit: Int,
) {
  require invariants.only_closes(before, after)
  claim if invariants.is_parted_both_ways(links, before, chain, limit) {
    invariants.is_parted_both_ways(links, after, chain, limit)
  }
}
