// What the stages of dividing a network hand on to each other.

import ./chains { Chain, trace_chains }
import ./invariants
import ./network { Link }
import ./passages { Passage }

// The chains that run through these passages, which have each edge that isn't trimmed. A stage
// keeps a node by closing its passage and tracing again.
pub data Tracing { passages: List<Passage?>, is_trimmed: List<Bool>, chains: List<Chain> }

pub fn Tracing.new(
  links: [Link],
  take passages: List<Passage?>,
  take is_trimmed: List<Bool>,
) -> Tracing {
  proved require invariants.can_be_traced(links, passages, is_trimmed)
  claim never panics
  claim terminates
  claim result.passages == old passages and result.is_trimmed == old is_trimmed
  claim invariants.is_up_to_date(links, result)

  chains = trace_chains(links, passages, is_trimmed)
  Tracing { passages, is_trimmed, chains }
}

pub fn Tracing.retrace(edit self, links: [Link]) {
  proved require invariants.can_be_traced(links, @passages, @is_trimmed)
  claim never panics
  claim terminates
  claim invariants.is_up_to_date(links, self)

  @chains = trace_chains(links, @passages, @is_trimmed)
}
