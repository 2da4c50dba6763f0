// Links of length 1, for the tests of modules that don't see the caller's edges.

import /src/network { Link }

pub fn two_way_link(from: Size, to: Size) -> Link {
  Link { from, to, length: 1, direction: :two_way }
}

pub fn one_way_link(from: Size, to: Size) -> Link {
  Link { from, to, length: 1, direction: :one_way }
}
