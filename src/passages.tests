import /tests/support/links { one_way_link, two_way_link }

fn meeting_at_0(links: [Link]) -> Meeting { meetings(4, links, links.map(_ => false))[0] }

fn passes_0(links: [Link]) -> Bool {
  passage(links, meeting_at_0(links), (_, _) => true) is not none
}

test "two two-way edges pass through, however they're written" {
  expect passes_0([
    each(two_way_link(0, 1), two_way_link(1, 0)),
    each(two_way_link(0, 2), two_way_link(2, 0)),
  ])
}

test "one-way edges need one way in and one way out" {
  expect passes_0([one_way_link(1, 0), one_way_link(0, 2)])
    and passes_0([one_way_link(0, 2), one_way_link(1, 0)])
  expect not passes_0([one_way_link(1, 0), one_way_link(2, 0)])
  expect not passes_0([one_way_link(0, 1), one_way_link(0, 2)])
}

test "a node stays where a one-way edge meets a two-way one" {
  expect not passes_0([one_way_link(1, 0), two_way_link(0, 2)])
  expect not passes_0([two_way_link(1, 0), one_way_link(0, 2)])
}

test "isolated nodes, dead ends, junctions and nodes with loops stay" {
  expect not passes_0([]) and not passes_0([two_way_link(0, 1)])
  expect not passes_0([two_way_link(0, 1), two_way_link(0, 2), two_way_link(0, 3)])
  expect not passes_0([two_way_link(0, 0)])
    and not passes_0([two_way_link(0, 0), two_way_link(0, 1)])
}

test "a protected node stays" {
  links = [two_way_link(0, 1), two_way_link(1, 2), two_way_link(2, 3)]
  found = find_passages(links, [false, false, false], [false, true, false, false], (_, _) => true)
  expect found.map(passage => passage is not none) == [false, false, true, false]
}

test "two-way edges have to be compatible in both directions" {
  links = [two_way_link(1, 0), two_way_link(0, 2)]
  allowed = each(0, 1)
  expect passage(links, meeting_at_0(links), (arriving, _) => arriving.edge == allowed) is none
}

test "one-way edges are only judged in their own direction" {
  links = [one_way_link(0, 2), one_way_link(1, 0)]
  way_through = (Step { edge: 1, is_reversed: false }, Step { edge: 0, is_reversed: false })
  expect passage(links, meeting_at_0(links), (a, b) => (a, b) == way_through) is not none
  expect passage(links, meeting_at_0(links), (a, b) => (a, b) != way_through) is none
}
