import /tests/support/links { one_way_link, two_way_link }

fn twin_numbers(take links: List<Link>) -> List<Size?> {
  pair_twins(edit links)
  links.map(link => link.twin)
}

test "opposite one-way edges are twins, whatever their lengths" {
  back = Link { ..one_way_link(1, 0), length: each(0, 1, 9) }
  expect twin_numbers([one_way_link(0, 1), one_way_link(1, 2), back]) == [2, none, 0]
}

test "any third edge between the two nodes leaves no twins" {
  third = each(one_way_link(0, 1), one_way_link(1, 0), two_way_link(0, 1), two_way_link(1, 0))
  var links: List<Link> = [one_way_link(0, 1), one_way_link(1, 0)]
  links.insert(each(0..3), third)
  expect twin_numbers(links) == [none, none, none]
}

test "two-way edges, parallel edges and loops aren't twins" {
  expect twin_numbers([each(one_way_link(0, 1), two_way_link(0, 1)), two_way_link(1, 0)])
    == [none, none]
  expect twin_numbers([one_way_link(0, 1), one_way_link(0, 1)]) == [none, none]
  expect twin_numbers([one_way_link(0, 0)]) == [none]
  expect twin_numbers([one_way_link(0, 0), one_way_link(0, 0)]) == [none, none]
}

test "a loop doesn't part the twins at its node" {
  expect twin_numbers([one_way_link(0, 1), one_way_link(1, 1), one_way_link(1, 0)]) == [2, none, 0]
}
