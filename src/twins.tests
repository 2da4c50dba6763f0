fn two_way(from: Size, to: Size) -> Link { Link { from, to, length: 1, direction: :two_way } }

fn one_way(from: Size, to: Size) -> Link { Link { from, to, length: 1, direction: :one_way } }

fn twins(take links: List<Link>) -> List<Size?> {
  pair_twins(edit links)
  links.map(link => link.twin)
}

test "opposite one-way edges are twins, whatever their lengths" {
  back = Link { ..one_way(1, 0), length: each(0, 1, 9) }
  expect twins([one_way(0, 1), one_way(1, 2), back]) == [2, none, 0]
}

test "any third edge between the two nodes leaves no twins" {
  third = each(one_way(0, 1), one_way(1, 0), two_way(0, 1), two_way(1, 0))
  var links: List<Link> = [one_way(0, 1), one_way(1, 0)]
  links.insert(each(0..3), third)
  expect twins(links) == [none, none, none]
}

test "two-way edges, parallel edges and loops aren't twins" {
  expect twins([each(one_way(0, 1), two_way(0, 1)), two_way(1, 0)]) == [none, none]
  expect twins([one_way(0, 1), one_way(0, 1)]) == [none, none]
  expect twins([one_way(0, 0)]) == [none]
  expect twins([one_way(0, 0), one_way(0, 0)]) == [none, none]
}

test "a loop doesn't part the twins at its node" {
  expect twins([one_way(0, 1), one_way(1, 1), one_way(1, 0)]) == [2, none, 0]
}
