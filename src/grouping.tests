fn is_near(a: Int, b: Int) -> Bool { (a - b).abs() <= 2 }

test "a chain of neighbours doesn't become one group" {
  expect merge(singles([10, 12, 14, 16, 18]), is_near) == [[10, 12], [14, 16], [18]]
  expect merge(singles([12, 10, 14]), is_near) == [[12, 10], [14]]
}

type Small = Int where 0 <= it <= 12

test "every pair in a group fits, nothing is lost, and nothing more could merge" (
  drawn: List<Small>,
) {
  items = drawn.map(item => Int(item))
  groups = merge(singles(items), is_near)
  expect groups.flat_map(group => group).sorted() == items.sorted()
  for i, left in groups {
    for j, right in groups {
      expect left.all(a => right.all(b => is_near(a, b))) == (i == j)
    }
  }
}
