test "a link that would close a circle is refused" {
  var forest = Forest.new(4)
  expect not forest.link(0, 0)
  expect forest.link(0, 1) and not forest.link(1, 0)
  expect forest.link(2, 3) and forest.link(1, 2) and not forest.link(3, 0)
  expect forest.parents_first() == [3, 2, 1, 0]
}

type Room = Int where 0 <= it < 6

test "every other link is accepted, and parents come first" (links: List<(Room, Room)>) {
  var forest = Forest.new(6), parents = Map<Int, Int>()
  for (room, parent) in links {
    var top: Int = parent
    while parents.get(top) is some(next) { top = next }
    is_allowed = not parents.has(room) and top != room
    expect forest.link(room, parent) == is_allowed
    if is_allowed { parents[room] = parent }
  }

  order = forest.parents_first()
  expect order.sorted() == [0, 1, 2, 3, 4, 5]
  for room, parent in parents { expect (try order.find(parent)) < (try order.find(room)) }
}
