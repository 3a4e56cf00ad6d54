fn neighbors_in(layout: Layout, yard_size: Id) -> Text {
  "{neighbors(layout.links(yard_size), yard_size)}"
}

expect neighbors_in(:row, 4) == "[[2], [1, 3], [2, 4], [3]]"
expect neighbors_in(:ring, 4) == "[[2, 4], [1, 3], [2, 4], [1, 3]]"
expect neighbors_in(:grid(3), 5) == "[[2, 4], [1, 3, 5], [2], [1, 5], [2, 4]]"
expect neighbors_in(:mesh, 4) == "[[2, 3, 4], [1, 3, 4], [1, 2, 4], [1, 2, 3]]"

test "in the smallest yards, all layouts are the same" {
  layout = each(Layout.row, Layout.ring, Layout.grid(1), Layout.grid(9), Layout.mesh)
  expect neighbors_in(layout, 1) == "[[]]"
  expect neighbors_in(layout, 2) == "[[2], [1]]"
}

expect Link.between(5, 2) == Link { low: 2, high: 5 }
expect Link.between(2, 2) is none
