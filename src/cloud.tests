test "a dot is refused outside the window, in half a spot, and on top of another" {
  var cloud = Cloud.new(Window { columns: 7, rows: 2 })
  for (x, y) in [(0, 0), (2, 1), (2, 1), (3, 0), (0, 2), (-1, 0), (0, -1)] {
    cloud.offer(Spot { x, y })
  }

  expect cloud.dots == [Spot { x: 0, y: 0 }, Spot { x: 2, y: 1 }] and cloud.count() == 2
}
