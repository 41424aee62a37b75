test "the part of a path between two heights ends where the path crosses them" {
  path = [Point { x: 0.0, y: 0.0 }, Point { x: 4.0, y: 4.0 }, Point { x: 12.0, y: 0.0 }]
  expect bounds_between(path, 1.0, 2.0) == Rect { left: 1.0, top: 1.0, right: 10.0, bottom: 2.0 }
  expect bounds_between(path, 3.0, 9.0) == Rect { left: 3.0, top: 3.0, right: 6.0, bottom: 4.0 }
  expect bounds_between(path, 5.0, 9.0) is none
}

test "points that are too far apart to measure have no bounds" {
  far = F64.max_value()
  expect bounds_of([Point { x: -far, y: 0.0 }, Point { x: far, y: 0.0 }]) is none
}
