fn drawn(kind: Kind, xs: [Int], y: Int) -> Mark {
  var mark = Mark { kind, spots: [] }
  for x in xs { mark.extend(Spot { x, y }) }
  mark
}

test "a stroke leaves room between its houses" {
  expect drawn(:house, [0, 2, 5, 6, 9, 13], 0).spots.map(spot => spot.x) == [0, 6, 13]
}

test "a tap plants a tree, but doesn't make a street" {
  var sketch = Sketch {}
  sketch.add(drawn(:street, [5], 5))
  sketch.add(drawn(:tree, [5], 5))
  expect sketch.marks.map(mark => mark.kind) == [:tree]
}

test "the eraser takes one tree of a row, or all of a street" {
  var sketch = Sketch { marks: [drawn(:tree, [10, 20, 30], 10), drawn(:street, [0, 60], 40)] }
  sketch.erase(Spot { x: 21, y: 11 })
  sketch.erase(Spot { x: 70, y: 40 })
  expect sketch.marks == [drawn(:tree, [10, 30], 10), drawn(:street, [0, 60], 40)]
  sketch.erase(Spot { x: 30, y: 42 })
  expect sketch.marks == [drawn(:tree, [10, 30], 10)]
}
