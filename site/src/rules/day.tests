import ./helpers { march, street }

test "a blank leaves the tarp to the neighbors, and a 0 holds it up" {
  row = street([(20, 30, "8 8 -"), (40, 30, "- 0 -"), (60, 30, "8 8 -")])
  middle = Spot { x: 40, y: 30 }
  expect tarp_on(row, march(1))?.at(middle) == 8000
  expect tarp_on(row, march(2))?.at(middle) == 0
  expect tarp_on(row, march(3)) is none
}
