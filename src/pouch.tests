expect Pouch.smooth().cells().size == 73

test "a new pouch has four creases, and is otherwise liquid" (number: Int) {
  pouch = Pouch.creased(number)
  expect pouch.spots.count(spot => spot is :wall) == 4
  expect pouch.spots.count(spot => spot is :liquid) == 69
}

expect Pouch.creased(1) != Pouch.creased(2)
