import ./small_grid { area_at }

test "rectangles that only share an edge touch, and don't overlap" {
  expect area_at(0, 0, 2, 2).touches(area_at(2, 0, 2, 2))
  expect area_at(0, 0, 2, 2).overlap(area_at(2, 0, 2, 2)) is none
  expect area_at(0, 0, 3, 3).overlap(area_at(2, 1, 5, 5)) == area_at(2, 1, 1, 2)
}

test "there are up to four parts around an inner rectangle" {
  expect area_at(0, 0, 3, 3).around(area_at(1, 1, 1, 1)).map(part => "{part}")
    == ["0,0 3x1", "0,1 1x1", "2,1 1x1", "0,2 3x1"]
  expect area_at(0, 0, 3, 3).around(area_at(0, 0, 3, 3)).is_empty()
}

test "neighbors join in the rows that they share" {
  expect area_at(0, 0, 2, 3).joined(area_at(2, 1, 1, 4)).map(part => "{part}")
    == ["0,1 3x2", "0,0 2x1", "2,3 1x2"]
  expect area_at(0, 2, 2, 1).joined(area_at(0, 0, 2, 2)) == [area_at(0, 0, 2, 3)]
  expect not area_at(0, 0, 2, 2).can_join(area_at(0, 2, 3, 1))
}
