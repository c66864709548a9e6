test "the towers fit the grid exactly" {
  expect heights.size == column_count
  expect heights.max() == floor_count
  expect windows.size == heights.sum()
}

test "there is no window in the street, in the sky or beside the city" {
  expect window_at(0, 13) == 13 * 72
  expect window_at(0, 14) is none
  expect window_at(0, -1) is none
  expect window_at(-1, 3) is none
  expect window_at(72, 3) is none
}

test "neighbors touch at a side or a corner, and the grid doesn't wrap around" {
  expect are_neighbors(4, 5) and are_neighbors(4, 72 + 5)
  expect not are_neighbors(4, 4) and not are_neighbors(4, 6) and not are_neighbors(71, 72)
}
