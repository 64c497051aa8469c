test "the orders rise from 1.01 to 4096" {
  expect grid.size == 105
  expect grid[0].order == 1.01 and grid[grid.size - 1].order == 4096
  for i in 1..grid.size { expect grid[i - 1].alpha.is_below(grid[i].alpha) }
}
