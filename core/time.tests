test "a time past the end of the clock never comes" {
  expect time_after(end_of_time - 5, 4) == end_of_time - 1
  expect time_after(end_of_time - 5, each(5, 6, 1 << 40)) == end_of_time
}
