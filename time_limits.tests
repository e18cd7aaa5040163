test "no moment is before the start of time, or after its end" {
  expect start_of_time - 1us == start_of_time and end_of_time + 1us == end_of_time
}
