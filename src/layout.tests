import ./tokens { tokenize }

test "rows of data" {
  expect is_data_row(tokenize(each("12  35.2  4.1  N-BK7", "| 14 (stop) | Infinity | 2.0 |")))
  expect not is_data_row(tokenize(each("12 is 3.5 thick", "12 (n=1.52)", "12 and 14", "12 3.5 mm")))
}
