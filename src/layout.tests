import ./tokens { tokenize }

test "a row of data has several numbers, a decimal and nothing of a sentence" {
  expect is_data_row(tokenize(each("12  35.2  4.1  N-BK7", "| 14 (stop) | Infinity | 2.0 |")))
  expect not is_data_row(tokenize(each("12 is 3.5 thick", "12 (n=1.52)", "12 and 14", "12 3.5 mm")))
}
