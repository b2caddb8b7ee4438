test "a name has one spelling and a bounded size" {
  expect is_name(each("a", "lion-den_2", "a".repeat(64)))
  expect not is_name(each("", "Den", "den ", "a/b", "..", "é", "a".repeat(65)))
}
