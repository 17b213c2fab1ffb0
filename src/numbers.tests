test "a reading is written in full or to six places, and never as -0" {
  expect exact_reading(270.1 - 180.0) == "90.10000000000002"
  expect rounded_reading(270.1 - 180.0) == "90.1"
  expect exact_reading(1.23456789) == "1.23456789" and rounded_reading(1.23456789) == "1.234568"
  expect exact_reading(-0.0) == "0" and rounded_reading(-0.0) == "0"
}
