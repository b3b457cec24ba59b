test "a return count can be too large for a machine word" {
  expect least_common_multiple(List.filled_by(100, i => i + 1)).decimal()
    == "69720375229712477164533808935312303556800"
}
