test "a return count can be too large for a machine word" {
  expect least_common_multiple(List.filled_by(100, i => i + 1)).decimal()
    == "69720375229712477164533808935312303556800"
}

expect prime_factors(1).is_empty()
expect prime_factors(252) == [2, 3, 7]
expect prime_factors(32_749 * 32_749) == [32_749]
