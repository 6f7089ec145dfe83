test "skipping the zeros gives the same checksum" (first: u64, second: u64, third: u64) {
  expect of_words(first, second, third) == plain_of_words(first, second, third)
}
