part of fraction

proof fn digits_join(high: [u8], low: [u8]) {
  claim value_of_digits(high + low, 10)
    == value_of_digits(high, 10) * power(10, low.size) + value_of_digits(low, 10)

  if low.size > 0 { digits_join(high, low[..low.size - 1]) }
}

proof fn digits_are_single_bytes(digits: [u8]) {
  require every c in digits { '0' <= c <= '9' }
  claim digits.char_count() == digits.size
}
