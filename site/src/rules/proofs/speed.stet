part of speed

proof fn padding_never_hurries(length: F64, seconds: F64, padding: F64) {
  spec are_in_range =
    0.0 <= length <= 10_000.0 and 0.0 <= seconds <= 100.0 and 0.0 <= padding <= 0.1
  claim if are_in_range and length <= seconds * top_speed * 0.5015 + 0.0001 {
    is_half_speed_at_most(length, seconds + padding)
  }
}
