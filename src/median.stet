// The median of some whole numbers.

// With an even count, it's halfway between the two middle values, rounded down.
pub fn median(values: [Int]) -> Int {
  require not values.is_empty()

  sorted = values.sorted()
  low = i128(sorted[(sorted.size - 1) / 2])
  high = i128(sorted[sorted.size / 2])
  Int(low + (high - low) / 2)
}
