// The median of some whole numbers.

// With an even count, it's halfway between the two middle values, rounded down.
pub fn median(values: [Int]) -> Int {
  require not values.is_empty()
  claim is_median(values, result)

  // Wild values can't drag it past the rest: no more than half lie on either side of it.
  claim 2 * values.count(value => value < result) <= values.size
  claim 2 * values.count(value => value > result) <= values.size

  sorted = values.sorted()
  proof sorted_has_places(sorted, (sorted.size - 1) / 2)
  proof sorted_has_places(sorted, sorted.size / 2)
  prove has_place(values, sorted[(sorted.size - 1) / 2], (values.size - 1) / 2)
  prove has_place(values, sorted[sorted.size / 2], values.size / 2)
  low = i128(sorted[(sorted.size - 1) / 2])
  high = i128(sorted[sorted.size / 2])
  Int(low + (high - low) / 2)
}

// With an odd count, `low` and `high` are the same value.
pub spec fn is_median(values: [Int], middle: Int) -> Bool {
  any low in values {
    any high in values {
      has_place(values, low, (values.size - 1) / 2)
        and has_place(values, high, values.size / 2)
        and 2 * middle <= low + high <= 2 * middle + 1
    }
  }
}

// Whether `value` would be at that index if the values were put in order.
spec fn has_place(values: [Int], value: Int, place: Int) -> Bool {
  values.count(other => other < value) <= place < values.count(other => other <= value)
}

proof fn sorted_has_places(sorted: [Int], place: Int) {
  require sorted.sorted((a, b) => a < b), 0 <= place < sorted.size
  claim has_place(sorted, sorted[place], place)
}
