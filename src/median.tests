test "an odd count gives the middle value, however wild the others are" {
  expect median([7]) == 7
  expect median([999_999, 5, 6]) == 6
  expect median([5, 9, 5, -719_528, 5]) == 5
}

test "an even count gives the halfway point, rounded down even below zero" {
  expect median([8, 2]) == 5
  expect median([9, 1, 2, 1]) == 1
  expect median([-1, 0]) == -1
  expect median([-5, -2]) == -4
}
