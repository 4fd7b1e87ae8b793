import ./samples { date }

test "a stay's nights run over a leap day, and leave out the day of check-out" {
  trip = Stay(date("2028-02-28"), 3, [30])
  expect trip.nights == [date("2028-02-28"), date("2028-02-29"), date("2028-03-01")]
  expect trip.check_out == date("2028-03-02")
}

test "a party needs someone who is 18" {
  expect Stay(date("2027-03-01"), 1, [17, 3]) fails :no_adult
  expect Stay(date("2027-03-01"), 1, [18, 3]).adult_count() == 1
}

test "a stay can't run off the end of the calendar" {
  expect Stay(date("9999-12-30"), 1, [30]).nights.size == 1
  expect Stay(date("9999-12-31"), 1, [30]) fails :too_late
}
