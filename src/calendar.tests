// Late enough, and early enough, that every moment below has a date.
type TestYear = Int where 200 <= it <= 9_800

test "a quarter has begun from its first millisecond on, and not before" (
  year: TestYear,
  seconds: u32,
) {
  (number, month) = each((1, "01"), (2, "04"), (3, "07"), (4, "10"))
  quarter = "{year.zero_pad(4)}Q{number}"
  start = time.parse("{year.zero_pad(4)}-{month}-01T00:00:00Z") else panic("that's a time")
  distance = each(0s, Duration.from_seconds(seconds))
  expect has_begun(quarter, start + distance)
  expect not has_begun(quarter, start - 1ms - distance)
}
