expect parse("  READINGS ") is :ask(:readings)
expect parse("readings now") fails :unknown
expect parse("add 812.3") fails :unknown
expect parse([0xff]) fails :unknown

test "a depth is read in whole tenths, and never rounded" {
  expect parse_depth("812.3").units == 8123
  expect parse_depth("812").units == 8120
  expect parse_depth("0").units == 0
  expect parse_depth("99999.9").units == 999_999
  expect parse_depth(each("812.35", "-0.1", "100000", "9e99", "12,5", "deep")) fails :bad_depth
}

test "a date has to exist" {
  expect "{parse_date("2028-02-29")}" == "2028-02-29"
  expect parse_date(each("2027-02-29", "2027-13-01", "28/03/2027", "today")) fails :bad_date
}

test "no line makes the parser panic" (verb: Text, depth: Text, date: Text) {
  _ = parse("{each("add", "guess", verb)} {depth} {date}") catch _ { return }
}
