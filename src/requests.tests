expect parse("  READINGS ") is :ask(:readings)
expect parse("readings now") is :unknown
expect parse("add 812.3") is :unknown
expect parse([0xff]) is :unknown

test "a depth is read in whole tenths, and never rounded" {
  expect parse_depth("812.3").units == 8123
  expect parse_depth("812").units == 8120
  expect parse_depth("0").units == 0
  expect parse_depth("99999.9").units == 999_999
  expect parse_depth(each("812.35", "-0.1", "100000", "9e99", "12,5", "deep")) fails :bad_depth
}

test "a date has to exist" {
  expect "{parse_date("2028-02-29")}" == "2028-02-29"
  expect parse_date(each("2027-02-29", "2027-13-01", "28/03/2027", "today")) fails :bad_date
}

test "no line makes the parser panic" (verb: Text, depth: Text, date: Text) {
  _ = parse("{each("add", "guess", verb)} {depth} {date}") catch _ { return }
}

test "a sheet's blank lines, comments and headers are skipped" {
  expect parse_sheet_line(each("", " \t", "#", " # 2027-01-06,1", "Date,mm", " Date , a, b"))
    is :skipped
  expect parse_sheet_line(['#', 0xb0]) is :skipped
}

test "a row has two fields, and spaces around them don't matter" {
  day = parse_date("2027-01-06")
  expect parse_sheet_line(each("2027-01-06,410.5", " 2027-01-06\t, 410.5 \r"))
    == :row(day, parse_depth("410.5"))
  expect parse_sheet_line(each("2027-01-06,", "2027-01-06 ,  ")) == :row(day, none)
  expect parse_sheet_line(each("2027-01-06", "2027-01-06,410,5", "2027-01-06,1,", "quit"))
    == :bad(:bad_row)
  expect parse_sheet_line(each(",", ",1", "date,mm", "410.5,2027-01-06")) == :bad(:bad_date)
  expect parse_sheet_line("2027-01-06,{each("4 10", "410.55", "-2.5", "NaN")}") == :bad(:bad_depth)
  expect parse_sheet_line(concat(["2027-01-06,1", [0xff]])) == :bad(:bad_depth)
}

test "any line of a sheet reads the same after a byte-order mark" (
  before: List<u8>,
  after: List<u8>,
) {
  middle = each("", " ", "# St", "Date,x", "2027-01-06,", "2027-01-06,410.5", "\u{feff}")
  for line in [concat([middle]), concat([middle, after]), concat([before, middle, after])] {
    expect parse_sheet_line(concat([[0xef, 0xbb, 0xbf], line])) == parse_sheet_line(line)
  }
}
