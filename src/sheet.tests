// Checks a sheet's lines by themselves. The tests in end_to_end/ send sheets to the server.
import ./requests

// It's 2027-03-01 everywhere, and the 2nd nowhere.
fn rows_in(lines: [Text]) -> Rows {
  var sheet = Sheet.new()
  for line in lines { sheet.add(requests.parse_sheet_line(line)) }
  sheet.rows(time.parse("2027-03-01T09:59:59Z") else panic("that's a time"))
}

fn faults_in(lines: [Text]) -> List<Text> {
  _ = rows_in(lines) catch :bad_sheet(bad_lines) {
    return bad_lines.map(line => "{line.number} {line.fault.name}")
  }

  []
}

test "a line's fault is the first that fits" {
  expect faults_in(["2027-01-01,1", "", "x,y,z", "x,y", "2099-01-01,y", "2027-01-01,y"])
    == ["3 bad_row", "4 bad_date", "5 bad_depth", "6 bad_depth"]
  expect faults_in(["2099-01-01,", "2099-01-01,5", "2099-01-01,"]) == ["2 future", "3 repeated"]
}

test "only a depth has to be for a day that has begun" {
  expect faults_in(["2027-03-01,0", "2027-03-02,0", "2027-03-03,"]) == ["2 future"]
}

test "only a good row makes a later one a repeat" {
  expect faults_in(["2027-01-01,y", "2027-01-01,1", "2027-01-01,1"])
    == ["1 bad_depth", "3 repeated"]
  expect faults_in(["2099-01-01,5", "2099-01-01,"]) == ["1 future"]
}

test "just the first ten bad lines are listed" {
  expect faults_in(List.filled(11, "x")) == List.filled_by(10, i => "{i + 1} bad_row")
}

test "a sheet may have 20,000 lines of any kind, and no more" {
  comments: List<Text> = List.filled(19_999, "#")
  expect rows_in(comments + ["2027-01-01,1"]).size == 1
  expect faults_in(comments + ["x"]) == ["20000 bad_row"]
  expect rows_in([each("", "x")] + comments + ["2027-01-01,1"]) fails :season_full
}
