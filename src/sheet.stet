// The lines of a station's file, as the operator pastes them between `load` and `end`.
import time { Date }
import ./pillow { Rows }
import ./refusal { BadLine, Fault, Refusal }
import ./snow { Depth, has_begun_somewhere }

const max_lines = 20_000
const max_bad_lines_listed = 10

pub type Line = skipped | row(Date, Depth?) | bad(Fault)

pub type Sheet { lines: List<Line> = [], is_too_long: Bool = false }

pub fn Sheet.new() -> Sheet { Sheet {} }

// Lines past the limit aren't kept, so a sheet that never ends can't fill the memory.
pub fn Sheet.add(edit self, line: Line) {
  if @lines.size < max_lines { @lines.push(line) } else { @is_too_long = true }
}

// No line is bad, none was dropped, and the rows are those of the lines, with no day left out or
// made up. No depth is for a day that hasn't begun.
pub spec fn Sheet.has_just(self, rows: Rows, now: Moment) -> Bool {
  not @is_too_long
    and every line in @lines {
      match line {
        :skipped => true
        :bad(_) => false
        :row(date, depth) => rows.has(date)
          and rows[date] == depth
          and (depth is none or snow.has_begun_at_utc_plus_14(date, now))
      }
    }
    and every date, _ in rows {
      any line in @lines { line is :row(day, _) and day == date }
    }
}

pub spec fn Sheet.gives_depth_for(self, date: Date) -> Bool {
  any line in @lines { line is :row(day, some(_)) and day == date }
}

pub fn Sheet.rows(self, now: Moment) -> Rows fails Refusal {
  claim if succeeds { @has_just(result, now) }
  claim if fails Refusal(refusal) { refusal is :season_full | :bad_sheet(_) }

  if @is_too_long { fail Refusal.season_full }
  var rows = Rows(), bad_lines = List<BadLine>()
  for at, line in @lines {
    invariant if bad_lines.is_empty() { Sheet { lines: @lines[..at] }.has_just(rows, now) }

    if find_fault(line, rows, now) is some(fault) {
      bad_lines.push(BadLine { number: at + 1, fault })
      if bad_lines.size == max_bad_lines_listed { break }
    } else if line is :row(date, depth) {
      rows[date] = depth
    }
  }

  if not bad_lines.is_empty() { fail Refusal.bad_sheet(bad_lines) }
  rows
}

fn find_fault(line: Line, earlier: Rows, now: Moment) -> Fault? {
  match line {
    :skipped => none
    :bad(fault) => fault
    :row(date, some(_)) if not has_begun_somewhere(date, now) => :future
    :row(date, _) => if earlier.has(date) { :repeated } else { none }
  }
}
