import time { Date }
import ./snow { Millimetres }

fn date_of(day: Int) -> Date {
  Date.from_day_number(time.DayNumber.of(20_000 + day) else panic("that's no day"))
}

fn reading_of(day: Int, tenths: Int) -> Reading {
  depth = Depth.of(Millimetres.units(tenths)) else panic("that's no depth")
  Reading { date: date_of(day), depth }
}

// Takes one reading a day, in tenths of a millimetre.
fn pillow_of(depths: [Int]) -> Pillow {
  var pillow = Pillow.new()
  for day, tenths in depths { pillow.add(reading_of(day, tenths)) }
  pillow
}

fn low_days(depths: [Int]) -> Size? { pillow_of(depths).progress()?.low_days }

test "the seventh low day confirms the peak, and ends the readings" {
  var pillow = pillow_of([900, 1000, 850, 850, 850, 850, 850, 850])
  expect pillow.confirmed() is none
  pillow.add(reading_of(8, 850))
  expect pillow.confirmed()?.peak == reading_of(1, 1000)
  expect pillow.add(reading_of(9, 2000)) fails :finished
}

test "15% is judged exactly, with no rounding" {
  expect low_days([1000, 850]) == 1
  expect low_days([1000, 851]) == 0
  expect low_days([1001, 850]) == 1  // The line is at 850.85.
  expect low_days([1001, 851]) == 0
  expect low_days([1, 0]) == 1
}

test "a new high, an equal one or a partial recovery cancels the count" {
  expect low_days([1000, 800, 800, 800, 800, 800, 800, each(1001, 1000, 851)]) == 0
  expect low_days([1000, 800, 800, 1200, 1020]) == 1
}

test "a missed day starts the count again" {
  var pillow = pillow_of([1000, 800, 800, 800, 800, 800, 800])
  pillow.add(reading_of(8, 800))
  expect pillow.progress()?.low_days == 1
}

test "retracting a false high brings the count back" {
  var pillow = pillow_of([1000, 800, 800, 8000])
  expect pillow.retract(reading_of(2, 800).date) fails :not_latest
  expect pillow.retract(reading_of(3, 8000).date) == reading_of(3, 8000)
  expect pillow.progress() == Progress { high: reading_of(0, 1000), low_days: 2 }
}

test "low days count from the earliest day, and the peak may come before it" {
  var pillow = pillow_of([1000])
  pillow.set_earliest(date_of(10))
  for day in 1..=16 {
    expect pillow.confirmed() is none
    pillow.add(reading_of(day, 0))
    expect pillow.progress()?.low_days == max(day - 9, 0)
  }

  expect pillow.confirmed()?.peak == reading_of(0, 1000)
  expect pillow.set_earliest(date_of(each(0, 17))) fails :finished
}

test "the earliest day has to come after the latest reading, and so cancels the count" {
  var pillow = pillow_of([1000, 800, 800, 800, 800, 800, 800])
  expect pillow.set_earliest(date_of(each(-1, 0, 6))) fails :too_soon
  expect pillow.progress()?.low_days == 6
  pillow.set_earliest(date_of(7))
  expect pillow.progress()?.low_days == 0
}

test "mending a mistyped earliest day doesn't count the thaw that it outlasted" {
  var pillow = pillow_of([1000])
  pillow.set_earliest(date_of(9000))
  for day in 1..=9 { pillow.add(reading_of(day, 0)) }
  expect pillow.set_earliest(date_of(1)) fails :too_soon
  pillow.set_earliest(date_of(10))
  for day in reverse 0..=9 {
    expect pillow.progress()?.low_days == 0
    _ = pillow.retract(date_of(day))
  }

  expect pillow.earliest == date_of(10)
}

expect low_days([]) is none
expect low_days([0, 0, 0, 0, 0, 0, 0, 0, 0]) == 0
expect pillow_of([1000, 900, 1000]).progress()?.high == reading_of(0, 1000)

test "a season has room for 10,000 readings" {
  var pillow = Pillow { readings: List.filled_by(9_999, day => reading_of(day, 5)) }
  pillow.add(reading_of(9_999, 5))
  expect pillow.add(reading_of(10_000, 5)) fails :season_full
}

type Spell = Int where 1 <= it <= 7
type Weather = snow | hold | near_miss | melt(days: Spell) | no_reading

test "the pillow agrees with a tally that's kept day by day" (season: List<Weather>) {
  var pillow = Pillow.new(), day = 0, high = 0, high_day = 0, tally = 0
  for weather in season {
    depths: List<Int> = match weather {
      :snow => [high + 37]
      :hold => [high]
      :near_miss => [high * 85 / 100 + 1]
      :melt(days) => List.filled(days, high * 85 / 100)
      :no_reading => []
    }

    if depths.is_empty() {
      day += 1
      tally = 0
    }

    for depth in depths {
      pillow.add(reading_of(day, depth))
      if depth > high {
        high = depth
        high_day = day
      }

      tally = if weather is :melt(_) and high > 0 { tally + 1 } else { 0 }
      day += 1
      expect pillow.progress()?.low_days == tally
      expect pillow.confirmed()?.peak == if tally == 7 { reading_of(high_day, high) } else { none }
      if tally == 7 { return }
    }
  }
}

// Each row is a day and its depth in tenths, if it has one.
fn rows_of(rows: [(Int, Int?)]) -> Rows {
  Map.of(rows, ((day, tenths)) => (date_of(day), tenths.map(n => reading_of(day, n).depth)))
}

fn days_changed(revision: Revision) -> List<Date> { revision.changes.map(change => change.date) }

test "rows add, replace and remove readings, and the days that change are listed in order" {
  rows = rows_of([(4, 50), (3, none), (9, none), (0, 10), (1, 25), (3, none), (-1, 5)])
  revision = pillow_of([10, 20, 30, 40]).plan(rows)
  expect revision.pillow.readings == [
    reading_of(-1, 5),
    reading_of(0, 10),
    reading_of(1, 25),
    reading_of(2, 30),
    reading_of(4, 50),
  ]
  expect days_changed(revision) == [-1, 1, 3, 4].map(date_of)
  expect revision.changes[2]
    == Change { date: date_of(3), before: reading_of(3, 40).depth, after: none }
}

test "new days after the one that confirms the peak are left out, even a new high" {
  rows = rows_of([(9, 2000), (7, 850), (8, 850), (10, none)])
  revision = pillow_of([1000, 850, 850, 850, 850, 850, 850]).plan(rows)
  expect revision.pillow.confirmed()?.peak == reading_of(0, 1000)
  expect days_changed(revision) == [date_of(7)]
  expect revision.rows_left_out == 2
}

test "rows can't confirm the peak before a reading that's in, unless they remove it" {
  pillow = pillow_of([1000, 850, 850, 851, 850, 850, 850, 850, 2000])
  expect pillow.plan(rows_of([(3, 850)])) fails Refusal.overrun(date_of(7))
  expect pillow.plan(rows_of([(3, 850), (8, each(2000, 0))])) fails :overrun(_)

  revision = pillow.plan(rows_of([(3, 850), (8, none), (9, 2000)]))
  expect revision.pillow.confirmed()?.peak == reading_of(0, 1000)
  expect days_changed(revision) == [3, 8].map(date_of)
  expect revision.rows_left_out == 1
}

test "a high that's mended or removed doesn't make the days after it low" {
  pillow = pillow_of([1000, 9000, 900, 900, 900, 900, 900, 900])
  revision = pillow.plan(rows_of([(1, each(some(900), none)), (8, 900)]))
  expect revision.pillow.progress() == Progress { high: reading_of(0, 1000), low_days: 0 }
}

test "rows that are left out don't count toward the 10,000 readings" {
  pillow = Pillow { readings: List.filled_by(9_993, day => reading_of(day, 100)) }
  melt = rows_of(List.filled_by(9, day => (9_993 + day, some(0))))
  expect pillow.plan(melt).pillow.readings.size == 10_000
  snow = rows_of(List.filled_by(8, day => (9_993 + day, some(100))))
  expect pillow.plan(snow) fails :season_full
}
