// Works out what a sheet's rows would do to the season's readings.
part of pillow

// The depth that a sheet gives each of its days, or none for a day that has no reading.
pub type Rows = Map<Date, Depth?>

pub data Change { date: Date, before: Depth?, after: Depth? }

// The pillow as the rows would leave it, and the days on which it differs, in order of date.
pub data Revision { pillow: Pillow, changes: List<Change>, rows_left_out: Size }

// Rows that were previewed, and the pillow as it was then.
pub data Preview { pillow: Pillow, rows: Rows }

// What a day reads, for claims. The code uses `search_for_depth`.
spec fn recorded_depth(readings: [Reading], date: Date) -> Depth? {
  readings.first_where(reading => reading.date == date)?.depth
}

// What a day is to read, which is its row if it has one, and otherwise what it reads now.
spec fn depth_wanted(readings: [Reading], rows: Rows, date: Date) -> Depth? {
  if rows.has(date) { rows[date] } else { recorded_depth(readings, date) }
}

spec fn is_in_order(readings: [Reading]) -> Bool {
  every j in 0..readings.size {
    every i in 0..j { readings[i].date < readings[j].date }
  }
}

spec fn has_no_repeats(readings: [Reading]) -> Bool {
  every j in 0..readings.size {
    every i in 0..j { readings[i].date != readings[j].date }
  }
}

// Each day reads as the rows want it to. The exception is a day after the peak is confirmed, which
// has no reading, and loses none that the rows didn't remove.
pub spec fn Pillow.follows_rows(self, before: [Reading], rows: Rows) -> Bool {
  every date: Date {
    wanted = depth_wanted(before, rows, date)
    if @meets_rule() and date > @readings[@readings.size - 1].date {
      wanted is none or recorded_depth(before, date) is none
    } else {
      recorded_depth(@readings, date) == wanted
    }
  }
}

// The changes are true, and list each day that differs once, in order of date.
pub spec fn are_the_changes(changes: [Change], before: [Reading], after: [Reading]) -> Bool {
  every change in changes {
    change.before == recorded_depth(before, change.date)
      and change.after == recorded_depth(after, change.date)
      and change.before != change.after
  }
    and every date: Date {
      recorded_depth(before, date) == recorded_depth(after, date)
        or any change in changes { change.date == date }
    }
    and every i in 1..changes.size { changes[i - 1].date < changes[i].date }
}

// Whether the rows would add a day from an earlier winter. `plan` doesn't ask, since a restart runs
// it again on sheets that were applied before there was a limit.
pub fn Pillow.would_add_old_day(self, rows: Rows) -> Bool {
  claim result
    == (@earliest is some(day) and any date, depth in rows {
      depth is not none
        and day.day_number() - date.day_number() > 180
        and every known in @readings { known.date != date }
    })

  earliest = @earliest else return false
  rows.any(
    (date, depth) => depth is not none
      and time.days_between(date, earliest) > max_days_before_earliest
      and search_for_depth(@readings, date) is none
  )
}

// The same rows on the same pillow make the changes that were previewed. It's compared by value, so
// a reading that was added and retracted since then doesn't matter.
pub fn Pillow.revise(edit self, preview: Preview) -> List<Change> fails Refusal {
  claim if fails { identical(self, old self) }
  claim if succeeds {
    preview.pillow == old self
      and @earliest == old @earliest
      and @has_not_overrun()
      and @follows_rows(old @readings, preview.rows)
      and are_the_changes(result, old @readings, @readings)
  }

  if @confirmed() is not none { fail Refusal.finished }
  if self != preview.pillow { fail Refusal.stale }
  revision = @plan(preview.rows)
  @readings = revision.pillow.readings
  revision.changes
}

pub fn Pillow.plan(self, rows: Rows) -> Revision fails Refusal {
  claim never panics
  claim if succeeds {
    result.pillow.earliest == @earliest
      and result.pillow.readings.size <= 10_000
      and result.pillow.has_not_overrun()
      and result.pillow.follows_rows(@readings, rows)
      and are_the_changes(result.changes, @readings, result.pillow.readings)
  }

  // Just the days after the peak is confirmed are left out, and nothing is refused without cause.
  spec wanted = overlay(@readings, rows)
  claim if succeeds {
    result.rows_left_out == wanted.size - result.pillow.readings.size
  }

  claim if fails Refusal(refusal) and refusal is not :overrun(_) {
    refusal is :season_full and wanted.size > 10_000
  }

  // An overrun would confirm the peak on a day that the readings have already gone past.
  claim if fails Refusal(refusal) and refusal is :overrun(confirmed_on) {
    any count in 1..wanted.size {
      rule_holds(wanted[..count], @earliest)
        and every fewer in 0..count { not rule_holds(wanted[..fewer], @earliest) }
        and wanted[count - 1].date == confirmed_on
        and any later in wanted[count..] { recorded_depth(@readings, later.date) is not none }
    }
  }

  var kept = overlay(@readings, rows)
  left_out = kept.split_off(count_until_confirmed(kept, @earliest))
  overrun_days = left_out.count(reading => search_for_depth(@readings, reading.date) is not none)
  if kept.size + overrun_days > max_readings { fail Refusal.season_full }
  if overrun_days > 0 { fail Refusal.overrun(kept[kept.size - 1].date) }
  prove every date: Date {
    recorded_depth(kept, date) == recorded_depth(wanted, date)
      or (recorded_depth(kept, date) is none and any reading in left_out { reading.date == date })
  }

  Revision {
    changes: changes_on(rows.keys(), @readings, kept),
    pillow: Pillow { ..self, readings: kept },
    rows_left_out: left_out.size,
  }
}

fn overlay(readings: [Reading], rows: Rows) -> List<Reading> {
  proved require is_in_order(readings)
  claim is_in_order(result)
  claim every date: Date {
    recorded_depth(result, date) == depth_wanted(readings, rows, date)
  }

  var record = readings.filter(reading => not rows.has(reading.date))
  for date, cell in rows {
    invariant has_no_repeats(record)
    invariant every reading in record {
      depth_wanted(readings, rows, reading.date) == reading.depth and not _rest.has(reading.date)
    }

    invariant every day: Date {
      depth_wanted(readings, rows, day) is none
        or _rest.has(day)
        or any reading in record { reading.date == day }
    }

    if cell is some(depth) { record.push(Reading { date, depth }) }
  }

  record.sort_by(reading => reading.date)
  prove has_no_repeats(record)
  prove every reading in record { depth_wanted(readings, rows, reading.date) == reading.depth }
  prove every day: Date {
    depth_wanted(readings, rows, day) is none or any reading in record { reading.date == day }
  }

  record
}

// Counts the readings up to the one with which the rule first holds, or all of them if it never
// does. Each day is judged by the high so far, since a later one couldn't have been known.
fn count_until_confirmed(readings: [Reading], earliest: Date?) -> Size {
  claim result <= readings.size
  claim result == readings.size or rule_holds(readings[..result], earliest)
  claim every count in 0..result { not rule_holds(readings[..count], earliest) }

  var top: Size = 0
  for at, reading in readings {
    invariant if at == 0 { top == 0 } else { is_first_maximum(readings[..at], top) }

    if reading.depth > readings[top].depth { top = at }
    low_days = count_low_days(readings[..at + 1], readings[top].depth, earliest)
    if low_days >= days_to_confirm { return at + 1 }
  }

  readings.size
}

fn changes_on(days: [Date], readings: [Reading], revised: [Reading]) -> List<Change> {
  proved require is_in_order(readings), is_in_order(revised)
  proved require every j in 0..days.size {
    every i in 0..j { days[i] != days[j] }
  }

  proved require every date: Date {
    days.has(date) or recorded_depth(readings, date) == recorded_depth(revised, date)
  }

  claim are_the_changes(result, readings, revised)

  var changes = List<Change>()
  in_order = days.sorted()
  prove every date: Date { in_order.has(date) == days.has(date) }
  for at, date in in_order {
    invariant every day in in_order[..at] {
      recorded_depth(readings, day) == recorded_depth(revised, day)
        or any change in changes { change.date == day }
    }

    invariant every change in changes { at > 0 and change.date <= in_order[at - 1] }

    change = Change {
      date,
      before: search_for_depth(readings, date),
      after: search_for_depth(revised, date),
    }

    if change.before != change.after { changes.push(change) }
  }

  changes
}

// This is a binary search, so the readings have to be in order.
fn search_for_depth(readings: [Reading], date: Date) -> Depth? {
  claim if is_in_order(readings) { result == recorded_depth(readings, date) }

  found = try readings.get(readings.partition_point(reading => reading.date < date))
  if found.date == date { found.depth } else { none }
}
