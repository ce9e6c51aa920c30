// Works out what a sheet's rows would do to the season's readings.
part of pillow

// The depth that a sheet gives each of its days, or none for a day that has no reading.
pub type Rows = Map<Date, Depth?>

pub data Change { date: Date, before: Depth?, after: Depth? }

// The pillow as the rows would leave it, and the days on which it differs, in order of date.
pub data Revision { pillow: Pillow, changes: List<Change>, rows_left_out: Size }

// The rows would confirm the peak on a day that the readings have already gone past.
pub data Overrun { confirmed_on: Date }

// Rows that were previewed, and the pillow as it was then.
pub data Preview { pillow: Pillow, rows: Rows }

// The same rows on the same pillow make the changes that were previewed. It's compared by value, so
// a reading that was added and retracted since then doesn't matter.
pub fn Pillow.revise(edit self, preview: Preview) -> List<Change> fails Refusal {
  if @confirmed() is not none { fail Refusal.finished }
  if self != preview.pillow { fail Refusal.stale }
  revision = @plan(preview.rows) catch Overrun(_) { fail Refusal.overrun }
  @readings = revision.pillow.readings
  revision.changes
}

pub fn Pillow.plan(self, rows: Rows) -> Revision fails Refusal | Overrun {
  var record = overlay(@readings, rows)
  later = record.split_off(count_until_confirmed(record, @earliest))
  overrun_days = later.count(reading => depth_on(@readings, reading.date) is not none)
  if record.size + overrun_days > max_readings { fail Refusal.season_full }
  if overrun_days > 0 { fail Overrun { confirmed_on: record[record.size - 1].date } }
  Revision {
    changes: changes_on(rows.keys(), @readings, record),
    pillow: Pillow { ..self, readings: record },
    rows_left_out: later.size,
  }
}

fn overlay(readings: [Reading], rows: Rows) -> List<Reading> {
  var record = readings.filter(reading => not rows.has(reading.date))
  for date, cell in rows {
    if cell is some(depth) { record.push(Reading { date, depth }) }
  }

  record.sort_by(reading => reading.date)
  record
}

// Counts the readings up to the one with which the rule first holds, or all of them if it never
// does. Each day is judged by the high so far, since a later one couldn't have been known.
fn count_until_confirmed(readings: [Reading], earliest: Date?) -> Size {
  var top: Size = 0
  for at, reading in readings {
    if reading.depth > readings[top].depth { top = at }
    low_days = count_low_days(readings[..at + 1], readings[top].depth, earliest)
    if low_days >= days_to_confirm { return at + 1 }
  }

  readings.size
}

fn changes_on(days: [Date], readings: [Reading], revised: [Reading]) -> List<Change> {
  var changes = List<Change>()
  for date in days.sorted() {
    change = Change { date, before: depth_on(readings, date), after: depth_on(revised, date) }
    if change.before != change.after { changes.push(change) }
  }

  changes
}

fn depth_on(readings: [Reading], date: Date) -> Depth? {
  found = try readings.get(readings.partition_point(reading => reading.date < date))
  if found.date == date { found.depth } else { none }
}
