// The season's readings of one snow pillow, and the seven-day rule that confirms its peak.
part revision

import bytes { Bytes }
import time { Date }
import ./refusal { Refusal }
import ./snow { Depth, Reading }

pub const days_to_confirm = 7
const percent_drop = 15
const max_readings = 10_000           // This is 27 years of them.
const max_days_before_earliest = 180  // for a day that a sheet adds

pub type Pillow {
  pub readonly readings: List<Reading> = [],
  pub readonly earliest: Date? = none,  // the first day that can count as low
}
  // The readings are in order of date, and no day has two.
  claim every i in 1..@readings.size { @readings[i - 1].date < @readings[i].date }

  // The first time that the rule holds is final.
  claim every method {
    if (old self).meets_rule() { identical(self, old self) }
  }

  // So a retraction can't uncover a confirmation. This is claimed of the methods and of `new`,
  // since a claim on the value would be tested, slowly, whenever a season is loaded.
  claim every method {
    if (old self).has_not_overrun() { @has_not_overrun() }
  }

pub Pillow is Bytes

// The highest reading so far, and how many days in a row, up to the latest, have read well below
// it.
pub data Progress { high: Reading, low_days: Size }

// Evidence that the peak is confirmed, which only this module can give.
pub check Confirmed { pub peak: Reading }

// The rule in the owner's words, for claims: the last seven readings are of seven days in a row,
// none before the earliest day, and each is at least 15% below the season's maximum.
spec fn rule_holds(readings: [Reading], earliest: Date?) -> Bool {
  count = readings.size
  count >= 7 and any top in 0..count {
    is_first_maximum(readings, top) and every i in count - 7..count {
      fall = readings[top].depth.units - readings[i].depth.units
      fall > 0
        and 100 * fall >= 15 * readings[top].depth.units
        and readings[count - 1].date.day_number() - readings[i].date.day_number() == count - 1 - i
        and if earliest is some(day) { readings[i].date >= day }
    }
  }
}

pub spec fn Pillow.meets_rule(self) -> Bool { rule_holds(@readings, @earliest) }

// Whether the rule failed to hold as of each reading before the latest, by today's earliest day.
pub spec fn Pillow.has_not_overrun(self) -> Bool {
  every count in 0..@readings.size { not rule_holds(@readings[..count], @earliest) }
}

// Whether the last `days` readings are of days in a row, each at least 15% below `high`, and none
// before the earliest day.
spec fn Pillow.ends_in_low_days(self, high: Depth, days: Int) -> Bool {
  count = @readings.size
  0 <= days <= count and every i in count - days..count {
    fall = high.units - @readings[i].depth.units
    fall > 0
      and 100 * fall >= 15 * high.units
      and @readings[count - 1].date.day_number() - @readings[i].date.day_number() == count - 1 - i
      and if @earliest is some(day) { @readings[i].date >= day }
  }
}

// The high is the first day that read the maximum, and the count is the whole run of low days.
pub spec fn Pillow.is_true_progress(self, progress: Progress) -> Bool {
  is_first_high(@readings, progress.high)
    and @ends_in_low_days(progress.high.depth, progress.low_days)
    and not @ends_in_low_days(progress.high.depth, progress.low_days + 1)
}

pub spec fn is_first_high(readings: [Reading], high: Reading) -> Bool {
  any top in 0..readings.size { is_first_maximum(readings, top) and high == readings[top] }
}

spec fn is_first_maximum(readings: [Reading], top: Int) -> Bool {
  0 <= top < readings.size
    and every i in 0..top { readings[i].depth < readings[top].depth }
    and every i in top..readings.size { readings[i].depth <= readings[top].depth }
}

pub fn Pillow.new() -> Pillow {
  claim result.has_not_overrun()

  Pillow {}
}

pub fn Pillow.add(edit self, reading: Reading) fails Refusal {
  claim @readings == if succeeds { old @readings + [reading] } else { old @readings }
  spec before = old @readings
  claim succeeds
    == (not (old self).meets_rule()
      and before.size < 10_000
      and (before.is_empty() or before[before.size - 1].date < reading.date))

  if @confirmed() is not none { fail Refusal.finished }
  if @readings.last() is some(last) and reading.date <= last.date { fail Refusal.out_of_order }
  if @readings.size >= max_readings { fail Refusal.season_full }
  @readings.push(reading)
}

// Takes back the latest reading, so that a typo needn't stand as the season's maximum. The caller
// names its day, so that asking twice doesn't take back two.
pub fn Pillow.retract(edit self, date: Date) -> Reading fails Refusal {
  claim if succeeds {
    old @readings == @readings + [result] and result.date == date
  }

  claim if fails { @readings == old @readings }
  claim if succeeds and (old self).has_not_overrun() { not @meets_rule() }

  if @confirmed() is not none { fail Refusal.finished }
  if @readings.last()?.date != date { fail Refusal.not_latest }
  @readings.pop() else panic("there's a latest reading")
}

// Keeps an early thaw from confirming the peak. The day has to come after every reading, so that
// moving it back can't turn readings that are already in into seven low days.
pub fn Pillow.set_earliest(edit self, day: Date) fails Refusal {
  claim if succeeds { not @meets_rule() and (@progress()?.low_days else 0) == 0 }

  if @confirmed() is not none { fail Refusal.finished }
  if @readings.last() is some(last) and day <= last.date { fail Refusal.too_soon }
  @earliest = day
}

pub fn Pillow.confirmed(self) -> Confirmed? {
  claim (result is not none) == @meets_rule()
  claim if result is some(confirmed) { is_first_high(@readings, confirmed.peak) }

  // Nobody loses to a snowpack that's still growing: each of the last seven days read lower.
  claim if result is some(confirmed) {
    every reading in @readings[@readings.size - 7..] { reading.depth < confirmed.peak.depth }
  }

  // Nobody is shut out by a thaw before the earliest day, however long it lasts.
  claim if result is not none and @earliest is some(day) {
    @readings[@readings.size - 1].date.day_number() >= day.day_number() + 6
  }

  progress = try @progress()
  if progress.low_days >= days_to_confirm { Confirmed { peak: progress.high } } else { none }
}

// Returns none until there's a reading.
pub fn Pillow.progress(self) -> Progress? {
  claim (result is none) == @readings.is_empty()
  claim if result is some(progress) { @is_true_progress(progress) }

  // Members are told that the peak is confirmed when the count reaches seven, so that can't be a
  // false alarm, or come late.
  claim if result is some(progress) { (progress.low_days >= 7) == @meets_rule() }

  // A new high, or one that's equaled, cancels any count.
  claim if result is some(progress) and @readings.last()?.depth == progress.high.depth {
    progress.low_days == 0
  }

  high = @readings[try find_high(@readings)]
  Progress { high, low_days: count_low_days(@readings, high.depth, @earliest) }
}

// If the maximum was read twice, this finds the first, since the second wasn't a new high.
fn find_high(readings: [Reading]) -> Size? {
  claim (result is none) == readings.is_empty()
  claim if result is some(top) { is_first_maximum(readings, top) }

  readings.find_max_by(reading => reading.depth.units)
}

// Counts back from the latest reading, as far as one that isn't low, a day that was missed or the
// earliest day.
fn count_low_days(readings: [Reading], high: Depth, earliest: Date?) -> Size {
  latest = readings.last() else return 0
  var days: Size = 0
  while days < readings.size {
    reading = readings[readings.size - 1 - days]
    if earliest is some(day) and reading.date < day { break }
    if time.days_between(reading.date, latest.date) != days or not is_low(reading.depth, high) {
      break
    }

    days += 1
  }

  days
}

// The first test matters when the high is 0, since bare ground isn't a fall from bare ground.
fn is_low(depth: Depth, high: Depth) -> Bool {
  depth < high and depth.units * 100 <= high.units * (100 - percent_drop)
}
