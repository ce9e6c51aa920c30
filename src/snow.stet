// What's measured and guessed.
import time { Date }

const greatest_utc_offset = 14h

// Millimetres of water equivalent, held exactly, as whole tenths.
pub type Millimetres = Decimal(1)

// The limit is far above any snowpack.
pub type Depth = Millimetres where 0 <= it <= 99_999.9

pub data Reading { date: Date, depth: Depth }

// A reading is dated in the pillow's time zone, which the server doesn't know.
pub fn has_begun_somewhere(date: Date, now: Moment) -> Bool {
  date.start_of_day() <= now + greatest_utc_offset
}

// The same rule for claims, worked out apart from the code. No time zone is further ahead.
pub spec fn has_begun_at_utc_plus_14(date: Date, now: Moment) -> Bool {
  microseconds_in_an_hour = 3_600_000_000
  (24 * date.day_number() - 14) * microseconds_in_an_hour <= now.micros()
}
