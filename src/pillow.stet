// The season's readings of one snow pillow.
import bytes { Bytes }
import ./refusal { Refusal }
import ./snow { Reading }

const max_readings = 10_000  // This is 27 years of them.

pub type Pillow { pub readonly readings: List<Reading> = [] }
  // The readings are in order of date, and no day has two.
  claim every i in 1..@readings.size { @readings[i - 1].date < @readings[i].date }

pub Pillow is Bytes

pub fn Pillow.new() -> Pillow { Pillow {} }

pub fn Pillow.add(edit self, reading: Reading) fails Refusal {
  claim @readings == if succeeds { old @readings + [reading] } else { old @readings }

  if @readings.last() is some(last) and reading.date <= last.date { fail Refusal.out_of_order }
  if @readings.size >= max_readings { fail Refusal.season_full }
  @readings.push(reading)
}
