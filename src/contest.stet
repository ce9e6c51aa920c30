// The contest's state, with the commands that change it and the queries that read it. Commands are
// logged and run again after a restart, so nothing here uses a port.
import bytes { Bytes }
import time
import server/state_machine
import ./pillow { Pillow, Progress }
import ./refusal { Refusal }
import ./roster { Member }
import ./snow { Reading }

const greatest_utc_offset = 14h

pub shared port Engine = state_machine.Machine<Contest, Command, Query, Answer, Refusal, Answer>

pub type Contest { pillow: Pillow }
pub Contest is Bytes

pub data Command { sender: Member, action: Action, received_at: Moment }
pub Command is Bytes

pub type Action = add_reading(Reading) | retract_reading(time.Date)
pub type Query = status | readings

pub type Answer =
  | added(Reading, Progress)
  | retracted(Reading)
  | status(Status)
  | readings(List<Reading>)

pub data Status { latest: Reading?, progress: Progress? }

pub fn Contest.new() -> Contest { Contest { pillow: Pillow.new() } }

pub fn Contest.execute(edit self, command: Command) -> Answer fails Refusal {
  // No player can change the readings.
  claim if command.sender.role is :player { @pillow.readings == old @pillow.readings }

  if command.sender.role is not :operator { fail Refusal.not_operator }
  match command.action {
    :add_reading(reading) => {
      if not has_begun_somewhere(reading.date, command.received_at) { fail Refusal.future }
      @pillow.add(reading)
      :added(reading, @pillow.progress() else panic("there's a reading now"))
    }
    :retract_reading(date) => :retracted(@pillow.retract(date))
  }
}

pub fn Contest.look_up(self, query: Query) -> Answer {
  match query {
    :status => :status(Status { latest: @pillow.readings.last(), progress: @pillow.progress() })
    :readings => :readings(@pillow.readings)
  }
}

// A reading is dated in the pillow's time zone, which the server doesn't know.
fn has_begun_somewhere(date: time.Date, now: Moment) -> Bool {
  date.start_of_day() <= now + greatest_utc_offset
}
