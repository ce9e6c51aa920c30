// The contest's state, with the commands that change it and the queries that read it. Commands are
// logged and run again after a restart, so nothing here uses a port.
import bytes { Bytes }
import time
import server/state_machine
import ./entry_period { EntryPeriod, Phase }
import ./pillow { Pillow, Progress }
import ./refusal { Refusal }
import ./roster { Member }
import ./snow { Reading }

const greatest_utc_offset = 14h

pub shared port Engine = state_machine.Machine<Contest, Command, Query, Answer, Refusal, Answer>

pub type Contest { pillow: Pillow, entry_period: EntryPeriod }
pub Contest is Bytes

pub data Command { sender: Member, action: Action, received_at: Moment }
pub Command is Bytes

pub type Action = set_deadline(Moment) | add_reading(Reading) | retract_reading(time.Date)
pub data Query { topic: Topic, received_at: Moment }
pub type Topic = status | readings

pub type Answer =
  | deadline_set(Moment)
  | added(Reading, Progress)
  | retracted(Reading)
  | status(Status)
  | readings(List<Reading>)

pub data Status { entries: Phase, latest: Reading?, progress: Progress? }

pub fn Contest.new() -> Contest {
  Contest { pillow: Pillow.new(), entry_period: EntryPeriod.new() }
}

pub fn Contest.execute(edit self, command: Command) -> Answer fails Refusal {
  // No player can change the readings or the deadline.
  claim if command.sender.role is :player {
    @pillow.readings == old @pillow.readings
      and @entry_period.deadline == old @entry_period.deadline
  }

  now = command.received_at
  @entry_period.end_if_due(now)  // This is kept even if the command is refused.
  if command.sender.role is not :operator { fail Refusal.not_operator }
  match command.action {
    :set_deadline(deadline) => {
      if @pillow.confirmed() is not none { fail Refusal.finished }
      @entry_period.set_deadline(deadline, now)
      :deadline_set(deadline)
    }
    :add_reading(reading) => {
      if not has_begun_somewhere(reading.date, now) { fail Refusal.future }
      @pillow.add(reading)
      :added(reading, @pillow.progress() else panic("there's a reading now"))
    }
    :retract_reading(date) => :retracted(@pillow.retract(date))
  }
}

pub fn Contest.look_up(self, query: Query) -> Answer {
  match query.topic {
    :status => :status(@status(query.received_at))
    :readings => :readings(@pillow.readings)
  }
}

fn Contest.status(self, now: Moment) -> Status {
  entries = if @pillow.confirmed() is none { @entry_period.phase(now) } else { Phase.closed }
  Status { entries, latest: @pillow.readings.last(), progress: @pillow.progress() }
}

// A reading is dated in the pillow's time zone, which the server doesn't know.
fn has_begun_somewhere(date: time.Date, now: Moment) -> Bool {
  date.start_of_day() <= now + greatest_utc_offset
}
