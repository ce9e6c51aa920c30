// When guesses are accepted: from when the operator sets a deadline until that deadline.
import bytes { Bytes }
import ./refusal { Refusal }

// That the period has ended is saved, so that setting the clock back can't reopen it.
pub type EntryPeriod { pub readonly deadline: Moment? = none, pub readonly has_ended: Bool = false }
  claim every method {
    if old @has_ended { @has_ended and @deadline == old @deadline }
  }

pub EntryPeriod is Bytes

pub type Phase = not_open | open(deadline: Moment) | closed

pub fn EntryPeriod.new() -> EntryPeriod { EntryPeriod {} }

pub fn EntryPeriod.phase(self, now: Moment) -> Phase {
  if @has_ended { return :closed }
  deadline = @deadline else return :not_open
  if now < deadline { :open(deadline) } else { :closed }
}

pub fn EntryPeriod.check_open(self, now: Moment) fails Refusal {
  match @phase(now) {
    :not_open => fail Refusal.not_open
    :open(_) => {}
    :closed => fail Refusal.closed
  }
}

pub fn EntryPeriod.end_if_due(edit self, now: Moment) {
  if @phase(now) is :closed { @has_ended = true }
}

pub fn EntryPeriod.set_deadline(edit self, deadline: Moment, now: Moment) fails Refusal {
  if @phase(now) is :closed { fail Refusal.closed }

  // A mistyped year would otherwise end the period for good.
  if deadline <= now { fail Refusal.past }
  @deadline = deadline
}
