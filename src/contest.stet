// The contest's state, with the commands that change it and the queries that read it. Commands are
// logged and run again after a restart, so nothing here uses a port. What's promised about each of
// them is in src/proofs/.
part proofs/commands, proofs/queries, proofs/previews, proofs/secrecy

import bytes { Bytes }
import time
import server/state_machine
import ./entry_period { EntryPeriod, Phase }
import ./guesses { Estimate, Guess, Guesses, MiddleGuess, Standing }
import ./pillow { Change, Pillow, Preview, Progress, Revision }
import ./refusal { Refusal }
import ./roster { Member, Role }
import ./sheet { Sheet }
import ./snow { Reading, has_begun_somewhere }

pub shared port Engine = state_machine.Machine<Contest, Command, Query, Answer, Refusal, Outcome>

pub type Contest {
  pillow: Pillow,
  entry_period: EntryPeriod,
  guesses: Guesses,
  news: List<News> = [],
  acted_as_operator: Set<Text> = Set(),  // everyone who has had an operator's command accepted
}

pub Contest is Bytes

pub data Command { sender: Member, action: Action, received_at: Moment }
pub Command is Bytes

pub type Action =
  | submit_guess(Guess)
  | set_deadline(Moment)
  | add_reading(Reading)
  | retract_reading(time.Date)
  | set_earliest(time.Date)
  | apply_sheet(Preview?)  // the one that the sender's connection holds, if any

pub data Query { sender: Member, topic: Topic, received_at: Moment }

pub type Topic =
  | own_guess
  | status
  | readings
  | results
  | news(seen: Size?)
  | may_load
  | preview(Sheet)

pub type Answer =
  | own_guess(Estimate?)
  | announced(News)
  | news(unseen: List<News>, total: Size)
  | status(Status)
  | readings(List<Reading>)
  | results(Results)
  | may_load
  | previewed(Revision, to_apply: Preview?)

// The engine doesn't let a query fail, so a query's refusal crosses it in one of these.
pub type Outcome = answered(Answer) | refused(Refusal)

// What the operator did, which every member may know.
pub type News =
  | deadline_set(Moment)
  | added(Reading, Progress)
  | retracted(Reading)
  | earliest_set(time.Date)
  | revised(List<Change>, Progress?)

pub data Status {
  entries: Phase,
  earliest: time.Date?,
  latest: Reading?,
  middle_guess: MiddleGuess?,
  progress: Progress?,
}

pub data Results { peak: Reading, standings: List<Standing> }

pub fn Contest.new() -> Contest {
  claim result.pillow.has_not_overrun() and not result.pillow.meets_rule()
  claim result.pillow.earliest is none and result.acted_as_operator.is_empty()

  Contest { pillow: Pillow.new(), entry_period: EntryPeriod.new(), guesses: Guesses.new() }
}

pub fn Contest.execute(edit self, command: Command) -> Answer fails Refusal {
  // A panic here would end the server, and again whenever a restart ran the logged command.
  claim never panics except [guesses.out_of_numbers]

  sender = command.sender
  now = command.received_at
  @entry_period.end_if_due(now)  // This is kept even if the command is refused.
  @check_may_act(sender, role_for(command.action))
  match command.action {
    :submit_guess(guess) => {
      @entry_period.check_open(now)
      @guesses.submit(sender.name, guess)
      :own_guess(@guesses.held_by(sender.name))
    }
    :set_deadline(deadline) => {
      @entry_period.set_deadline(deadline, now)
      @announce(sender, :deadline_set(deadline))
    }
    :add_reading(reading) => {
      if not has_begun_somewhere(reading.date, now) { fail Refusal.future }
      @pillow.add(reading)
      @announce(sender, :added(reading, @pillow.progress() else panic("there's a reading now")))
    }
    :retract_reading(date) => @announce(sender, :retracted(@pillow.retract(date)))
    :set_earliest(day) => {
      @pillow.set_earliest(day)
      @announce(sender, :earliest_set(day))
    }
    :apply_sheet(preview) => {
      changes = @pillow.revise(preview else fail Refusal.no_sheet)
      @announce(sender, :revised(changes, @pillow.progress()))
    }
  }
}

// Every operator's command that's accepted ends here.
fn Contest.announce(edit self, operator: Member, news: News) -> Answer {
  @acted_as_operator.add(operator.name)
  @news.push(news)
  :announced(news)
}

pub fn Contest.look_up(self, query: Query) -> Outcome {
  claim never panics

  :answered(@answer(query) catch refusal { return :refused(refusal) })
}

fn Contest.answer(self, query: Query) -> Answer fails Refusal {
  match query.topic {
    :own_guess => :own_guess(@guesses.held_by(query.sender.name))
    :status => :status(@status(query.received_at))
    :readings => :readings(@pillow.readings)
    :results => :results(@results())
    :news(some(seen)) if seen < @news.size => :news(@news[seen..], @news.size)
    :news(_) => :news([], @news.size)  // A new watcher has no count yet, and starts from now.
    :may_load => {
      @check_may_act(query.sender, :operator)
      :may_load
    }
    :preview(sheet) => {
      @check_may_act(query.sender, :operator)
      @preview(sheet, query.received_at)
    }
  }
}

fn Contest.preview(self, sheet: Sheet, now: Moment) -> Answer fails Refusal {
  rows = sheet.rows(now)
  if @pillow.would_add_old_day(rows) { fail Refusal.too_old }
  revision = @pillow.plan(rows)
  if revision.changes.is_empty() { return :previewed(revision, none) }
  :previewed(revision, Preview { pillow: @pillow, rows })
}

fn Contest.status(self, now: Moment) -> Status {
  confirmed = @pillow.confirmed()
  entries = if confirmed is none { @entry_period.phase(now) } else { Phase.closed }
  Status {
    entries,
    earliest: @pillow.earliest,
    latest: @pillow.readings.last(),
    middle_guess: if confirmed is some(evidence) { @guesses.middle(evidence) } else { none },
    progress: @pillow.progress(),
  }
}

fn Contest.results(self) -> Results fails Refusal {
  confirmed = @pillow.confirmed() else fail Refusal.unconfirmed
  Results { peak: confirmed.peak, standings: @guesses.rank(confirmed, @acted_as_operator) }
}

// This alone decides who may guess or operate, and nobody may once the peak is confirmed.
fn Contest.check_may_act(self, sender: Member, needed: Role) fails Refusal {
  match needed {
    :player => if sender.role is not :player { fail Refusal.not_player }
    :operator => if sender.role is not :operator { fail Refusal.not_operator }
  }

  if @pillow.confirmed() is not none { fail Refusal.finished }
}

table role_for(action: Action) -> Role {
  :submit_guess(_)    => :player
  :set_deadline(_)    => :operator
  :add_reading(_)     => :operator
  :retract_reading(_) => :operator
  :set_earliest(_)    => :operator
  :apply_sheet(_)     => :operator
}
