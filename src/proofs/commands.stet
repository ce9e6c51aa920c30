// All that's promised about each command, and then about all of them. Each function here only runs
// the real `Contest.execute`, so its claims are proved of that. Nothing calls these functions.
part of contest

spec fn Contest.is_past_deadline(self, now: Moment) -> Bool {
  @entry_period.has_ended or (@entry_period.deadline is some(deadline) and now >= deadline)
}

spec fn Contest.is_open_to_operator(self, sender: Member) -> Bool {
  sender.role is :operator and not @pillow.meets_rule()
}

pub fn guess_promises(edit contest: Contest, sender: Member, guess: Guess, now: Moment) -> Answer {
  spec before = old contest

  // A player's guess is accepted just while the entries are open, and the answer only repeats it.
  claim succeeds
    == (sender.role is :player
      and before.entry_period.deadline is not none
      and not (before.is_past_deadline(now) or before.pillow.meets_rule()))

  claim if succeeds {
    contest.guesses.held_by(sender.name) == guess.stand_in()
      and result is :own_guess(repeated)
      and repeated == guess.stand_in()
  }

  // In a tie, a new or changed guess comes after all the others. A repeated one keeps its place.
  claim if contest.guesses.held_by(sender.name) == before.guesses.held_by(sender.name) {
    identical(contest.guesses, before.guesses)
  } else {
    every name: Text {
      if before.guesses.submission_of(name) is some(earlier) {
        contest.guesses.submission_of(sender.name) is some(latest) and earlier < latest
      }
    }
  }

  contest.execute(Command { sender, action: :submit_guess(guess), received_at: now })
}

// Each of the operator's commands is accepted just if it's valid, and is then stored and announced
// as it was sent.
pub fn deadline_promises(
  edit contest: Contest,
  sender: Member,
  deadline: Moment,
  now: Moment,
) -> Answer {
  spec before = old contest
  claim succeeds
    == (before.is_open_to_operator(sender) and not before.is_past_deadline(now) and deadline > now)

  claim if succeeds {
    contest.entry_period.deadline == deadline
      and result is :announced(:deadline_set(told))
      and told == deadline
  }

  contest.execute(Command { sender, action: :set_deadline(deadline), received_at: now })
}

pub fn add_promises(
  edit contest: Contest,
  sender: Member,
  reading: Reading,
  now: Moment,
) -> Answer {
  spec before = old contest
  claim succeeds
    == (before.is_open_to_operator(sender)
      and before.pillow.readings.size < 10_000
      and every earlier in before.pillow.readings { earlier.date < reading.date }
      and snow.has_begun_at_utc_plus_14(reading.date, now))

  claim if succeeds {
    contest.pillow.readings == before.pillow.readings + [reading]
      and result is :announced(:added(told, progress))
      and told == reading
      and contest.pillow.is_true_progress(progress)
  }

  contest.execute(Command { sender, action: :add_reading(reading), received_at: now })
}

pub fn retract_promises(
  edit contest: Contest,
  sender: Member,
  date: time.Date,
  now: Moment,
) -> Answer {
  spec before = old contest
  claim succeeds
    == (before.is_open_to_operator(sender) and before.pillow.readings.last()?.date == date)

  claim if succeeds {
    result is :announced(:retracted(told))
      and before.pillow.readings == contest.pillow.readings + [told]
  }

  contest.execute(Command { sender, action: :retract_reading(date), received_at: now })
}

pub fn earliest_promises(
  edit contest: Contest,
  sender: Member,
  day: time.Date,
  now: Moment,
) -> Answer {
  spec before = old contest
  claim succeeds
    == (before.is_open_to_operator(sender)
      and every reading in before.pillow.readings { reading.date < day })

  claim if succeeds {
    contest.pillow.earliest == day and result is :announced(:earliest_set(told)) and told == day
  }

  contest.execute(Command { sender, action: :set_earliest(day), received_at: now })
}

pub fn apply_promises(
  edit contest: Contest,
  sender: Member,
  held: Preview?,
  now: Moment,
) -> Answer {
  spec before = old contest

  // A sheet is only applied if the season is as it was when it was previewed, and then whole. The
  // announcement lists every day that changed. `applies_as_previewed` ties that to the preview.
  claim if succeeds {
    before.is_open_to_operator(sender)
      and held is some(preview)
      and preview.pillow == before.pillow
      and contest.pillow.follows_rows(before.pillow.readings, preview.rows)
      and contest.pillow.has_not_overrun()
      and result is :announced(:revised(changes, summary))
      and pillow.are_the_changes(changes, before.pillow.readings, contest.pillow.readings)
      and (summary is none) == contest.pillow.readings.is_empty()
      and if summary is some(progress) { contest.pillow.is_true_progress(progress) }
  }

  contest.execute(Command { sender, action: :apply_sheet(held), received_at: now })
}

pub fn any_command_protects_guesses(edit contest: Contest, command: Command) -> Answer {
  spec before = old contest

  // It changes nobody's guess or place in a tie but its sender's, and only by an accepted guess.
  claim if fails or command.action is not :submit_guess(_) {
    identical(contest.guesses, before.guesses)
  }

  claim every name: Text {
    name == command.sender.name
      or (contest.guesses.held_by(name) == before.guesses.held_by(name)
        and contest.guesses.submission_of(name) == before.guesses.submission_of(name))
  }

  // The guesses and their order are final from the deadline on, and nothing ends the entries early.
  claim if before.is_past_deadline(command.received_at) {
    identical(contest.guesses, before.guesses)
  }

  claim contest.entry_period.has_ended == before.is_past_deadline(command.received_at)

  contest.execute(command)
}

pub fn any_command_protects_the_season(edit contest: Contest, command: Command) -> Answer {
  spec before = old contest

  // No player can change the readings, the earliest day or the deadline.
  claim if command.sender.role is :player {
    contest.pillow.readings == before.pillow.readings
      and contest.pillow.earliest == before.pillow.earliest
      and contest.entry_period.deadline == before.entry_period.deadline
  }

  // Nor can any command but an accepted one that's meant to.
  claim if fails or command.action is :submit_guess(_) | :set_deadline(_) | :set_earliest(_) {
    contest.pillow.readings == before.pillow.readings
  }

  claim if fails or command.action is not :set_earliest(_) {
    contest.pillow.earliest == before.pillow.earliest
  }

  claim if fails or command.action is not :set_deadline(_) {
    contest.entry_period.deadline == before.entry_period.deadline
  }

  // Only adding a reading or applying a sheet can confirm the peak, and no reading follows the one
  // that does. A new contest meets the condition, and so all do.
  claim if before.pillow.has_not_overrun() {
    contest.pillow.has_not_overrun()
      and if contest.pillow.meets_rule() and not before.pillow.meets_rule() {
        succeeds and command.action is :add_reading(_) | :apply_sheet(_)
      }
  }

  // A confirmed peak is final, and so are the guesses.
  claim if before.pillow.meets_rule() {
    fails
      and identical(contest.guesses, before.guesses)
      and identical(contest.pillow, before.pillow)
  }

  contest.execute(command)
}

pub fn any_command_is_recorded_truly(edit contest: Contest, command: Command) -> Answer {
  spec before = old contest

  // An operator's command that's accepted marks its sender for good, and nothing else marks anyone.
  claim every name: Text {
    contest.acted_as_operator.has(name)
      == (before.acted_as_operator.has(name)
        or (succeeds and command.action is not :submit_guess(_) and name == command.sender.name))
  }

  // Watchers are told just what the operator was.
  claim if succeeds and result is :announced(news) {
    contest.news == before.news + [news]
  } else {
    contest.news == before.news
  }

  contest.execute(command)
}
