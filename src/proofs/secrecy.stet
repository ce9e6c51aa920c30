// Proves that guesses stay secret until the peak is confirmed. It compares two contests that differ
// only in other people's guesses. They give a member the same answers, and each command leaves them
// differing in no other way, so this holds all season. Nothing calls these functions.
part of contest

spec fn same_but_for_guesses(a: Contest, b: Contest) -> Bool {
  identical(a.pillow, b.pillow)
    and identical(a.entry_period, b.entry_period)
    and identical(a.news, b.news)
    and identical(a.acted_as_operator, b.acted_as_operator)
}

spec fn look_the_same(a: Contest, b: Contest, viewer: Str) -> Bool {
  same_but_for_guesses(a, b) and a.guesses.held_by(viewer) == b.guesses.held_by(viewer)
}

pub proof fn queries_keep_secrets(a: Contest, b: Contest, query: Query) {
  require not a.pillow.meets_rule(), look_the_same(a, b, query.sender.name)

  claim identical(a.look_up(query), b.look_up(query))
}

// To say how close a guess is, an answer would have to depend on both it and the readings.
pub proof fn queries_give_no_hints(a: Contest, b: Contest, query: Query) {
  require not a.pillow.meets_rule()

  claim if query.topic is :own_guess {
    a.look_up(query) is :answered(:own_guess(guess))
      and guess == a.guesses.held_by(query.sender.name)
  } else if same_but_for_guesses(a, b) {
    identical(a.look_up(query), b.look_up(query))
  }
}

// The command may be anyone's. If it's someone else's guess, the second contest gets `other_guess`.
pub fn commands_keep_secrets(
  edit a: Contest,
  edit b: Contest,
  viewer: Str,
  command: Command,
  other_guess: Guess,
) -> ProofOnly<Bool> fails nothing {
  proved require look_the_same(a, b, viewer)
  claim result

  is_own = command.sender.name == viewer
  is_secret = not is_own and command.action is :submit_guess(_)
  counterpart = if is_secret {
    Command { ..command, action: :submit_guess(other_guess) }
  } else {
    command
  }

  in_a = outcome(edit a, command)
  in_b = outcome(edit b, counterpart)
  proof_only(look_the_same(a, b, viewer) and (not is_own or identical(in_a, in_b)))
}

// Nor does the reason for a refusal, or the answer to anything but a guess, depend on any guess,
// even the sender's. `Contest.execute` claims that an accepted guess is just repeated.
pub fn commands_give_no_hints(
  edit a: Contest,
  edit b: Contest,
  command: Command,
  other_guess: Guess,
) -> ProofOnly<Bool> fails nothing {
  proved require same_but_for_guesses(a, b)
  claim result

  is_guess = command.action is :submit_guess(_)
  counterpart = if is_guess {
    Command { ..command, action: :submit_guess(other_guess) }
  } else {
    command
  }

  in_a = outcome(edit a, command)
  in_b = outcome(edit b, counterpart)
  are_accepted_guesses = is_guess and in_a is :answered(_) and in_b is :answered(_)
  proof_only(same_but_for_guesses(a, b) and (are_accepted_guesses or identical(in_a, in_b)))
}

fn outcome(edit contest: Contest, command: Command) -> Outcome {
  :answered(contest.execute(command) catch refusal { return :refused(refusal) })
}
