// All that's promised about each query, as the real `Contest.look_up` answers it. `mine` is in
// secrecy.stet, with what no query may give away.
part of contest

pub proof fn status_promises(contest: Contest, query: Query) {
  spec outcome = contest.look_up(query)
  spec has_ended = contest.entry_period.has_ended or contest.pillow.meets_rule()

  // The count of low days that members see is the true one.
  claim if query.topic is :status {
    outcome is :answered(:status(status))
      and status.earliest == contest.pillow.earliest
      and status.latest == contest.pillow.readings.last()
      and (status.progress is none) == contest.pillow.readings.is_empty()
      and if status.progress is some(progress) { contest.pillow.is_true_progress(progress) }
  }

  // The middle guess is the true one, and is held back until the guesses are revealed.
  claim if outcome is :answered(:status(status)) {
    if contest.pillow.meets_rule() {
      contest.guesses.has_middle(status.middle_guess)
    } else {
      status.middle_guess is none
    }
  }

  // The status says that the entries are open just when a player's guess would be accepted.
  claim if outcome is :answered(:status(status)) {
    every deadline: Moment {
      (status.entries == :open(deadline))
        == (contest.entry_period.deadline == deadline
          and query.received_at < deadline
          and not has_ended)
    }
  }

  // Nobody is told to wait for entries that will never open, or to give up on those that will.
  claim if outcome is :answered(:status(status)) {
    (status.entries is :not_open) == (contest.entry_period.deadline is none and not has_ended)
  }
}

pub proof fn readings_promises(contest: Contest, query: Query) {
  claim if query.topic is :readings {
    contest.look_up(query) is :answered(:readings(shown)) and shown == contest.pillow.readings
  }
}

pub proof fn results_promises(contest: Contest, query: Query) {
  spec outcome = contest.look_up(query)

  // There are results just when the peak is confirmed.
  claim if query.topic is :results {
    if contest.pillow.meets_rule() {
      outcome is :answered(:results(_))
    } else {
      outcome is :refused(:unconfirmed)
    }
  }

  // The peak is the first day that read the maximum, and the standings rank every guess against it.
  // Just the guesses of those who acted as operator are marked.
  claim if outcome is :answered(:results(results)) {
    pillow.is_first_high(contest.pillow.readings, results.peak)
      and contest.guesses.is_ranked_by(results.standings, results.peak)
      and every standing in results.standings {
        standing.acted_as_operator == contest.acted_as_operator.has(standing.name)
      }
  }

  // Nobody is ranked against a depth that the season went past.
  claim if outcome is :answered(:results(results)) {
    contest.pillow.readings.has(results.peak)
      and every reading in contest.pillow.readings { reading.depth <= results.peak.depth }
  }

  // Nobody who guessed is left out, or sees the win go to a depth that's further from the peak.
  claim if outcome is :answered(:results(results)) {
    every name: Text {
      if contest.guesses.held_by(name) is some(guess) {
        any standing in results.standings { standing.name == name and standing.guess == guess }
          and (results.standings[0].guess.depth.units - results.peak.depth.units).abs()
            <= (guess.depth.units - results.peak.depth.units).abs()
      }
    }
  }
}

pub proof fn watch_promises(contest: Contest, query: Query) {
  spec outcome = contest.look_up(query)

  // A watcher is given all the news that it hasn't seen, in order, and no more.
  claim if query.topic is :news(some(seen)) and seen <= contest.news.size {
    outcome is :answered(:news(unseen, total))
      and contest.news[..seen] + unseen == contest.news
      and total == contest.news.size
  }

  // A new watcher will be given just what comes after this.
  claim if query.topic is :news(none) {
    outcome is :answered(:news(unseen, total)) and unseen.is_empty() and total == contest.news.size
  }
}

pub proof fn load_and_end_promises(contest: Contest, query: Query) {
  spec outcome = contest.look_up(query)
  spec readings = contest.pillow.readings

  // Only an operator may begin or end a sheet, and only until the peak is confirmed.
  claim if query.topic is :may_load | :preview(_) {
    if query.sender.role is :player {
      outcome is :refused(:not_operator)
    } else if contest.pillow.meets_rule() {
      outcome is :refused(:finished)
    } else {
      (outcome is :answered(:may_load)) == (query.topic is :may_load)
    }
  }

  // A preview is of the rows that the sheet has, and can be applied just if it has changes.
  claim if outcome is :answered(:previewed(revision, to_apply)) {
    query.topic is :preview(sheet)
      and (to_apply is none) == revision.changes.is_empty()
      and pillow.are_the_changes(revision.changes, readings, revision.pillow.readings)
      and if to_apply is some(preview) { sheet.has_just(preview.rows, query.received_at) }
  }

  // No sheet brings in an earlier winter: each day that it would leave is at most 180 days before
  // the earliest day, or has a reading already. `applies_as_previewed` carries that to `apply`.
  claim if outcome is :answered(:previewed(revision, _)) and contest.pillow.earliest is some(day) {
    every reading in revision.pillow.readings {
      day.day_number() - reading.date.day_number() <= 180
        or any known in readings { known.date == reading.date }
    }
  }

  // Only such a day makes a sheet too old, so a reading of any age can be mended or removed.
  claim if outcome is :refused(:too_old) {
    query.topic is :preview(sheet)
      and contest.pillow.earliest is some(day)
      and any date: time.Date {
        sheet.gives_depth_for(date)
          and day.day_number() - date.day_number() > 180
          and every known in readings { known.date != date }
      }
  }
}
