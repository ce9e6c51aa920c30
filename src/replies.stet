// Words what clients are sent. A reply ends with a line that begins with "ok" or "error", and any
// lines before that are indented. Between replies, a watcher gets lines that begin with "news".
import time
import ./contest { Answer, News, Results, Status }
import ./entry_period { Phase }
import ./guesses { Estimate, MiddleGuess, Standing }
import ./pillow { Change, Progress, Revision, days_to_confirm }
import ./refusal { Refusal }
import ./roster { Member }
import ./snow { Depth, Reading }

pub const greeting = "Guess the peak snowpack! Begin with: login TOKEN\n"

pub const help = """
    login TOKEN       sign in with the token that the club gave you
    guess DEPTH DATE  enter or change your guess at the peak, until the deadline
    mine              show your guess
    status            show how the season stands
    readings          list the season's readings
    watch             get each new reading as the operator adds it
    results           rank every guess, once the peak is confirmed
    quit              hang up
    deadline TIME     operator: take guesses until a time like 2027-02-01T00:00:00-07:00
    earliest DATE     operator: set the first day that can count as low
    add DEPTH DATE    operator: add a day's reading
    retract DATE      operator: take back the latest reading
    load              operator: begin a sheet of rows like 2027-01-06,410.5
    end               operator: end the sheet, and see what it would change
    apply             operator: make those changes
  ok depths are in mm, like 812.3, and dates are like 2027-03-28

  """

pub fn welcome(member: Member) -> Text {
  "ok signed in as {member.name} ({member.role.name}), and `help` lists the commands\n"
}

pub fn to_refusal(refusal: Refusal) -> Text {
  claim never panics

  last_line = "error {refusal.code}: {refusal.explanation}\n"
  match refusal {
    :bad_sheet(bad_lines) => {
      indent(bad_lines.map(line => "line {line.number}: {line.fault.name}")) + last_line
    }
    :overrun(confirmed_on) => "  the peak would be confirmed on {confirmed_on}\n" + last_line
    else => last_line
  }
}

pub fn to_goodbye(explanation: Str) -> Text { "bye: {explanation}\n" }

pub fn to_answer(answer: Answer) -> Text {
  claim never panics

  match answer {
    :own_guess(some(guess)) => "ok your guess is {describe_guess(guess)}\n"
    :own_guess(none) => "ok you haven't guessed\n"
    :announced(news) => "ok {describe_news(news)}\n"
    :news(unseen, _) => unseen.map(to_news).join("")
    :status(status) => describe_status(status)
    :readings(readings) => {
      listing(readings.map(describe_reading), readings.size.with_noun("reading", "readings"))
    }
    :results(results) => describe_results(results)
    :may_load => "ok send rows like 2027-01-06,410.5 and then: end\n"
    :previewed(revision, _) => describe_preview(revision)
  }
}

fn to_news(news: News) -> Text {
  last_line = "news {describe_news(news)}\n"
  :revised(changes, _) = news else return last_line
  changes.map(change => "news {describe_change(change)}\n").join("") + last_line
}

fn describe_reading(reading: Reading) -> Text { "{reading.depth} mm on {reading.date}" }

fn describe_news(news: News) -> Text {
  match news {
    :deadline_set(deadline) => describe_entries(:open(deadline))
    :added(reading, progress) => "added {describe_reading(reading)}; {describe_progress(progress)}"
    :retracted(reading) => "retracted {describe_reading(reading)}"
    :earliest_set(day) => describe_earliest(day)
    :revised(changes, progress) => "revised {count_days(changes)}; {summarize(progress)}"
  }
}

fn describe_earliest(day: time.Date) -> Text { "low days count from {day}" }

fn describe_progress(progress: Progress) -> Text {
  high = describe_reading(progress.high)
  if progress.low_days >= days_to_confirm { return "the peak is confirmed at {high}" }
  "the high is {high}, with {progress.low_days} of {days_to_confirm} low days"
}

fn describe_entries(phase: Phase) -> Text {
  match phase {
    :not_open => "entries haven't opened yet"
    :open(deadline) => "entries close at {time.Timestamp.of(deadline)}"
    :closed => "entries have closed"
  }
}

fn describe_status(status: Status) -> Text {
  var lines: List<Text> = [describe_entries(status.entries)]
  if status.earliest is some(day) { lines.push(describe_earliest(day)) }
  if status.latest is some(latest) {
    lines.push("the latest reading is {describe_reading(latest)}")
  }

  if status.middle_guess is some(middle) { lines.push(describe_middle_guess(middle)) }
  listing(lines, summarize(status.progress))
}

fn describe_middle_guess(middle: MiddleGuess) -> Text {
  "the club's middle guess is {describe_guess(middle.estimate)}, from {count_guesses(middle.count)}"
}

fn describe_guess(guess: Estimate) -> Text { "{guess.depth} mm on {guess.date}" }

fn count_guesses(count: Size) -> Text { count.with_noun("guess", "guesses") }

fn summarize(progress: Progress?) -> Text {
  progress.map(describe_progress) else "there are no readings yet"
}

fn describe_preview(revision: Revision) -> Text {
  if revision.changes.is_empty() { return "ok nothing would change\n" }
  var lines = revision.changes.map(describe_change)
  if revision.rows_left_out > 0 { lines.push("rows left out: {revision.rows_left_out}") }
  summary = summarize(revision.pillow.progress())
  listing(lines, "would revise {count_days(revision.changes)}; then {summary}")
}

fn count_days(changes: [Change]) -> Text { changes.size.with_noun("day", "days") }

fn describe_change(change: Change) -> Text {
  "{change.date}: {describe_depth(change.before)} to {describe_depth(change.after)}"
}

fn describe_depth(depth: Depth?) -> Text { depth.map(known => "{known} mm") else "none" }

fn describe_results(results: Results) -> Text {
  standings = results.standings
  lines = List.filled_by(standings.size, i => "{i + 1}. {describe_standing(standings[i])}")
  count = count_guesses(standings.size)
  listing(lines, "{count}, ranked against the peak of {describe_reading(results.peak)}")
}

fn describe_standing(standing: Standing) -> Text {
  guess = describe_guess(standing.guess)
  error = "{standing.depth_error} mm and {standing.days_off.with_noun("day", "days")}"
  mark = if standing.acted_as_operator { " (acted as operator)" } else { "" }
  "{standing.name} guessed {guess}, off by {error}{mark}"
}

fn listing(lines: [Text], summary: Str) -> Text { indent(lines) + "ok {summary}\n" }

fn indent(lines: [Text]) -> Text { lines.map(line => "  {line}\n").join("") }
