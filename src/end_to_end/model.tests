// Plays generated seasons on the real main and on a plain model, which is written from the spec,
// README.md and NOTES.md. This covers what the proofs leave out: parsing, wording, news and
// restarts.
import time
import server/scenarios { kill, move_clock, power_loss }
import ./helpers { appoint, preview, receive, restart, send, with_server }

with scenarios

// With so few choices, guesses often tie with each other.
type Player = ann | bo | cy
type Offset = Int where -1 <= it <= 1
type Spell = Int where 1 <= it <= 6
type Lead = Int where -2 <= it <= 8
type Weather = snow | hold | near_miss | melt
type DayFromNext = Int where -9 <= it <= 2
type SheetRows = List<(DayFromNext, Weather?)> where it.size <= 5
type LowDays = Int where 0 <= it <= 9
type Stop = clean | killed | power_cut

type Step =
  | guess(Player, depth: Offset, day: Offset)
  | move_deadline(hours: Offset)
  | set_earliest(days_ahead: Lead)
  | wait_an_hour
  | add(Weather)
  | thaw(days: Spell)
  | miss_a_day
  | retract
  | paste(SheetRows, then: LowDays, applies: Bool)
  | paste_old(SheetRows, applies: Bool)
  | apply
  | hand_over(Player?)
  | stop(Stop)

type Steps = List<Step> where it.size <= 30

// A reading or a guess. Day 0 is 2026-01-01.
data Point { tenths: Int, day: Int }

fn millimetres(tenths: Int) -> Text { "{tenths / 10}.{tenths % 10}" }

fn date_of(day: Int) -> time.Date {
  time.Date.read("2026-01-01")?.plus_days(day) else panic("that's a date")
}

fn Point.date(self) -> time.Date { date_of(@day) }
fn Point.typed(self) -> Text { "{millimetres(@tenths)} {@date()}" }
fn Point.shown(self) -> Text { "{millimetres(@tenths)} mm on {@date()}" }

// The season when a sheet was previewed, and what it was to become.
data Promise { readings: List<Point>, earliest: Int?, revised: List<Point>, changes: List<Text> }

// The deadline is at half past its hour, so the seconds that the steps take don't matter.
type Model {
  readings: List<Point> = [],
  guesses: List<(Player, Point)> = [],  // in order of submission
  earliest: Int? = none,
  on_duty: Text = "olga",  // who sends the operator's commands
  have_acted: List<Text> = [],
  promises: Map<Text, Promise> = Map(),  // by connection
  next_day: Int = 0,
  hour: Int = 9,
  deadline_hour: Int = 10,
}

fn deadline_at(hour: Int) -> Text {
  "2027-03-{(1 + hour / 24).zero_pad(2)}T{(hour % 24).zero_pad(2)}:30:00Z"
}

fn Model.high(self) -> Point {
  var high = @readings.first() else Point { tenths: 1000, day: 0 }
  for reading in @readings {
    if reading.tenths > high.tenths { high = reading }
  }

  high
}

fn Model.low_days(self) -> Int {
  var days = 0, previous_day = -1
  for reading in @readings {
    if reading.day != previous_day + 1 { days = 0 }
    can_count = reading.day >= (@earliest else reading.day)
    days = if can_count and reading.tenths * 20 <= @high().tenths * 17 { days + 1 } else { 0 }
    previous_day = reading.day
  }

  days
}

fn Model.is_over(self) -> Bool { @low_days() == 7 }
fn Model.is_late(self) -> Bool { @hour > @deadline_hour }

fn Model.progress(self) -> Text {
  if @readings.is_empty() { return "there are no readings yet" }
  if @is_over() { return "the peak is confirmed at {@high().shown()}" }
  "the high is {@high().shown()}, with {@low_days()} of 7 low days"
}

fn Model.status(self) -> Text {
  entries = if @is_over() or @is_late() {
    "have closed"
  } else {
    "close at {deadline_at(@deadline_hour)}"
  }

  earliest = @earliest.map(day => "  low days count from {date_of(day)}\n") else ""
  latest = @readings.last().map(last => "  the latest reading is {last.shown()}\n") else ""
  "  entries {entries}\n{earliest}{latest}{@middle_guess()}ok {@progress()}"
}

fn Model.middle_guess(self) -> Text {
  if not @is_over() or @guesses.is_empty() { return "" }
  middle = Point {
    tenths: middle_of(@guesses.map(((_, guess)) => guess.tenths)),
    day: middle_of(@guesses.map(((_, guess)) => guess.day)),
  }

  count = @guesses.size.with_noun("guess", "guesses")
  "  the club's middle guess is {middle.shown()}, from {count}\n"
}

// Strikes out the least and the greatest until one or two are left, and then closes in from both.
fn middle_of(values: [Int]) -> Int {
  var left = values.sorted()
  while left.size > 2 { left = copy left[1..left.size - 1] }
  var low = left[0], high = left[left.size - 1]
  while high - low > 1 {
    low += 1
    high -= 1
  }

  low
}

fn Model.results(self) -> Text {
  if not @is_over() {
    return "error unconfirmed: the guesses stay hidden until the peak is confirmed"
  }

  peak = @high()
  var text = ""

  // The sort is stable, so a tie stays in order of submission.
  ranked = @guesses.sorted_by(((_, guess)) => errors(guess, peak))
  for at, (player, guess) in ranked {
    (tenths, days) = errors(guess, peak)
    text.add("  {at + 1}. {player.name} guessed {guess.shown()}, ")
    text.add("off by {millimetres(tenths)} mm and {days.with_noun("day", "days")}")
    text.add(if @have_acted.has(Text(player.name)) { " (acted as operator)\n" } else { "\n" })
  }

  "{text}ok {ranked.size.with_noun("guess", "guesses")}, ranked against the peak of {peak.shown()}"
}

fn errors(guess: Point, peak: Point) -> (Int, Int) {
  ((guess.tenths - peak.tenths).abs(), (guess.day - peak.day).abs())
}

fn expect_refused(name: Str, line: Str, reason: Str) {
  expect send(name, line).starts_with("error {reason}:")
}

// Di is watching.
fn Model.expect_announced(edit self, line: Str, news: Str) {
  expect send(@on_duty, line) == "ok {news}"
  expect receive("di") == "news {news}"
  @have_acted.push(@on_duty)
}

fn Model.guess(edit self, player: Player, guess: Point) {
  line = "guess {guess.typed()}"
  if player.name == @on_duty { return expect_refused(player.name, line, "not_player") }
  if @is_over() { return expect_refused(player.name, line, "finished") }
  if @is_late() { return expect_refused(player.name, line, "closed") }
  expect send(player.name, line) == "ok your guess is {guess.shown()}"
  if @guesses.has((player, guess)) { return }
  @guesses.retain(((holder, _)) => holder != player)
  @guesses.push((player, guess))
}

fn Model.set_deadline(edit self, hour: Int) {
  line = "deadline {deadline_at(hour)}"
  if @is_over() { return expect_refused(@on_duty, line, "finished") }
  if @is_late() { return expect_refused(@on_duty, line, "closed") }
  if hour < @hour { return expect_refused(@on_duty, line, "past") }
  @deadline_hour = hour
  @expect_announced(line, "entries close at {deadline_at(hour)}")
}

fn Model.set_earliest(edit self, day: Int) {
  line = "earliest {date_of(day)}"
  if @is_over() { return expect_refused(@on_duty, line, "finished") }
  if @readings.any(reading => reading.day >= day) {
    return expect_refused(@on_duty, line, "too_soon")
  }

  @earliest = day
  @expect_announced(line, "low days count from {date_of(day)}")
}

fn Model.tenths_after(self, weather: Weather) -> Int {
  high = @high().tenths
  match weather {
    :snow => high + 1
    :hold => high
    :near_miss => high * 17 / 20 + 1
    :melt => high * 17 / 20
  }
}

fn Model.add(edit self, weather: Weather) {
  reading = Point { tenths: @tenths_after(weather), day: @next_day }
  line = "add {reading.typed()}"
  if @is_over() { return expect_refused(@on_duty, line, "finished") }
  @readings.push(reading)
  @next_day += 1
  @expect_announced(line, "added {reading.shown()}; {@progress()}")
}

fn Model.retract(edit self) {
  latest = @readings.last() else return expect_refused(@on_duty, "retract 2026-01-01", "not_latest")
  line = "retract {latest.date()}"
  if @is_over() { return expect_refused(@on_duty, line, "finished") }
  _ = @readings.pop()
  @next_day = latest.day
  @expect_announced(line, "retracted {latest.shown()}")
}

fn shown_depth(tenths: Int?) -> Text { tenths.map(known => "{millimetres(known)} mm") else "none" }

// Plays the revised season from its first day, and returns the reply to `end`.
fn Model.preview(edit self, rows: Map<Int, Int?>) -> Text {
  present = Map.of(@readings, reading => (reading.day, reading.tenths))
  if @earliest is some(first)
      and rows.any(
        (day, tenths) => tenths is not none and not present.has(day) and day < first - 180
      ) {
    return "error too_old"
  }

  var replay = Model { earliest: @earliest }, changes = List<Text>(), left_out = 0
  for day in Set.of(present.keys() + rows.keys()).keys().sorted() {
    before = present.get(day)
    after = if rows.has(day) { rows[day] } else { before }
    if replay.is_over() and after is not none {
      if before is not none {
        last = replay.readings[replay.readings.size - 1]
        return "  the peak would be confirmed on {last.date()}\nerror overrun"
      }

      left_out += 1
      continue
    }

    if after is some(tenths) { replay.readings.push(Point { tenths, day }) }
    if before != after {
      changes.push("{date_of(day)}: {shown_depth(before)} to {shown_depth(after)}")
    }
  }

  if changes.is_empty() { return "ok nothing would change" }
  @promises[@on_duty] = Promise {
    readings: @readings,
    earliest: @earliest,
    revised: replay.readings,
    changes,
  }

  listed = changes.map(change => "  {change}\n").join("")
  omitted = if left_out == 0 { "" } else { "  rows left out: {left_out}\n" }
  "{listed}{omitted}ok would revise {changes.size.with_noun("day")}; then {replay.progress()}"
}

// The sheet has those rows, counted from `origin`, and a low day on each other day of those that
// come next.
fn Model.paste(edit self, drawn: SheetRows, origin: Int, low_days: Int) {
  _ = @promises.swap_remove(@on_duty)
  if @is_over() { return expect_refused(@on_duty, "load", "finished") }
  var rows = Map<Int, Int?>()
  for day in reverse @next_day..@next_day + low_days { rows[day] = @tenths_after(:melt) }
  for (offset, weather) in drawn {
    rows[origin + offset] = weather.map(kind => @tenths_after(kind))
  }

  lines = rows.map((day, tenths) => "{date_of(day)},{tenths.map(millimetres) else ""}\n")
  expect send(@on_duty, "load").starts_with("ok send rows")
  reply = send(@on_duty, "{lines.join("")}end")
  expect reply.cut_text(": a later day").0.cut_text(": a new day").0 == @preview(rows)
  expect receive("di") == ""
}

fn Model.apply(edit self) {
  held = @promises.swap_remove(@on_duty)
  if @is_over() { return expect_refused(@on_duty, "apply", "finished") }
  promise = held else return expect_refused(@on_duty, "apply", "no_sheet")
  if promise.readings != @readings or promise.earliest != @earliest {
    return expect_refused(@on_duty, "apply", "stale")
  }

  @readings = promise.revised
  if @readings.last() is some(latest) { @next_day = latest.day + 1 }
  revised = "revised {promise.changes.size.with_noun("day")}; {@progress()}"
  expect send(@on_duty, "apply") == "ok {revised}"
  expect receive("di") == (promise.changes + [revised]).map(news => "news {news}").join("\n")
  @have_acted.push(@on_duty)
}

fn Model.take_step(edit self, step: Step) {
  match step {
    :guess(player, depth, day) => {
      @guess(player, Point { tenths: @high().tenths + depth, day: @high().day + day })
    }
    :move_deadline(hours) => @set_deadline(@hour + hours)
    :set_earliest(days_ahead) => @set_earliest(@next_day + days_ahead)
    :wait_an_hour => {
      move_clock(1h)
      @hour += 1
    }
    :add(weather) => @add(weather)
    :thaw(days) => for _ in 0..days { @add(:melt) }
    :miss_a_day => @next_day += 1
    :retract => @retract()
    :paste(rows, low_days, applies) => {
      @paste(rows, @next_day, low_days)
      if applies { @apply() }
    }
    :paste_old(rows, applies) => {
      @paste(rows, (@earliest else @next_day) - 177, 0)
      if applies { @apply() }
    }
    :apply => @apply()
    :hand_over(player) => {
      @on_duty = player?.name else "olga"
      appoint([@on_duty])
    }
    :stop(how) => {
      if how is :killed { kill() } else if how is :power_cut { power_loss() }
      restart()
      @promises.clear()
      expect send("di", "watch") == "ok watching for news"
    }
  }
}

fn Model.compare(self) {
  expect send("di", "status") == @status()
  expect send("di", "results") == @results()
  for player in Player.all {
    guess = @guesses.first_where(((holder, _)) => holder == player)?.1
    expect send(player.name, "mine")
      == (guess.map(held => "ok your guess is {held.shown()}") else "ok you haven't guessed")
  }
}

fn play(steps: [Step]) {
  with_server(() => {
    var model = Model {}
    expect send("di", "watch") == "ok watching for news"
    model.set_deadline(10)
    for step in steps {
      model.take_step(step)
      model.compare()
    }

    // Every season is played to its end, so that its ranking is compared.
    while not model.is_over() { model.add(:melt) }
    model.compare()
    listed = model.readings.map(reading => "  {reading.shown()}\n").join("")
    expect send("ann", "readings") == "{listed}ok {model.readings.size} readings"
  })
}

test "the server agrees with a plain model of a season" (steps: Steps) { play(steps) }

// Few generated seasons have a thaw that one row could complete.
test "the server agrees with the model on sheets that mend a broken thaw" (
  last_day: Weather?,
  other_row: (DayFromNext, Weather?),
  then: LowDays,
) {
  play([
    :add(:snow),
    :thaw(3),
    :add(:near_miss),
    :thaw(3),
    :add(:snow),
    :paste([(-5, :melt), (-1, last_day), other_row], then, true),
  ])
}

// The first sheet may be of any age, so the second can mend old days as well as add them.
test "the server agrees with the model on sheets from about 180 days before the earliest day" (
  first: SheetRows,
  second: SheetRows,
) {
  play([:add(:snow), :paste_old(first, true), :set_earliest(0), :paste_old(second, true)])
}

test "the order of tied guesses outlasts any kind of stop" {
  stop = Step.stop(each(Stop.all))
  play([
    :guess(:ann, 1, 1),
    :guess(:cy, 0, 0),
    stop,
    :guess(:bo, 0, 0),
    stop,
    :guess(:ann, 0, 0),
    :guess(:cy, 0, 0),
    stop,
  ])
}
