// What the end-to-end tests share. Those run the real main on a simulated network, disk and clock,
// and each begins on 2027-03-01, just after 09:00 UTC.
import time
import server/scenarios { start, wait, write_bytes, write_file }
import ../main

with scenarios

const names = ["olga", "ann", "bo", "cy", "di"]
pub const members = """
  olga 1 token-that-is-for-olga
  ann 0 token-that-is-for-ann
  bo 0 token-that-is-for-bo
  cy 0 token-that-is-for-cy
  di 0 token-that-is-for-di

  """

// Starts the server, with each member signed in on a connection of that name.
pub fn with_server(scene: fn()) {
  settings = ["--listen", "127.0.0.1:8090", "--members", "members.txt"]
  scenarios.run(main.main, settings: settings, files: [("members.txt", members)], () => {
    log_everyone_in()
    scene()
  })
}

pub fn restart() {
  start([])
  for name in names { scenarios.close(name) }
  log_everyone_in()
}

fn log_everyone_in() {
  for name in names { log_in(name, name) }
}

pub fn log_in(connection: Str, name: Str) {
  connect(connection)
  expect send(connection, "login token-that-is-for-{name}").starts_with("ok signed in as {name} ")
}

pub fn connect(connection: Str) {
  expect receive(connection) == "Guess the peak snowpack! Begin with: login TOKEN"
}

// Sends a line on the named connection, which stays open, and returns what arrives.
pub fn send(connection: Str, line: Str) -> Text {
  write_bytes(connection, "{line}\n", 10s).bytes().utf8_lossy().trim_end()
}

pub fn receive(connection: Str) -> Text {
  write_bytes(connection, "", 1s).bytes().utf8_lossy().trim_end()
}

// This is also false if a fault ended the connection before the reply.
pub fn was_accepted(name: Str, line: Str) -> Bool { send(name, line).starts_with("ok") }

// Replaces the club's list, and waits until the server has read it.
pub fn list_members(list: Str) {
  write_file("members.txt", list)
  wait(10s)
}

// Makes these members operators beside Olga, and the rest players.
pub fn appoint(stand_ins: [Str]) {
  var list = Text(members)
  for name in stand_ins { list = list.replace("{name} 0", "{name} 1") }
  list_members(list)
}

// The entries close in just under 24 hours.
pub fn open_entries() {
  expect send("olga", "deadline 2027-03-02T09:00:00Z").starts_with("ok")
}

// Opens the entries until a time that no test reaches.
pub fn set_far_deadline() {
  expect send("olga", "deadline 2040-01-01T00:00:00Z").starts_with("ok")
}

// Adds a peak of 800 mm on 2027-02-10, and then that many low days.
pub fn add_peak_and_melt(days: Int) {
  expect send("olga", "add 800 2027-02-10").starts_with("ok")
  for day in 11..11 + days {
    expect send("olga", "add 680 2027-02-{day}").starts_with("ok")
  }
}

// Olga adds that depth for each day from `first` to `last`. This returns the last reply.
pub fn add_each_day(depth: Str, month: Str, first: Int, last: Int) -> Text {
  var reply = ""
  for day in first..=last {
    reply = send("olga", "add {depth} {month}-{day.zero_pad(2)}")
    expect reply.starts_with("ok added")
  }

  reply
}

pub fn load(connection: Str) {
  expect send(connection, "load") == "ok send rows like 2027-01-06,410.5 and then: end"
}

// Sends those lines as a sheet, and returns the reply to `end`.
pub fn preview(connection: Str, lines: Str) -> Text {
  load(connection)
  send(connection, "{lines}\nend")
}

// One row for each of `count` days.
pub fn rows_from(first: Str, count: Int, depth: Str) -> Text {
  day = time.Date.read(first) else panic("that's a date")
  List.filled_by(count, i => "{day.plus_days(i) else panic("that's a date")},{depth}").join("\n")
}
