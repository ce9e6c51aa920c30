// Plays the longest season that the built server allows, with a very large club, and kills the
// server just before the peak is confirmed.
import exec
import io
import net
import settings
import streams
import tasks
import time

const players = 10_000
const watchers = 200
const days = 10_000

type Client { socket: net.Conn, lines: streams.LineReader }

fn Client.log_in(port: net.Port, name: Str) -> Client {
  var client = Client {
    socket: net.connect("127.0.0.1", port),
    lines: streams.LineReader.new(1024),
  }

  _ = client.next_line()  // This is the greeting.
  _ = client.ask("login token-that-is-for-{name}")
  client
}

fn Client.next_line(edit self) -> Text {
  if not tasks.limit_waits(60s, () => @socket.next_line(edit @lines)) { panic("no reply") }
  @lines.line().utf8_lossy()
}

fn Client.ask(edit self, request: Str) -> List<Text> {
  @socket.add("{request}\n")
  @read_reply()
}

// Returns a reply's lines, without the last, which has to be "ok".
fn Client.read_reply(edit self) -> List<Text> {
  var lines = List<Text>()
  loop {
    line = @next_line()
    if line.starts_with("ok") { return lines }
    if not line.starts_with("  ") { panic("the server said {line}") }
    lines.push(line)
  }
}

fn start_server(port: net.Port) -> exec.Child {
  program = Env.get("PROGRAM") else panic("PROGRAM isn't set")
  command = exec.any_program(program, ["--listen", "127.0.0.1:{port}", "--members", "members.txt"])
  :started(server) = exec.start(command, exec.Start { output: :pipe, error: :inherit })
    else panic("the server didn't start")
  if Exec.stream(server, :output)?.next() is none { panic("the server didn't start") }
  server
}

fn date_of(day: Int) -> time.Date {
  time.Date.read("1990-01-01")?.plus_days(day) else panic("that's a date")
}

// The snow deepens by 1 mm a day, and is gone for the last seven.
fn add_command(day: Int) -> Text { "add {if day < days - 7 { day } else { 0 }} {date_of(day)}" }

fn play_until_last_day(port: net.Port) {
  var operator = Client.log_in(port, "olga")
  _ = operator.ask("deadline {Clock.now() + 1h}")
  _ = tasks.map_index(players, max_tasks: 200, i => {
    var player = Client.log_in(port, "player-{i}")
    _ = player.ask("guess {days - 8 + i} {date_of(days - 8)}")
  })

  // Sending these in batches saves most of the round trips.
  for batch in List.filled_by(days - 1, add_command).chunks(100) {
    operator.socket.add("{batch.join("\n")}\n")
    for _ in batch { _ = operator.read_reply() }
  }
}

fn play_last_day(port: net.Port) {
  var audience = List.filled_by(watchers, i => Client.log_in(port, "player-{i}"))
  for edit watcher in audience { _ = watcher.ask("watch") }
  var operator = Client.log_in(port, "olga")
  _ = operator.ask(add_command(days - 1))
  if operator.ask("readings").size != days { panic("readings were lost") }

  // The players guessed each whole number of millimetres from 9,992 to 19,991.
  middle_guess =
    "  the club's middle guess is 14991.5 mm on {date_of(days - 8)}, from 10,000 guesses"
  tasks.each(edit audience, (_, watcher) => {
    if not watcher.next_line().contains("the peak is confirmed") { panic("a watcher wasn't told") }
    if watcher.ask("status").last() != middle_guess { panic("the middle guess is wrong") }
    standings = watcher.ask("results")
    if standings.size != players { panic("guesses were lost") }
    for i, line in standings {
      if not line.starts_with("  {i + 1}. player-{i} ") { panic("the ranking is wrong") }
    }
  })
}

fn main() {
  port = settings.port("PORT") else panic("PORT isn't set")
  roster = List.filled_by(players, i => "player-{i} 0 token-that-is-for-player-{i}\n")
  io.save("members.txt", "olga 1 token-that-is-for-olga\n{roster.join("")}")

  first = start_server(port)
  play_until_last_day(port)
  _ = exec.stop(first, :kill, 10s)

  second = start_server(port)
  play_last_day(port)
  if exec.stop(second, :term, 10s) is not :exited(0) { panic("the server didn't stop cleanly") }
}
