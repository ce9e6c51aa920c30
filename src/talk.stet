// Handles one connection. A reply is only sent once all that it reports is on disk.
import error
import net
import tasks
import server/listener
import server/state_machine
import ./bell { Bell }
import ./contest { Action, Answer, Command, Engine, Query, Topic }
import ./pillow { Preview }
import ./refusal { Refusal }
import ./replies
import ./requests { Request }
import ./room { Room, SeatId }
import ./roster { Member }
import ./sheet { Sheet }

const max_line_size = 1024

// A connection that has lost its seat is in a newcomer's way until it closes, and its client may
// have stopped reading. So this is all the time that it gets to take its goodbye.
const unseated_goodbye_timeout = 250ms

pub const options: listener.Options = listener.Options {
  idle_timeout: 10m,  // People type their commands by hand.
  shutdown_timeout: 4s,
  files_per_connection: 0,
  // A client that talks on after its session has ended keeps a connection for four times this long.
  close_wait: 250ms,
  // This lasts until sign-in, so that idle strangers give way when the server is full.
  evict_when_full: :any_idle,
}

type Session {
  seat: SeatId,
  token: Text? = none,
  watch: Watch? = none,
  sheet: SheetStage = :idle,
  is_over: Bool = false,
}

type SheetStage =
  | idle
  | gathering(Sheet)    // the lines so far, between `load` and `end`
  | previewed(Preview)  // what `apply` would apply

// How much news a watcher has been sent, and how often the bell had rung when that was fetched.
type Watch { seen: Size, rings: Int }

pub fn handle_connection(edit connection: listener.Connection) {
  ticket = room.enter()
  seat = ticket.seat

  // Losing the seat ends any wait, even one for a client that has stopped reading.
  tasks.cancel_when(
    () => converse(edit connection, seat),
    () => room.wait_until_unseated(seat),
  ) catch reason {
    if Room.is_seated(seat) { fail reason }
    tasks.limit_waits(unseated_goodbye_timeout, () => {
      connection.send(replies.to_goodbye("a newer connection took this one's place"))
      connection.flush()
    })
  }
}

fn converse(edit connection: listener.Connection, seat: SeatId) {
  var session = Session { seat }
  connection.send(replies.greeting)
  while not session.is_over {
    if next_line(edit connection, session) is some(line)
        and session.reply_to(connection.socket, line) is some(reply) {
      connection.send(reply)
    }

    if session.may_have_news() { connection.send(session.news_or_goodbye(connection.socket)) }
  }
}

// Waits for as long as this client may be idle. It returns none if there may be news to send.
fn next_line(edit connection: listener.Connection, session: Session) -> List<u8>? {
  if session.token is not none { connection.evict_when_full = :never }
  if session.watch is not none { connection.idle_timeout = forever }  // Readings are a day apart.
  connection.mark_idle()  // A shutdown doesn't wait for a connection that is between requests.
  connection.read_line_or(max_line_size, bell.rung, () => session.may_have_news())
}

// A line of a sheet gets no reply, and nor does a blank one.
fn Session.reply_to(edit self, socket: net.Conn, line: [u8]) -> Text? {
  if edit @sheet is :gathering(sheet) and not requests.is_end(line) {
    sheet.add(requests.parse_sheet_line(line))
    return none
  }

  if line.trim().is_empty() { return none }
  @respond(socket, requests.parse(line)) catch refusal { @refuse(refusal) }
}

// Whether a request takes away the connection's sheet or preview, even if it's then refused. A line
// that isn't a command does, since it may have been meant to begin another sheet.
table takes_sheet(request: Request) -> Bool {
  :load or :end or :apply or :login(_) or :unknown  => true
  :watch or :help or :quit or :change(_) or :ask(_) => false
}

fn Session.respond(edit self, socket: net.Conn, request: Request) -> Text fails Refusal {
  held = if takes_sheet(request) { replace(edit @sheet, :idle) } else { SheetStage.idle }
  match request {
    :login(token) => {
      @token = none
      member = roster.identify(socket, token)
      @token = token
      Room.seat_member(@seat, member.name)
      replies.welcome(member)
    }
    :watch => @fetch_news(socket) + "ok watching for news\n"
    :help => replies.help
    :quit => {
      @is_over = true
      "ok goodbye\n"
    }
    :load => {
      answer = ask(@member(socket), :may_load)
      @sheet = :gathering(Sheet.new())
      replies.to_answer(answer)
    }
    :end => {
      :gathering(sheet) = take held else fail Refusal.unknown
      answer = ask(@member(socket), :preview(sheet))
      if answer is :previewed(_, some(preview)) { @sheet = :previewed(preview) }
      replies.to_answer(answer)
    }
    :apply => {
      preview = if take held is :previewed(shown) { some(shown) } else { none }
      replies.to_answer(change(@member(socket), :apply_sheet(preview)))
    }
    :change(action) => replies.to_answer(change(@member(socket), action))
    :ask(topic) => replies.to_answer(ask(@member(socket), topic))
    :unknown => fail Refusal.unknown
  }
}

// Every request that's refused ends here. A member may make a typo and carry on. A stranger may be
// guessing tokens or speaking another protocol, so gets no second try.
fn Session.refuse(edit self, refusal: Refusal) -> Text {
  if @token is none or refusal is :bad_token { @is_over = true }
  replies.to_refusal(refusal)
}

fn Session.may_have_news(self) -> Bool {
  not @is_over and @watch is some(watch) and watch.rings != Bell.rings()
}

fn Session.news_or_goodbye(edit self, socket: net.Conn) -> Text {
  @fetch_news(socket) catch refusal {
    // A watcher who stayed connected would take the silence to mean that there's no news.
    @is_over = true
    replies.to_goodbye(refusal.explanation)
  }
}

fn Session.fetch_news(edit self, socket: net.Conn) -> Text {
  rings = Bell.rings()  // This comes first, so that a ring during the wait isn't missed.
  answer = ask(@member(socket), :news(@watch?.seen))
  :news(_, total) = answer else panic("a query for news is answered with news")
  @watch = Watch { seen: total, rings }
  replies.to_answer(answer)
}

fn Session.member(self, socket: net.Conn) -> Member fails Refusal {
  roster.identify(socket, @token else fail Refusal.signed_out)
}

fn change(sender: Member, action: Action) -> Answer fails Refusal {
  // Even a command that fails may have been saved.
  _ring = if sender.role is :operator { some(bell.ring_afterward()) } else { none }
  command = Command { sender, action, received_at: Clock.now() }
  state_machine.execute(Engine, command) catch error.Error(failure) { fail report(failure) }
}

fn ask(sender: Member, topic: Topic) -> Answer fails Refusal {
  query = Query { sender, topic, received_at: Clock.now() }
  outcome = state_machine.look_up(Engine, query) catch failure { fail report(failure) }
  match take outcome {
    :answered(answer) => answer
    :refused(refusal) => fail refusal
  }
}

// Logs a failure of the disk or of memory, and returns what to tell the client.
fn report(failure: error.Error) -> Refusal {
  Log.line("can't use the contest's data: {failure}")
  if failure.had_no_effect() { :unavailable } else { :unsure }
}

// The listener calls this whenever a connection ends, unless handle_connection returned normally.
pub fn send_goodbye(socket: net.Conn, reason: listener.EndReason) {
  explanation = match reason {
    :full => "the server is full, so try again later"
    :draining => "the server is stopping"
    :idle => "you were idle for too long"
    :too_long => "that line was too long"
    :stopped(_) | :closed | :aborted => return
  }

  _ = Net.write(socket, replies.to_goodbye(explanation))
}
