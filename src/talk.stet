// Handles one connection. A reply is only sent once all that it reports is on disk.
import error
import net
import server/listener
import server/state_machine
import ./contest { Command, Engine, Query }
import ./refusal { Refusal }
import ./replies
import ./requests { Request }
import ./roster { Member }

const max_line_size = 1024

pub const options: listener.Options = listener.Options {
  idle_timeout: 10m,  // People type their commands by hand.
  request_read_timeout: 2m,
  shutdown_timeout: 4s,
  files_per_connection: 0,
}

type Session { token: Text? = none, is_over: Bool = false }

pub fn handle_connection(edit connection: listener.Connection) {
  var session = Session {}
  connection.send(replies.greeting)
  while not session.is_over {
    connection.mark_idle()  // A shutdown doesn't wait for a connection that is between requests.
    line = connection.read_line(max_line_size)
    if line.trim().is_empty() { continue }
    reply = session.respond(connection.socket, requests.parse(line)) catch e {
      match e {
        Refusal(refusal) => session.refuse(refusal)
        error.Error(failure) => {
          Log.line("can't use the contest's data: {failure}")
          session.refuse(if failure.had_no_effect() { :unavailable } else { :unsure })
        }
      }
    }

    connection.send(reply)
  }
}

fn Session.respond(edit self, socket: net.Conn, request: Request) -> Text {
  match request {
    :login(token) => {
      @token = none
      member = roster.identify(socket, token)
      @token = token
      replies.welcome(member)
    }
    :help => replies.help
    :quit => {
      @is_over = true
      "ok goodbye\n"
    }
    :change(action) => {
      command = Command { sender: @member(socket), action, received_at: Clock.now() }
      replies.to_answer(state_machine.execute(Engine, command))
    }
    :ask(topic) => {
      query = Query { sender: @member(socket), topic, received_at: Clock.now() }
      replies.to_answer(state_machine.look_up(Engine, query))
    }
  }
}

fn Session.member(self, socket: net.Conn) -> Member fails Refusal {
  roster.identify(socket, @token else fail Refusal.signed_out)
}

// A member may make a typo and carry on. A stranger may be guessing tokens or speaking another
// protocol, so gets no second try.
fn Session.refuse(edit self, refusal: Refusal) -> Text {
  if @token is none or refusal is :bad_token { @is_over = true }
  replies.to_refusal(refusal)
}

// The listener calls this whenever a connection ends, unless handle_connection returned normally.
pub fn send_goodbye(socket: net.Conn, reason: listener.EndReason) {
  farewell = match reason {
    :full => "bye: the server is full, so try again later\n"
    :draining => "bye: the server is stopping\n"
    :idle => "bye: you were idle for too long\n"
    :too_long => "bye: that line was too long\n"
    :stopped(_) | :closed | :aborted => return
  }

  _ = Net.write(socket, farewell)
}
