// Handles one connection. A reply is only sent once all that it reports is on disk.
import error
import net
import server/listener
import server/state_machine
import ./contest { Answer, Command, Engine }
import ./refusal { Refusal }
import ./replies
import ./requests { Request }

const max_line_size = 1024

pub const options: listener.Options = listener.Options {
  idle_timeout: 10m,  // People type their commands by hand.
  request_read_timeout: 2m,
  shutdown_timeout: 4s,
  files_per_connection: 0,
}

pub fn handle_connection(edit connection: listener.Connection) {
  loop {
    connection.mark_idle()  // A shutdown doesn't wait for a connection that is between requests.
    line = connection.read_line(max_line_size)
    reply = replies.to_answer(run(requests.parse(line))) catch e {
      match e {
        // The client may be speaking another protocol, so its later lines mustn't run as commands.
        Refusal(:unknown) => return connection.send(replies.to_refusal(:unknown))
        Refusal(refusal) => replies.to_refusal(refusal)
        error.Error(failure) => {
          Log.line("can't use the contest's data: {failure}")
          replies.to_refusal(if failure.had_no_effect() { :unavailable } else { :unsure })
        }
      }
    }

    connection.send(reply)
  }
}

fn run(request: Request) -> Answer {
  match request {
    :change(action) => state_machine.execute(Engine, Command { action, received_at: Clock.now() })
    :ask(query) => state_machine.look_up(Engine, query)
  }
}

// The listener calls this whenever a connection ends, unless handle_connection returned normally.
pub fn send_goodbye(socket: net.Conn, reason: listener.EndReason) {
  farewell = match reason {
    :full => "bye: the server is full, so try again later\n"
    :draining => "bye: the server is stopping\n"
    :idle => "bye: you were idle for too long\n"
    :too_long => "bye: that line was too long\n"
    :stopped(_) | :closed | :aborted => return
  }

  _ = Net.write(socket, farewell)
}
