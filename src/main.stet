// snowpack --listen HOST:PORT --members FILE [--data FOLDER]
//
// Runs one season's contest to guess a snow pillow's peak. README.md lists the commands.
import cli
import error
import net
import system
import server/config
import server/listener
import server/state_machine
import ./bell { Bell }
import ./contest { Answer, Command, Contest, Engine, Outcome, Query }
import ./guesses { Guess }
import ./private_folder
import ./refusal { Refusal }
import ./room { Room }
import ./roster
import ./talk

// A guess's stand-in is unsealed, so nothing may ask for it, or encode a guess, except to save it.
claim never uses Guess.stand_in except [run_engine]

// The contest's claims trust the sender and the time that they're given. So each command and query
// is sent in the name of the member whose token was just checked, with the clock's time.
claim before state_machine.execute<Contest, Command>(_, command) inside talk.Session.respond {
  last roster.identify returned member
    and command.sender == member
    and last Clock.now returned now
    and command.received_at == now
}

claim before state_machine.look_up<Contest, Command, Query>(_, query) inside talk.Session.respond,
    talk.Session.fetch_news {
  last roster.identify returned member
    and query.sender == member
    and last Clock.now returned now
    and query.received_at == now
}

claim never uses Engine except [talk.change, talk.ask, run_engine]

data Options is cli.Cli {
  listen: net.Address,  // where clients connect
  members: cli.File,    // the club's list, with a name, a role and a token on each line
  data: cli.File?,      // the folder that holds the season (data by default)
}

fn main() {
  system.private_file_modes()  // so that this machine's other users can't read what it saves
  options = cli.read<Options>("snowpack")
  folder: Path = options.data?.path() else "data"
  members = options.members.path()
  tokens = config.tokens_from_file(members)
  private_folder.close_to_others(folder)
  config.reserve_port(options.listen.host, options.listen.port)
  with Engine = state_machine.new(),
      Bell = bell.new(),
      Room = room.new(talk.options.effective_max_connections()),
      config.LiveTokens = config.LiveTokensState.new(tokens) {
    run_engine(
      folder,
      execute: (contest, command) => contest.execute(command),
      look_up: (contest, query) => contest.look_up(query),
      serve: () => serve(options.listen, members),
    )
  }
}

// The claim above lets off all that this does, apart from the functions that it's passed. So keep
// the contest's own code out of it.
fn run_engine(
  folder: Path,
  execute: pure fn(edit Contest, Command) -> Answer fails Refusal uses nothing,
  look_up: pure fn(Contest, Query) -> Outcome uses nothing,
  serve: concurrent fn() fails error.Error,
) {
  state_machine.run(Engine, folder, Contest.new, execute: execute, look_up: look_up, serve: serve)
}

fn serve(address: net.Address, members: Path) {
  has_listened = listener.serve(
    address.host,
    address.port,
    talk.options,
    port => Console.line("listening on {address.line_with_port(port)}"),
    connection => talk.handle_connection(edit connection),
    talk.send_goodbye,
    background: () => config.reload_tokens(members, 5s),
  )
  if not has_listened { fail config.exit_error(1, "can't listen") }
}
