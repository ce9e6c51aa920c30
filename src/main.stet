// snowpack --listen HOST:PORT --members FILE [--data FOLDER]
//
// Runs one season's contest to guess a snow pillow's peak. README.md lists the commands.
import cli
import net
import system
import server/config
import server/listener
import server/state_machine
import ./bell { Bell }
import ./contest { Contest, Engine }
import ./talk

data Options is cli.Cli {
  listen: net.Address,  // where clients connect
  members: cli.File,    // the club's list, with a name, a role and a token on each line
  data: cli.File?,      // the folder that holds the season (data by default)
}

fn main() {
  system.private_file_modes()  // so that this machine's other users can't read what it saves
  options = cli.read<Options>("snowpack")
  folder: Path = options.data?.path() else "data"
  members = options.members.path()
  tokens = config.tokens_from_file(members)
  config.reserve_port(options.listen.host, options.listen.port)
  with Engine = state_machine.new(),
      Bell = bell.new(),
      config.LiveTokens = config.LiveTokensState.new(tokens) {
    state_machine.run(
      Engine,
      folder,
      Contest.new,
      execute: (contest, command) => contest.execute(command),
      look_up: (contest, query) => contest.look_up(query),
      serve: () => serve(options.listen, members),
    )
  }
}

fn serve(address: net.Address, members: Path) {
  has_listened = listener.serve(
    address.host,
    address.port,
    talk.options,
    port => Console.line("listening on {address.line_with_port(port)}"),
    connection => talk.handle_connection(edit connection),
    talk.send_goodbye,
    background: () => config.reload_tokens(members, 5s),
  )
  if not has_listened { fail config.exit_error(1, "can't listen") }
}
