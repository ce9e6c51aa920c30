// Starts the real main on a data folder that was put back with other modes.
import file_details
import server/scenarios { checkpoint, main_host, send_sigterm }
import ./main { restart, send, with_server }

with scenarios

const warning = "other accounts had access to the data folder"

fn stop_after_guess() {
  expect send("olga", "deadline 2040-01-01T00:00:00Z").starts_with("ok")
  expect send("ann", "guess 812.3 2027-03-28").starts_with("ok")
  send_sigterm()
}

fn set_mode(path: Path, mode: Int) {
  main_host().run_function(() => file_details.chmod(path, mode))
}

fn mode_of(path: Path) -> Int? {
  main_host().run_function(() => file_details.metadata(path, follow: true)?.mode)
}

// Returns how many lines the start logged about the folder's access.
fn restart_with_guess() -> Int {
  since = checkpoint()
  restart()
  expect send("ann", "mine") == "ok your guess is 812.3 mm on 2027-03-28"
  since.log_lines().count(line => line.contains(warning))
}

test "a restored folder is closed to other accounts, and that's logged once" {
  with_server(() => {
    stop_after_guess()
    set_mode("data", 0o755)
    for number in 0..2 { set_mode("data/state_machine.{number}", 0o644) }
    warnings = restart_with_guess()
    expect mode_of("data") == 0o700
    expect warnings == 1
    expect restart_with_guess() == 0
  })
}
