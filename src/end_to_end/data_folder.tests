// Starts the real main on a data folder that was put back with another mode or owner.
import file_details
import io
import server/scenarios { checkpoint, main_host, send_sigterm, start }
import ./helpers { restart, send, set_far_deadline, with_server }

with scenarios

const warning = "other accounts had access to the data folder"

fn stop_after_guess() {
  set_far_deadline()
  expect send("ann", "guess 812.3 2027-03-28").starts_with("ok")
  send_sigterm()
}

fn set_mode(path: Path, mode: Int) {
  main_host().run_function(() => file_details.chmod(path, mode))
}

fn mode_of(path: Path) -> Int? {
  main_host().run_function(() => file_details.metadata(path, follow: true)?.mode)
}

// Returns how many lines the start logged about the folder's access.
fn restart_with_guess() -> Int {
  since = checkpoint()
  restart()
  expect send("ann", "mine") == "ok your guess is 812.3 mm on 2027-03-28"
  since.log_lines().count(line => line.contains(warning))
}

test "a restored folder is closed to other accounts, and that's logged once" {
  with_server(() => {
    stop_after_guess()
    set_mode("data", 0o755)
    for number in 0..2 { set_mode("data/state_machine.{number}", 0o644) }
    warnings = restart_with_guess()
    expect mode_of("data") == 0o700
    expect warnings == 1
    expect restart_with_guess() == 0
  })
}

const other_account = 1234

fn owner_of(path: Path) -> Int? {
  main_host().run_function(() => file_details.metadata(path, follow: true)?.user)
}

fn give_away(path: Path) {
  main_host().run_function(() => file_details.chown(path, other_account, none))
}

type OthersAccess = Int where 0 <= it <= 0o77

test "however the folder was left, the server's account has it to itself" (
  access: OthersAccess,
  is_given_away: Bool,
  is_linked: Bool,
) {
  with_server(() => {
    stop_after_guess()
    server_account = owner_of("data")
    set_mode("data", 0o700 | access)
    if is_given_away { give_away("data") }
    if is_linked {
      main_host().run_function(() => {
        io.rename("data", "restored")
        file_details.make_symlink("restored", at: "data")
      })
    }

    warnings = restart_with_guess()
    expect mode_of("data") == 0o700 and owner_of("data") == server_account
    expect warnings == if access != 0 or is_given_away { 1 } else { 0 }
    expect restart_with_guess() == 0
  })
}

test "the server doesn't start on a folder that it can't close, and says why" {
  with_server(() => {
    stop_after_guess()
    if each(false, true) {
      // The folder is someone else's, and the server isn't root.
      set_mode("data", 0o777)
      give_away("data")
      main_host().edit_disk(disk => { disk.mapped_user = 1000 })
    } else {
      // Such a disk accepts a new mode, and keeps the old one.
      main_host().edit_disk(disk => { disk.fixed_mode = 0o755 })
      main_host().run_function(() => {
        io.rename("data", "elsewhere")
        io.make_folders("data")
      })
    }

    since = checkpoint()
    start([])
    expect since.exit_codes() == [1]
    expect since.was_logged("can't keep other accounts out of the data folder")
    expect not since.was_logged(warning) and not since.output().contains("listening")
  })
}
