// The guesses are saved unencrypted, so the data folder has to be the server's alone. One that the
// server creates is, but one that's put back from a copy may have any mode and owner.
import file_details
import io
import unix
import server/config

const owner_bits = 0o700
const others_bits = 0o077  // These also limit whoever an access control list names.

// The files keep their modes, since nobody else can reach them through a private folder.
pub fn close_to_others(path: Path) {
  {
    // The state machine creates a missing folder, or refuses to.
    if io.stat(path)?.kind is not :folder { return }
    folder = io.Folder.open_to_edit(path)
    found = file_details.metadata_of(folder)
    if is_private(found) { return }
    file_details.set_metadata(folder, mode: found.mode & owner_bits, user: Process.user())

    // Some disks accept the change and ignore it.
    if not is_private(file_details.metadata_of(folder)) {
      fail config.exit_error(
        1,
        "can't keep other accounts out of the data folder {path}: its disk ignores modes or owners",
      )
    }
  } catch io.Error(failure) {
    fail config.exit_error(1, "can't keep other accounts out of the data folder: {failure}")
  }

  Log.line("other accounts had access to the data folder {path}, so that was taken away")
}

fn is_private(folder: unix.Metadata) -> Bool {
  folder.user == Process.user() and (folder.mode & others_bits) == 0
}
