#!/usr/bin/env python3
"""The saved guesses aren't encrypted, so no other account may read them, whatever the umask."""
import os
import pathlib

import rig


def check_data_is_private():
    folder = pathlib.Path("data")
    saved = list(folder.rglob("*"))
    assert saved, "nothing was saved"
    for path in [folder, *saved]:
        assert path.stat().st_mode & 0o077 == 0, f"other accounts can use {path}"


rig.list_members(["ann"])
os.umask(0)
with rig.Server() as server:
    assert rig.log_in(server.port, "olga").ask("deadline 9999-01-01T00:00:00Z").startswith("ok")
    assert rig.log_in(server.port, "ann").ask("guess 812.3 2027-03-28").startswith("ok")
    check_data_is_private()

check_data_is_private()  # A shutdown saves a snapshot.

# A copy that's put back may have any modes. Nobody can reach the files through a private folder.
for path in pathlib.Path("data").iterdir():
    path.chmod(0o644)
for mode, warnings in [(0o755, 1), (0o700, 0), (0o710, 1), (0o701, 1)]:
    os.chmod("data", mode)
    with rig.Server() as server:
        assert os.stat("data").st_mode & 0o777 == 0o700, f"a folder of mode {mode:o} stayed open"
        guess = rig.log_in(server.port, "ann").ask("mine")
        assert guess == "ok your guess is 812.3 mm on 2027-03-28"
    assert server.log.count("other accounts") == warnings, server.log
