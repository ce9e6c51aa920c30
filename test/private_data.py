#!/usr/bin/env python3
"""The saved guesses aren't encrypted, so no other account may read them, whatever the umask."""
import os
import pathlib
import socket
import subprocess

PORT = int(os.environ["PORT"])
COMMAND = [os.environ["PROGRAM"], "--listen", f"127.0.0.1:{PORT}", "--members", "members.txt"]


def ask_as(name, request):
    with socket.create_connection(("127.0.0.1", PORT), timeout=60).makefile("rw") as client:
        client.write(f"login token-that-is-for-{name}\n{request}\n")
        client.flush()
        _greeting, _welcome, reply = [client.readline() for _ in range(3)]
        assert reply.startswith("ok"), reply
        return reply


def check_data_is_private():
    folder = pathlib.Path("data")
    saved = list(folder.rglob("*"))
    assert saved, "nothing was saved"
    for path in [folder, *saved]:
        assert path.stat().st_mode & 0o077 == 0, f"other accounts can use {path}"


with open("members.txt", "w") as members:
    members.write("olga 1 token-that-is-for-olga\nann 0 token-that-is-for-ann\n")

os.umask(0)
server = subprocess.Popen(COMMAND, stdout=subprocess.PIPE)
try:
    server.stdout.readline()
    ask_as("olga", "deadline 9999-01-01T00:00:00Z")
    ask_as("ann", "guess 812.3 2027-03-28")
    check_data_is_private()
finally:
    server.terminate()
    server.wait()

check_data_is_private()  # A shutdown saves a snapshot.

# A copy that's put back may have any modes. Nobody can reach the files through a private folder.
for path in pathlib.Path("data").iterdir():
    path.chmod(0o644)
for mode, warnings in [(0o755, 1), (0o700, 0), (0o710, 1), (0o701, 1)]:
    os.chmod("data", mode)
    server = subprocess.Popen(COMMAND, stdout=subprocess.PIPE, stderr=subprocess.PIPE, text=True)
    try:
        server.stdout.readline()
        assert os.stat("data").st_mode & 0o777 == 0o700, f"a folder of mode {mode:o} stayed open"
        assert ask_as("ann", "mine") == "ok your guess is 812.3 mm on 2027-03-28\n"
    finally:
        server.terminate()
        _, log = server.communicate()
    assert log.count("other accounts") == warnings, log
