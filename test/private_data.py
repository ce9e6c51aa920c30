#!/usr/bin/env python3
"""The saved guesses aren't encrypted, so no other account may read them, whatever the umask."""
import os
import pathlib
import socket
import subprocess

PORT = int(os.environ["PORT"])


def ask_as(name, request):
    with socket.create_connection(("127.0.0.1", PORT), timeout=60).makefile("rw") as client:
        client.write(f"login token-that-is-for-{name}\n{request}\n")
        client.flush()
        _greeting, _welcome, reply = [client.readline() for _ in range(3)]
        assert reply.startswith("ok"), reply


def check_data_is_private():
    folder = pathlib.Path("data")
    saved = list(folder.rglob("*"))
    assert saved, "nothing was saved"
    for path in [folder, *saved]:
        assert path.stat().st_mode & 0o077 == 0, f"other accounts can use {path}"


with open("members.txt", "w") as members:
    members.write("olga 1 token-that-is-for-olga\nann 0 token-that-is-for-ann\n")

os.umask(0)
server = subprocess.Popen(
    [os.environ["PROGRAM"], "--listen", f"127.0.0.1:{PORT}", "--members", "members.txt"],
    stdout=subprocess.PIPE,
)
try:
    server.stdout.readline()
    ask_as("olga", "deadline 9999-01-01T00:00:00Z")
    ask_as("ann", "guess 812.3 2027-03-28")
    check_data_is_private()
finally:
    server.terminate()
    server.wait()

check_data_is_private()  # A shutdown saves a snapshot.
