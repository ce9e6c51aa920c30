#!/usr/bin/env python3
"""Fills a small server with idle strangers. A member can still get in, and a watcher stays on."""
import os
import resource
import socket
import subprocess
import time

PORT = int(os.environ["PORT"])
FILE_LIMIT = 256


def connect():
    return socket.create_connection(("127.0.0.1", PORT), timeout=60).makefile("rw")


def ask(client, request):
    client.write(request + "\n")
    client.flush()
    return client.readline()


def log_in(name):
    client = connect()
    assert client.readline().startswith("Guess the peak"), f"{name} was turned away"
    assert ask(client, f"login token-that-is-for-{name}").startswith("ok")
    return client


with open("members.txt", "w") as members:
    members.write("olga 1 token-that-is-for-olga\nann 0 token-that-is-for-ann\n")

server = subprocess.Popen(
    [os.environ["PROGRAM"], "--listen", f"127.0.0.1:{PORT}", "--members", "members.txt"],
    stdout=subprocess.PIPE,
    preexec_fn=lambda: resource.setrlimit(resource.RLIMIT_NOFILE, (FILE_LIMIT, FILE_LIMIT)),
)
try:
    server.stdout.readline()
    watcher = log_in("ann")
    assert ask(watcher, "watch").startswith("ok")

    strangers = []
    for _ in range(FILE_LIMIT):
        stranger = connect()
        if "the server is full" in stranger.readline():
            break
        ask(stranger, "help")
        strangers.append(stranger)

    time.sleep(11)  # The listener only evicts a client that has been idle for 5 to 10 s.
    assert ask(log_in("olga"), "add 410 2020-02-01").startswith("ok")
    assert watcher.readline().startswith("news added 410.0 mm")
finally:
    server.terminate()
    server.wait()
