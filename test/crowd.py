#!/usr/bin/env python3
"""Crowds a small server with connections. A member can still get in, and a watcher stays on."""
import contextlib
import multiprocessing
import os
import resource
import socket
import subprocess
import tempfile
import time

FILE_LIMIT = 256
MEMBERS = {"olga": 1, "ann": 0, "bo": 0}


@contextlib.contextmanager
def small_server():
    """Runs a server in a folder of its own, and yields its port."""
    folder = tempfile.mkdtemp(dir=".")
    with open(f"{folder}/members.txt", "w") as members:
        for name, role in MEMBERS.items():
            members.write(f"{name} {role} token-that-is-for-{name}\n")

    server = subprocess.Popen(
        [os.environ["PROGRAM"], "--listen", "127.0.0.1:0", "--members", "members.txt"],
        cwd=folder,
        stdout=subprocess.PIPE,
        preexec_fn=lambda: resource.setrlimit(resource.RLIMIT_NOFILE, (FILE_LIMIT, FILE_LIMIT)),
    )
    try:
        yield int(server.stdout.readline().rsplit(b":", 1)[1])
    finally:
        server.terminate()
        server.wait()


class Client:
    def __init__(self, port):
        self.socket = socket.create_connection(("127.0.0.1", port), timeout=60)
        self.lines = self.socket.makefile()
        self.was_let_in = self.lines.readline().startswith("Guess the peak")

    def send(self, text):
        with contextlib.suppress(OSError):  # The server may have hung up.
            self.socket.sendall(text.encode())

    def ask(self, request):
        self.send(request + "\n")
        return self.lines.readline()


def log_in(port, name):
    client = Client(port)
    assert client.was_let_in, f"{name} was turned away"
    assert client.ask(f"login token-that-is-for-{name}").startswith("ok")
    return client


def try_crowd(opening, habit):
    """Each of the crowd's connections sends `opening`, and then `habit` every second."""
    with small_server() as port:
        watcher = log_in(port, "ann")
        assert watcher.ask("watch").startswith("ok")

        crowd = []
        while len(crowd) < FILE_LIMIT and (client := Client(port)).was_let_in:
            client.ask(opening)
            crowd.append(client)

        for _ in range(11):  # The listener only evicts a client that has been idle for 5 to 10 s.
            for client in crowd:
                client.send(habit)
            time.sleep(1)

        assert log_in(port, "olga").ask("add 410 2020-02-01").startswith("ok")
        assert watcher.lines.readline().startswith("news added 410.0 mm")


def find_fault(crowd):
    try:
        try_crowd(*crowd)
    except AssertionError as fault:
        return f"{crowd}: {fault!r}"


if __name__ == "__main__":
    crowds = [("help", ""), ("help", "\n"), ("login token-that-is-for-bo\nwatch", "")]
    with multiprocessing.Pool(len(crowds)) as pool:
        faults = [fault for fault in pool.map(find_fault, crowds) if fault]
    assert not faults, "\n".join(faults)
