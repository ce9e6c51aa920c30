"""Starts the built server and talks to it, for the other scripts. This isn't a test by itself."""
import contextlib
import os
import resource
import socket
import subprocess
import sys
import tempfile


def token_of(name):
    return f"token-that-is-for-{name}"


def list_members(players, folder="."):
    """Writes a members' file with those players, and olga as the operator."""
    with open(f"{folder}/members.txt", "w") as members:
        members.write(f"olga 1 {token_of('olga')}\n")
        members.writelines(f"{name} 0 {token_of(name)}\n" for name in players)


class Server:
    """Runs for the length of a `with` block, and then `log` has all that it logged."""

    def __init__(self, folder=".", port=os.environ["PORT"], file_limit=None):
        """With port 0 it picks a free one, so that several servers can run at once."""

        def limit_files():
            if file_limit:
                resource.setrlimit(resource.RLIMIT_NOFILE, (file_limit, file_limit))

        self.log_file = tempfile.TemporaryFile("w+")
        self.process = subprocess.Popen(
            [os.environ["PROGRAM"], "--listen", f"127.0.0.1:{port}", "--members", "members.txt"],
            cwd=folder,
            stdout=subprocess.PIPE,
            stderr=self.log_file,
            text=True,
            preexec_fn=limit_files,
        )
        first_line = self.process.stdout.readline()
        if not first_line:
            self.stop()
            raise AssertionError("the server didn't start")
        self.port = int(first_line.rsplit(":", 1)[1])

    def __enter__(self):
        return self

    def __exit__(self, *_):
        self.stop()

    def kill(self):
        self.process.kill()

    def stop(self):
        self.process.terminate()
        self.process.wait()
        self.log_file.seek(0)
        self.log = self.log_file.read()
        sys.stderr.write(self.log)


class Client:
    def __init__(self, port, socket_options=()):
        self.socket = socket.socket()
        self.socket.settimeout(60)
        for option in socket_options:
            self.socket.setsockopt(*option)
        self.socket.connect(("127.0.0.1", port))
        self.lines = self.socket.makefile()
        self.greeting = self.lines.readline()
        self.was_let_in = self.greeting.startswith("Guess the peak")

    def send(self, text):
        with contextlib.suppress(OSError):  # The server may have hung up.
            self.socket.sendall(text.encode())

    def ask(self, *lines):
        """Sends those lines, and returns one whole reply, without its last line break."""
        self.send("".join(f"{line}\n" for line in lines))
        reply = [self.lines.readline()]
        while reply[-1].startswith("  "):
            reply.append(self.lines.readline())
        return "".join(reply).removesuffix("\n")


def log_in(port, name, socket_options=()):
    client = Client(port, socket_options)
    assert client.was_let_in, f"{name} was turned away"
    assert client.ask(f"login {token_of(name)}").startswith("ok"), f"{name} couldn't sign in"
    return client
