#!/usr/bin/env python3
"""Plays the example that README.md begins with, and expects the replies that it shows."""
import pathlib
import subprocess

import rig

readme = (pathlib.Path(__file__).parent.parent / "README.md").read_text()
example = readme.split("\n## ")[1]
setup, transcript = [
    "\n".join(line[4:] for line in block.splitlines())
    for block in example.split("\n\n")
    if block.startswith("    ")
]

# The rig starts the server, so only the lines that write the members' file are run.
for line in setup.splitlines():
    if line.startswith("echo"):
        subprocess.run(line, shell=True, check=True)

greeting, *exchanges = transcript.split("\n> ")
assert "ranked against the peak" in transcript, "the example doesn't reach its results"
with rig.Server() as server:
    client = rig.Client(server.port)
    assert client.greeting == f"{greeting}\n"
    for exchange in exchanges:
        request, shown = exchange.split("\n", 1)
        reply = client.ask(request)
        assert reply == shown, f"`{request}` got {reply!r}"
