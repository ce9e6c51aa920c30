#!/usr/bin/env python3
"""A client sends a guess with no line break, and closes its side, which a simulated one can't."""
import socket

import rig

rig.list_members(["ann"])
with rig.Server() as server:
    assert rig.log_in(server.port, "olga").ask("deadline 9999-01-01T00:00:00Z").startswith("ok")
    ann = rig.log_in(server.port, "ann")
    ann.send("guess 800 2027-03-01")
    ann.socket.shutdown(socket.SHUT_WR)
    assert ann.lines.read() == "", "an unfinished line got a reply"
    assert rig.log_in(server.port, "ann").ask("mine") == "ok you haven't guessed"
