#!/usr/bin/env python3
"""Crowds a small server with connections. Whatever they do, the other members can still play."""
import contextlib
import multiprocessing
import socket
import tempfile
import time

import rig

FILE_LIMIT = 256
SLOTS = 160  # This is how many connections the listener fits in that many files.
PLAYERS = ["ann", "bo"] + [f"player-{i}" for i in range(353)]

# With these, the server soon has to wait for a client that doesn't read.
SMALL_BUFFERS = [
    (socket.SOL_SOCKET, socket.SO_RCVBUF, 4096),
    (socket.IPPROTO_TCP, socket.TCP_MAXSEG, 536),
]

# The ways to hold on to a connection: what's sent at first, and then ten times a second.
HABITS = {
    "says nothing": ("", ""),
    "goes idle": ("help\n", ""),
    "watches": ("watch\n", ""),
    "sends blank lines": ("\n", "\n"),
    "asks for help": ("help\n", "help\n"),
    "never ends its line": ("h", "h"),
    "never reads its replies": ("help\n" * 1000, ""),
    "talks on after quitting": ("quit\n", "x"),
    "talks on after too long a line": ("x" * 2000, "x"),
}


@contextlib.contextmanager
def small_server(file_limit=FILE_LIMIT):
    """Runs a server in a folder of its own, and yields its port."""
    folder = tempfile.mkdtemp(dir=".")
    rig.list_members(PLAYERS, folder)
    with rig.Server(folder, port=0, file_limit=file_limit) as server:
        yield server.port


def connect(port):
    return rig.Client(port, SMALL_BUFFERS)


def log_in(port, name):
    return rig.log_in(port, name, SMALL_BUFFERS)


def gather_crowd(port, name, habit):
    """Opens all the connections that it can. With no name, they're a stranger's."""
    crowd = []
    while len(crowd) < FILE_LIMIT and (client := connect(port)).was_let_in:
        if name:
            client.ask(f"login {rig.token_of(name)}")
        client.socket.setblocking(False)
        client.send(HABITS[habit][0])
        crowd.append(client)
    return crowd


def seat_watchers(port, members, each):
    watchers = [log_in(port, f"player-{i}") for i in range(members) for _ in range(each)]
    for watcher in watchers:
        assert watcher.ask("watch").startswith("ok")
    return watchers


def expect_news(port, watchers):
    assert log_in(port, "olga").ask("add 410 2020-02-01").startswith("ok")
    for watcher in watchers:
        assert watcher.lines.readline().startswith("news added 410.0 mm"), "a watcher was cut off"


def no_crowd_keeps_a_member_out(name, habit, members):
    with small_server() as port:
        watchers = seat_watchers(port, members, 1)
        crowd = gather_crowd(port, name, habit)
        for _ in range(30):
            for client in crowd:
                client.send(HABITS[habit][1])
            time.sleep(0.1)

        expect_news(port, watchers)


def no_stranger_fills_a_busy_server(members, watchers_each, strangers):
    """These add up to the 704 connections that fit in 1,024 files."""
    with small_server(1024) as port:
        assert log_in(port, "olga").ask("deadline 2040-01-01T00:00:00Z").startswith("ok")
        watchers = seat_watchers(port, members, watchers_each)
        crowd = [connect(port) for _ in range(strangers)]
        for _ in range(6):
            for client in crowd:
                client.send("\n")
            time.sleep(0.5)

        ann = log_in(port, "ann")
        assert ann.ask("guess 800 2027-03-01") == "ok your guess is 800.0 mm on 2027-03-01"
        expect_news(port, watchers)


def members_can_use_every_slot():
    """Sharing out the slots costs a large club none of them, and idle strangers still give way."""
    with small_server() as port:
        arrivals = [connect(port) for _ in range(SLOTS // 2)]
        for i, client in enumerate(arrivals):
            assert client.ask(f"login {rig.token_of(f'player-{i}')}").startswith("ok")

        members = arrivals + [log_in(port, f"player-{i}") for i in range(SLOTS // 2, SLOTS - 1)]
        strangers = gather_crowd(port, None, "goes idle")
        assert len(strangers) == 1, "the server isn't full"
        time.sleep(11)  # The listener only evicts a client that has been idle for 5 to 10 s.
        members.append(log_in(port, "olga"))
        for member in members:
            assert member.ask("mine").startswith("ok"), "a member was cut off"


def find_fault(check, *arguments):
    try:
        check(*arguments)
    except AssertionError as fault:
        return f"{check.__name__}{arguments}: {fault!r}"


if __name__ == "__main__":
    cases = [(members_can_use_every_slot,)]
    cases += [
        (no_crowd_keeps_a_member_out, who, habit, members)
        for who, members in [("bo", 1), (None, 1), (None, SLOTS * 3 // 4), (None, SLOTS - 2)]
        for habit in HABITS
    ]
    cases += [
        (no_stranger_fills_a_busy_server, *counts)
        for counts in [(353, 1, 351), (50, 10, 204), (65, 10, 54)]
    ]
    with multiprocessing.Pool(6) as pool:
        faults = [fault for fault in pool.starmap(find_fault, cases, chunksize=1) if fault]
    assert not faults, "\n".join(faults)
