#!/usr/bin/env python3
"""Sends the largest sheets to the built server, with watchers, and kills it after each."""
import datetime
import os
import socket
import subprocess

PORT = int(os.environ["PORT"])
DAYS = 10_000
WATCHERS = 50


class Client:
    def __init__(self, name):
        self.lines = socket.create_connection(("127.0.0.1", PORT), timeout=60).makefile("rw")
        self.lines.readline()  # This is the greeting.
        self.ask(f"login token-that-is-for-{name}")

    def ask(self, *lines):
        self.lines.write("".join(f"{line}\n" for line in lines))
        self.lines.flush()
        reply = [self.lines.readline()]
        while reply[-1].startswith("  "):
            reply.append(self.lines.readline())
        return [line.rstrip("\n") for line in reply]

    def preview(self, lines):
        assert self.ask("load")[0].startswith("ok")
        return self.ask(*lines, "end")


def date_of(day):
    return datetime.date(1960, 1, 1) + datetime.timedelta(day)


def restart(server):
    if server:
        server.kill()
        server.wait()
    server = subprocess.Popen(
        [os.environ["PROGRAM"], "--listen", f"127.0.0.1:{PORT}", "--members", "members.txt"],
        stdout=subprocess.PIPE,
    )
    assert server.stdout.readline(), "the server didn't start"
    return server


def apply(rows, changes, summary):
    watchers = [Client(f"player-{i}") for i in range(WATCHERS)]
    for watcher in watchers:
        watcher.ask("watch")

    operator = Client("olga")
    days = f"{len(changes):,} days"
    shown = [f"  {change}" for change in changes] + [f"ok would revise {days}; then {summary}"]
    assert operator.preview(rows) == shown
    assert operator.ask("apply") == [f"ok revised {days}; {summary}"]
    news = "".join(f"news {line}\n" for line in changes + [f"revised {days}; {summary}"])
    for watcher in watchers:
        assert watcher.lines.read(len(news)) == news


def expect_readings(days, depth):
    listed = [f"  {depth} mm on {date_of(day)}" for day in days]
    assert Client("olga").ask("readings") == listed + ["ok 10,000 readings"]


with open("members.txt", "w") as members:
    members.write("olga 1 token-that-is-for-olga\n")
    members.writelines(f"player-{i} 0 token-that-is-for-player-{i}\n" for i in range(WATCHERS))

first, second = range(DAYS), range(DAYS, 2 * DAYS)
server = restart(None)
try:
    apply(
        [f"{date_of(day)},100" for day in first],
        [f"{date_of(day)}: none to 100.0 mm" for day in first],
        f"the high is 100.0 mm on {date_of(0)}, with 0 of 7 low days",
    )
    server = restart(server)
    expect_readings(first, "100.0")

    # This has as many lines as a sheet may, each as long as a line may be, and all make a change.
    rows = [f"{date_of(day)}," for day in first] + [f"{date_of(day)},99999.9" for day in second]
    rows = [row.ljust(1024) for row in reversed(rows)]
    assert Client("olga").preview(rows + [""])[0].startswith("error season_full:")
    assert Client("olga").ask(f"earliest {date_of(DAYS + 181)}")[0].startswith("ok")
    assert Client("olga").preview(rows)[0].startswith("error too_old:")  # Its last row is.
    assert Client("olga").ask(f"earliest {date_of(DAYS + 180)}")[0].startswith("ok")
    apply(
        rows,
        [f"{date_of(day)}: 100.0 mm to none" for day in first]
        + [f"{date_of(day)}: none to 99999.9 mm" for day in second],
        f"the high is 99999.9 mm on {date_of(DAYS)}, with 0 of 7 low days",
    )
    server = restart(server)
    expect_readings(second, "99999.9")
finally:
    server.terminate()
    server.wait()
