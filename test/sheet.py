#!/usr/bin/env python3
"""Sends the largest sheets to the built server, with watchers, and kills it after each."""
import datetime

import rig

DAYS = 10_000
WATCHERS = [f"player-{i}" for i in range(50)]


def date_of(day):
    return datetime.date(1960, 1, 1) + datetime.timedelta(day)


def preview(operator, lines):
    assert operator.ask("load").startswith("ok")
    return operator.ask(*lines, "end")


def apply(port, rows, changes, summary):
    watchers = [rig.log_in(port, name) for name in WATCHERS]
    for watcher in watchers:
        watcher.ask("watch")

    operator = rig.log_in(port, "olga")
    days = f"{len(changes):,} days"
    listed = "".join(f"  {change}\n" for change in changes)
    assert preview(operator, rows) == f"{listed}ok would revise {days}; then {summary}"
    assert operator.ask("apply") == f"ok revised {days}; {summary}"
    news = "".join(f"news {line}\n" for line in changes + [f"revised {days}; {summary}"])
    for watcher in watchers:
        assert watcher.lines.read(len(news)) == news


def expect_readings(port, days, depth):
    listed = "".join(f"  {depth} mm on {date_of(day)}\n" for day in days)
    assert rig.log_in(port, "olga").ask("readings") == f"{listed}ok 10,000 readings"


rig.list_members(WATCHERS)
first, second = range(DAYS), range(DAYS, 2 * DAYS)
with rig.Server() as server:
    apply(
        server.port,
        [f"{date_of(day)},100" for day in first],
        [f"{date_of(day)}: none to 100.0 mm" for day in first],
        f"the high is 100.0 mm on {date_of(0)}, with 0 of 7 low days",
    )
    server.kill()

with rig.Server() as server:
    expect_readings(server.port, first, "100.0")

    # This has as many lines as a sheet may, each as long as a line may be, and all make a change.
    rows = [f"{date_of(day)}," for day in first] + [f"{date_of(day)},99999.9" for day in second]
    rows = [row.ljust(1024) for row in reversed(rows)]
    olga = rig.log_in(server.port, "olga")
    assert preview(olga, rows + [""]).startswith("error season_full:")
    assert olga.ask(f"earliest {date_of(DAYS + 181)}").startswith("ok")
    assert preview(olga, rows).startswith("error too_old:")  # Its last row is.
    assert olga.ask(f"earliest {date_of(DAYS + 180)}").startswith("ok")
    apply(
        server.port,
        rows,
        [f"{date_of(day)}: 100.0 mm to none" for day in first]
        + [f"{date_of(day)}: none to 99999.9 mm" for day in second],
        f"the high is 99999.9 mm on {date_of(DAYS)}, with 0 of 7 low days",
    )
    server.kill()

with rig.Server() as server:
    expect_readings(server.port, second, "99999.9")
