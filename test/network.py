#!/usr/bin/env python3
"""Simulates a provider's network, and compares $PROGRAM's tables with what really happened.

usage: network.py [SUBSCRIBERS DAYS]

One router sends Gigawords and dates its reports. The other does neither, so its late reports can't
be told by their times. Both lose power once a day, and then reuse their session ids.
"""
import collections
import csv
import datetime
import os
import random
import subprocess
import sys
import time

SUBSCRIBERS, DAYS = map(int, sys.argv[1:]) if sys.argv[1:] else (200, 4)
BEGIN = 1_799_290_800
DAY = 86_400
INTERVAL = 300
POWER_CUT = 1800
MODERN, OLD = "10.0.0.1", "10.0.0.2"
rng = random.Random(1)


def write_block(log, router, at, attributes, is_reliable):
    delays = [0]
    if not is_reliable and rng.random() < 0.02:
        delays = [rng.randrange(1, 1500)]
    if not is_reliable and rng.random() < 0.05:
        delays.append(rng.randrange(1, DAY))
    for delay in delays:
        lines = {"NAS-IP-Address": router, **attributes, "Timestamp": at + delay}
        if router == MODERN:
            lines.update({"Event-Timestamp": at, "Acct-Delay-Time": delay})
        body = "".join(f"\t{name} = {value}\n" for name, value in lines.items())
        log.write(f"{time.asctime(time.gmtime(at + delay))}\n{body}\n")


def write_session(log, router, session_id, name, start, end, has_stop):
    """Returns the session's true row."""
    identity = {"User-Name": f'"{name}"', "Acct-Session-Id": f'"{session_id}"'}
    write_block(log, router, start, {"Acct-Status-Type": "Start", **identity}, True)
    reports = [(at, "Interim-Update") for at in range(start + INTERVAL, end, INTERVAL)]
    if has_stop:
        reports.append((end, "Stop"))
    totals = {"Input": 0, "Output": 0}
    for at, status in reports:
        attributes = {"Acct-Status-Type": status, **identity, "Acct-Session-Time": at - start}
        for direction in totals:
            totals[direction] += rng.randrange(1, 2 ** rng.choice([10, 25, 32]))
            attributes[f"Acct-{direction}-Octets"] = totals[direction] % 2**32
            if router == MODERN:
                attributes[f"Acct-{direction}-Gigawords"] = totals[direction] >> 32
        write_block(log, router, at, attributes, False)
    last_report = reports[-1][0] if reports else start
    status = "complete" if has_stop else "incomplete"
    return name, start, last_report, status, totals["Input"], totals["Output"]


def write_router(log, router, names):
    """Returns the router's true sessions and the times of its power cuts."""
    sessions, cuts, boot = [], [], BEGIN
    for day in range(DAYS + 1):
        cut = BEGIN + day * DAY + rng.randrange(DAY // 4, DAY * 3 // 4)
        write_block(log, router, boot, {"Acct-Status-Type": "Accounting-On"}, True)
        for number, name in enumerate(names):
            start, count = boot + rng.randrange(60), 0
            while start < cut:
                end = start + rng.randrange(60, DAY)
                has_stop = end < cut - 1000
                end = end if has_stop else cut
                session_id = f"{count}-{number}"
                sessions.append(write_session(log, router, session_id, name, start, end, has_stop))
                start, count = end + rng.randrange(30), count + 1
        cuts.append(cut)
        boot = cut + POWER_CUT
    return sessions, [(router, cut) for cut in cuts[:-1]]  # The last is only where the log ends.


def table(command):
    arguments = [os.environ["PROGRAM"], command, OLD, MODERN]
    output = subprocess.run(arguments, check=True, stdout=subprocess.PIPE, text=True).stdout
    return list(csv.DictReader(output.splitlines()))


def seconds(cell):
    return int(datetime.datetime.fromisoformat(cell).timestamp())


def check_usage(sessions):
    found = [
        (row["subscriber"], seconds(row["start"]), seconds(row["end"]), row["status"],
         int(row["upload_bytes"]), int(row["download_bytes"]))
        for row in table("sessions")
    ]
    assert sorted(found) == sorted(sessions), sorted(set(found) ^ set(sessions))[:10]

    for command in ["daily", "shares"]:
        unbilled = collections.Counter()
        for name, *_, upload, download in sessions:
            unbilled[name] += upload + download
        for row in table(command):
            unbilled[row["subscriber"]] -= int(row["total_bytes"])
        assert not any(unbilled.values()), command


def check_outages(cuts):
    outages = sorted(table("outages"), key=lambda row: row["router"])
    assert len(outages) == len(cuts), outages
    for row, (router, cut) in zip(outages, cuts):
        assert row["router"] == router and row["status"] == "ended", row
        assert cut - INTERVAL <= seconds(row["start"]) <= cut, row
        assert 0 <= seconds(row["end"]) - (cut + POWER_CUT) < 60, row
        assert int(row["subscribers"]) == int(row["orphaned_by_restart"]) == SUBSCRIBERS // 2, row
    assert len(table("credits")) == len(cuts) * (SUBSCRIBERS // 2)


all_sessions, all_cuts = [], []
for address in [MODERN, OLD]:
    with open(address, "w") as file:
        subscribers = [f"user{number}@{address}" for number in range(SUBSCRIBERS // 2)]
        router_sessions, router_cuts = write_router(file, address, subscribers)
    all_sessions += router_sessions
    all_cuts += router_cuts
check_usage(all_sessions)
check_outages(all_cuts)
