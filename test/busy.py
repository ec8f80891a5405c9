#!/usr/bin/env python3
"""Runs $PROGRAM on a month of one busy router, where someone drops every minute.

Five subscribers cancel on different days, which makes no outage. A real cut of 20,000 does.
"""
import csv
import os
import subprocess

BEGIN = 1_798_772_400  # 1 January 2027, in São Paulo.
DAY = 86_400
CUT = 20 * DAY + 30


def session(name, start, end=None):
    reports = [("Start", start)] + ([("Stop", end)] if end else [])
    return "".join(
        f"Acct-Status-Type = {status}\nNAS-IP-Address = 10.0.0.1\nUser-Name = {name}\n"
        f"Acct-Session-Id = {name}-{start}\nAcct-Session-Time = {at - start}\n"
        f"Event-Timestamp = {BEGIN + at}\nAcct-Delay-Time = 0\nTimestamp = {BEGIN + at}\n\n"
        for status, at in reports
    )


def outages(log):
    command = [os.environ["PROGRAM"], "outages", "-"]
    output = subprocess.run(command, input="".join(log), check=True, capture_output=True, text=True)
    rows = csv.DictReader(output.stdout.splitlines())
    return [(row["start"], row["seconds"], row["subscribers"]) for row in rows]


log = [session(f"gone{day}", 0, day * DAY + DAY // 2) for day in range(1, 6)]
for minute in range(32 * 1440):
    start = 60 * minute
    log.append(session(f"user{minute % 1440}", start, start + DAY - 70 if start < 31 * DAY else None))
assert outages(log) == []

for number in range(20_000):
    log += [session(f"cut{number}", 0, CUT), session(f"cut{number}", CUT + 3600)]

# It also has the one who was offline as it began, and the five who dropped within its window.
found = outages(log)
assert found == [("2027-01-21T00:00:30-03:00", "3600", "20006")], found
