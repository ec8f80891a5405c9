#!/usr/bin/env python3
"""Simulates a provider's network, and compares $PROGRAM's tables with what really happened.

usage: network.py [SUBSCRIBERS DAYS [SEED]]

There's a router for each way of sending Gigawords, both with dated reports and without. All of them
lose power once a day, and then reuse their session ids. Reports of every kind are lost, late and
repeated, except where an undated router's log could then be read in two ways.
"""
import collections
import csv
import datetime
import os
import random
import subprocess
import sys
import time

SUBSCRIBERS, DAYS = map(int, sys.argv[1:3]) if sys.argv[1:] else (600, 4)
BEGIN = 1_799_290_800
DAY = 86_400
INTERVAL = 300
POWER_CUT = 1800
SLACK = 5
rng = random.Random(int(sys.argv[3]) if sys.argv[3:] else 1)

Router = collections.namedtuple("Router", "address is_dated gigawords")
ROUTERS = [
    Router(f"10.0.{int(is_dated)}.{number}", is_dated, gigawords)
    for is_dated in [False, True]
    for number, gigawords in enumerate(["always", "above zero", "never"], 1)
]
PER_ROUTER = SUBSCRIBERS // len(ROUTERS)


def draw_delays(rate):
    """Returns how late each copy of a report comes. It has none if it's lost."""
    if rng.random() < rate:
        return []
    delays = [rng.randrange(1, 1500) if rng.random() < rate else 0]
    if rng.random() < 2.5 * rate:
        delays.append(rng.randrange(1, DAY))
    return delays


def write_block(log, router, at, attributes, delays):
    for delay in delays:
        lines = {"NAS-IP-Address": router.address, **attributes, "Timestamp": at + delay}
        if router.is_dated:
            lines.update({"Event-Timestamp": at, "Acct-Delay-Time": delay})
        body = "".join(f"\t{name} = {value}\n" for name, value in lines.items())
        log.write(f"{time.asctime(time.gmtime(at + delay))}\n{body}\n")


def seems_after_restart(start, delay, restarts):
    return any(start < at <= start + delay + SLACK for at in restarts)


def start_delays(router, start, first_delays, restarts):
    """Returns how late each copy of a Start comes, given how late the other reports first came."""
    # Without its Start, a short session's reports could be late ones from the day before.
    if len(first_delays) < 12:
        return [0]
    delays = draw_delays(0.2)
    if router.is_dated:
        return delays
    # A Start that's as late as another report, or comes after a restart, looks like a reused id.
    return [
        delay for delay in delays
        if delay == 0 or not (
            any(abs(delay - other) <= SLACK for other in first_delays)
            or seems_after_restart(start, delay, restarts)
        )
    ]


def write_session(log, router, session_id, name, start, end, has_stop, restarts):
    """Returns the session's true row."""
    identity = {"User-Name": f'"{name}"', "Acct-Session-Id": f'"{session_id}"'}
    reports = [(at, "Interim-Update") for at in range(start + INTERVAL, end, INTERVAL)]
    if has_stop:
        reports.append((end, "Stop"))

    totals = {"Input": 0, "Output": 0}
    last_report, last_punctual, last_totals, first_delays = start, start, dict(totals), []
    for at, status in reports:
        attributes = {"Acct-Status-Type": status, **identity, "Acct-Session-Time": at - start}
        for direction in totals:
            totals[direction] += rng.randrange(1, 2 ** rng.choice([10, 25, 32]))
            gigawords, attributes[f"Acct-{direction}-Octets"] = divmod(totals[direction], 2**32)
            if router.gigawords == "always" or router.gigawords == "above zero" and gigawords > 0:
                attributes[f"Acct-{direction}-Gigawords"] = gigawords
            elif totals[direction] - last_totals[direction] >= 2**32:
                totals[direction] -= 2**32  # A lost report has hidden this wrap for good.

        # The first report is punctual, since it's what shows that a reused id is a new session.
        delays = draw_delays(0.02) if first_delays else [0]
        # Without their last update, a subscriber would seem to have left before the power cut.
        if not delays and not has_stop and at == reports[-1][0]:
            delays = [0]
        # A report looks new if it seems to begin after a restart, and after its session's others.
        if delays and not router.is_dated and start + min(delays) >= last_punctual - SLACK:
            if seems_after_restart(start, min(delays), restarts):
                delays = [0]
        write_block(log, router, at, attributes, delays)
        if delays:
            last_report, last_totals = at, dict(totals)
            first_delays.append(min(delays))
        if 0 in delays:
            last_punctual = at

    delays = start_delays(router, start, first_delays, restarts)
    write_block(log, router, start, {"Acct-Status-Type": "Start", **identity}, delays)
    status = "complete" if has_stop and last_report == end else "incomplete"
    return name, start, last_report, status, last_totals["Input"], last_totals["Output"]


def write_router(log, router, names):
    """Returns the router's true sessions, and the times of each power cut and its restart."""
    cuts = [BEGIN + day * DAY + rng.randrange(DAY // 4, DAY * 3 // 4) for day in range(DAYS + 1)]
    boots = [BEGIN] + [cut + POWER_CUT for cut in cuts[:-1]]  # The last cut only ends the log.
    restarts, first_restarts = [], []
    for boot in boots:
        delays = [rng.choice([0, rng.randrange(1, 1500)]), rng.randrange(1, DAY // 4)]
        write_block(log, router, boot, {"Acct-Status-Type": "Accounting-On"}, delays)
        restarts += [boot + delay for delay in delays]
        first_restarts.append(boot if router.is_dated else boot + min(delays))

    sessions = []
    for boot, cut in zip(boots, cuts):
        for number, name in enumerate(names):
            start, count = boot + rng.randrange(60), 0
            while start < cut:
                end = start + rng.randrange(60, DAY)
                has_stop = end < cut - 1000
                end = end if has_stop else cut
                session_id = f"{count}-{number}"
                sessions.append(
                    write_session(log, router, session_id, name, start, end, has_stop, restarts)
                )
                start, count = end + rng.randrange(30), count + 1
    return sessions, [(router.address, *times) for times in zip(cuts, first_restarts[1:])]


def table(command, *options):
    arguments = [os.environ["PROGRAM"], command, *options, *(router.address for router in ROUTERS)]
    output = subprocess.run(arguments, check=True, stdout=subprocess.PIPE, text=True).stdout
    return list(csv.DictReader(output.splitlines()))


def seconds(cell):
    return int(datetime.datetime.fromisoformat(cell).timestamp())


def check_usage(sessions):
    found = [
        (row["subscriber"], seconds(row["start"]), seconds(row["end"]), row["status"],
         int(row["upload_bytes"]), int(row["download_bytes"]))
        for row in table("sessions")
    ]
    assert sorted(found) == sorted(sessions), sorted(set(found) ^ set(sessions))[:10]

    for command in ["daily", "shares"]:
        unbilled = collections.Counter()
        for name, *_, upload, download in sessions:
            unbilled[name] += upload + download
        for row in table(command):
            unbilled[row["subscriber"]] -= int(row["total_bytes"])
        assert not any(unbilled.values()), command


def check_outages(cuts):
    outages = sorted(table("outages"), key=lambda row: row["router"])
    assert len(outages) == len(cuts), outages
    for row, (router, cut, restart) in zip(outages, cuts):
        assert row["router"] == router and row["status"] == "ended", row
        assert cut - INTERVAL <= seconds(row["start"]) <= cut, row
        assert 0 <= seconds(row["end"]) - (cut + POWER_CUT) < 60, row
        assert int(row["subscribers"]) == PER_ROUTER, row
        orphans = PER_ROUTER if restart <= seconds(row["end"]) else 0
        assert int(row["orphaned_by_restart"]) == orphans, row
    assert len(table("credits")) == len(cuts) * PER_ROUTER


def check_waits(sessions):
    """With --until-back, each credit has to run to the subscriber's next true session."""
    starts = collections.defaultdict(list)
    for name, start, *_ in sessions:
        starts[name].append(start)
    for row in table("credits", "--until-back"):
        since = max(seconds(row["outage_start"]), seconds(row["offline_from"]))
        back = min(start for start in starts[row["subscriber"]] if start > since)
        assert int(row["outage_seconds"]) == back - since, row


def check_bills(*options):
    """Bills every day but the first, with the first router always under maintenance."""
    start, end = BEGIN + DAY, BEGIN + DAYS * DAY
    first, last = (time.strftime("%F", time.gmtime(at)) for at in [start, end - DAY])
    used, offline, excused = (collections.Counter() for _ in range(3))
    for row in table("daily"):
        if first <= row["day"] <= last:
            used[row["subscriber"]] += int(row["total_bytes"])
    for row in table("credits", *options):
        since = max(seconds(row["outage_start"]), seconds(row["offline_from"]))
        inside = sum(start <= at < end for at in range(since, since + int(row["outage_seconds"])))
        offline[row["subscriber"]] += inside
        excused[row["subscriber"]] += inside if row["router"] == ROUTERS[0].address else 0

    with open("plans.csv", "w") as plans:
        plans.writelines(["subscriber;fee\n", *(f"{name};99,9\n" for name in used)])
    with open("works.csv", "w") as works:
        works.write("router,start,end\n")
        works.write(f"{ROUTERS[0].address},2000-01-01T00:00:00-03:00,2100-01-01T00:00:00-03:00\n")

    files = ["--plans", "plans.csv", "--maintenance", "works.csv"]
    bills = table("bill", "--from", first, "--to", last, *files, *options)
    assert [row["subscriber"] for row in bills] == sorted(used)
    for row in bills:
        name = row["subscriber"]
        due = 9990 * (end - start - offline[name] + excused[name]) // (end - start)
        columns = ["total_bytes", "outage_seconds", "maintenance_seconds", "credit", "due"]
        found = [int(row[column].replace(".", "")) for column in columns]
        assert found == [used[name], offline[name], excused[name], 9990 - due, due], row


all_sessions, all_cuts = [], []
for each in ROUTERS:
    with open(each.address, "w") as file:
        subscribers = [f"user{number}@{each.address}" for number in range(PER_ROUTER)]
        router_sessions, router_cuts = write_router(file, each, subscribers)
    all_sessions += router_sessions
    all_cuts += router_cuts
check_usage(all_sessions)
check_outages(all_cuts)
check_waits(all_sessions)
if DAYS > 1:
    check_bills()
    check_bills("--until-back")
