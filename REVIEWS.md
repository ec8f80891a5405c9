# Reviews

Each review describes the program as it was then. Of their bugs, the second review's 4 and 6 are still open, and so are its 1 and 2 and the first review's 3 for reports that lack a delay or a believed Event-Timestamp. The two gaps about Stops of all zeros are closed.

## 2027-01-08, at 6b988c2

I read all the source, and ran the built program on:
- Hand-made logs of crashes, shutdowns, overlapping sessions, reused ids, wrong clocks and false ages.
- 45,000 drawn histories with lost, late and repeated reports and rounded ages, against their true bytes. The only wrong totals that I traced were bug 3 and README.md's limit on a reused id with a lost Start. None was too high, and nothing panicked.
- Links, pipes, a log named twice, CRLF, an empty or gzipped log, its own output, a full disk, odd options, odd plans and maintenance files, and periods from year 1 to 9999. All were read properly or reported.
- 1.2 million blocks of reconnections (3 s, or 17 s with `--window 1h`), and 40,000 Stops under one id (4 s).

Below, times are in January 2027 at -03:00, options are the defaults, fees are 99.90, and bills are for all of January. Blocks are from one router, and have Event-Timestamp, Acct-Delay-Time and Gigawords unless it says otherwise. Another router's session makes the logs cover the month where needed. **Every case exits with 0 and no warning.**

### Bugs

**1. Subscribers who are online get an outage for the rest of the month, if their new Start comes before their old Stop.** That's the usual order when a line blips and the old session has yet to time out. On a router that sends no updates, five subscribers each have:

    Jan 1 00:00:00  Start  id a
    Jan 2 00:00:00  Start  id b   (still open when the logs end, on Feb 2)
    Jan 2 00:00:01  Stop   id a, Acct-Session-Time 86401

- Right: no outage, and no credit. Nobody was ever without a session (rule 5), and NOTES.md says that someone with no Stop, restart or later session may still be online, and isn't counted. With the Stop one second earlier, the program agrees.
- Got: an `ongoing` outage of 2,678,399 seconds, and a credit of 96.68 each.
- Add an Accounting-Off on Jan 21 at 00:00, and an Accounting-On and new Starts at 00:10. Those 600 seconds (0.03) come out as 1,642,199 (61.26).
- With updates, it happens only before the new session's first one. With hourly updates, and logs that end 50 minutes after the blip, I got a false `ongoing` outage of 2,970 seconds.

**2. On a busy router, people who cancel on different days make an endless outage.** 1,440 subscribers each have a daily Stop, one minute after the previous subscriber's, and a new Start 70 seconds later. The logs run from Dec 30 to Feb 3. Five others Stop for good at noon, one a day from Jan 2 to Jan 6.

- Right: no outage. README.md says that five have to drop within `--window` and be offline at once. No more than three who dropped within 5 minutes of each other are ever offline together. Without those who cancel, the program finds none.
- Got: one `ongoing` outage from Jan 5 12:00, of 2,462,410 seconds and 1,445 subscribers. All 1,445 get a credit, and those who canceled get 82.18 to 85.40 each.
- It doesn't need even spacing. With 5,000 subscribers at random times of day, the same five turned thousands of brief outages into one of 27 days.

**3. A whole session's bytes are lost if it reuses the id of a very short one, and its age is rounded up.** ana has, all with id 1:

    Jan 1 00:00:00  Start
    Jan 1 00:00:03  Stop   Acct-Session-Time 3, 10 bytes
    Jan 1 00:00:03  Start
    Jan 1 01:00:03  Stop   Acct-Session-Time 3601, 9,000,000,000 bytes

- Right: two sessions, of 10 and 9,000,000,000 bytes, as the program gives when that age is 3600. Both Starts and Stops are there and on time. README.md joins two close Starts only if there's no Stop between them, and NOTES.md allows 5 seconds of disagreement on a start.
- Got: one session, of 3 seconds and 10 bytes. An update with the same rounding doesn't help.

### For the owner to decide
These follow from rules or limits in NOTES.md or README.md, but I saw each one change a bill or a credit. Those marked * aren't among README.md's limits, or do more harm than it says.

Credit that's lost:
1. \* **A router that dies and isn't back by the end of the logs has no outage.** Eight subscribers who fell silent on Jan 1 got 0.00. If five come back and no Accounting-On is logged, the other three have no row in `credits`, even with `--until-back`.
2. \* **One lost update can cost a subscriber a whole outage.** With updates every 30 minutes and a 10-hour crash, the one whose last update was lost got no row, and the other seven got 36,410 seconds each.
3. \* **A Stop of all zeros counts as coming back.** One that's sent for a stale session 7 hours into a 48-hour wait cut `--until-back` from 172,800 seconds to 25,200.
4. \* **A repeat can make the logs cover a period without extending an outage.** Five Stops on Jan 2, and then only a copy of one dated Feb 2, gave an `ongoing` outage of 0 seconds and no warning about coverage.

Credit that isn't owed:

5. \* **A missing day's log can make an outage.** Eight subscribers who reconnected during it got 43,206 seconds (1.62) each.
6. \* **A second `--maintenance` replaces the first,** though a second `--ignore-cause` adds to it. In README.md's bill, adding a file with no windows raised ana's credit from 1.46 to 2.16. `--plans` does the same.

Wrong bytes or days:

7. \* **An age that jumps in a reused id can erase usage,** and not just move it. A 9-day session of 5,000 bytes, a restart, and then one of 3,000 whose age jumped by 3 days came to 3,000 in all.
8. \* **Nameless usage goes to someone who only got its id later.** A nameless session of 7,000 bytes was billed to ana, who got that id 20 days and a restart afterward.
9. \* **A Stop that has bytes and an age of zero counts twice,** even a minute after an update. 5,000 and then 5,100 came to 10,100.
10. \* **Without a Timestamp, a router's clock is believed whatever the heading says.** A session that was logged in January 2027 was dated December 2035. One such block also stretches every `ongoing` outage to its date.
11. \* **A counter that's reset loses usage if it has Gigawords.** 5,000, then 10, then 4,000 came to 5,000.
12. **A reused id whose Start is lost is dropped if it began within 5 minutes of the last Stop.** A session of 5,000 bytes, and an update of 4,000 from one that began 30 seconds after it, came to 5,000.

## 2027-01-08, second review, at 0fad7a9

The code hasn't changed, so the findings above still stand. I ran the built program where that review hadn't looked:
- 32,000 drawn histories against their true bytes, with drifting ages, clocks that get corrected, slow Starts, Stops sent again with a new age, and Gigawords that come and go. Slow Starts and Gigawords were always right. The others gave bugs 1, 2 and 4. With unique ids, only a corrected clock gave a wrong total.
- Routers that update only some sessions or none, lines that flicker during a cut, refused logins, and runs with just README.md's "day to spare".
- A log split at every byte, missing its beginning, or cut and then followed by a whole copy. Each gave the right table or a warning.
- Names that resemble formulas, headings and comments, which were all safe, and a backlog of late reports (bug 6).

Nothing panicked. The conventions are those above, and again **every case exits with 0 and no warning.** All my logs were made up.

### Bugs

**1. A Stop that's sent again with a new age is billed twice, and erases the session before it.** ana has, all with id 1:

    Jan 1  00:00:00  Start
    Jan 11 00:00:00  Stop   Acct-Session-Time 864000, 1,000 bytes
    Jan 11 00:00:02  Start
    Jan 11 01:00:02  Stop   Acct-Session-Time 3600, 9,000,000,000 bytes
    Jan 11 01:00:02  Stop   Acct-Session-Time 3610, the same bytes, logged 10 seconds later with Acct-Delay-Time 10

- Right: 9,000,001,000 bytes, as the program gives without the last block. A repeat never adds usage (SPEC.md), and NOTES.md says that a Stop with an earlier one's bytes "is that Stop again, whatever its age".
- Got: 18,000,000,000. The first session now ends on Jan 1 at 01:00:10, with 9,000,000,000 bytes.
- With the two sessions' counts swapped, it bills 2,000 bytes for 9,000,001,000.

**2. A small clock error loses a whole session, if its id is soon reused.** Unlike the first review's bug 3, no session is short. Here the second one's age gains 8 seconds in a week. ana has, all with id 1:

    Jan 1  00:00:00  Start
    Jan 11 00:00:00  Stop   Acct-Session-Time 864000, 9,000,000,000 bytes
    Jan 11 00:00:02  Start
    Jan 18 00:00:02  Stop   Acct-Session-Time 604808, 1,000 bytes

- Right: two sessions, of 9,000,000,000 and 1,000 bytes, as the program gives for an age of 604807. Each has its own Start and Stop, on time.
- Got: one session of 1,000 bytes, from Jan 1 to Jan 8. Updates every 5 minutes don't cure it: with 20 seconds of drift, a third of the bytes were lost.

A clock that's 2 minutes fast until a quick reboot does the same. These are the true times, as in each Timestamp:

    Jan 1  00:00:00  Start   Event-Timestamp 00:02:00
    Jan 11 00:00:00  Update  Event-Timestamp 00:02:00, Acct-Session-Time 864000, 9,000,000,000 bytes
    Jan 11 00:01:20  Accounting-On
    Jan 11 00:01:30  Start
    Jan 11 01:01:30  Stop    Acct-Session-Time 3600, 1,000 bytes

- Right: the same two counts, as the program gives if the clock is right, or even 301 seconds fast.
- Got: one session of 1,000 bytes, lasting an hour on Jan 1.

**3. One update from someone else, days later, turns a 10-minute shutdown into a 20-day outage.** Eight subscribers whose sessions get no updates have:

    Jan 1  00:00:00  Start  id a
    Jan 21 00:00:00  Accounting-Off
    Jan 21 00:10:00  Accounting-On, and Start  id b

A ninth, zed, has a Start on Jan 26 at 00:00, and an update at 00:05.

- Right: 600 seconds, and 0.03 each, as the program gives without zed. The Accounting-Off dates the drop, and all eight were online until then (rule 5). NOTES.md's "router's usual" interval is here one update, of a session that hadn't begun.
- Got: an outage from Jan 1, of 1,728,600 seconds, and 64.48 each.
- If the eight began on different days, the outage vanishes instead. A 10-hour shutdown went from 1.35 each to 0.00.

**4. One report from a clock that's behind counts twice, even with an id that's never reused.** With no Acct-Delay-Time, ana has:

    Jan 21 00:00:00  Start
    Jan 21 01:00:00  Update  Acct-Session-Time 3600, 5,000 bytes, Event-Timestamp Jan 20 22:00:00
    Jan 21 02:00:00  Stop    Acct-Session-Time 7200, 9,000 bytes

- Right: one session of 9,000 bytes (rule 4). README.md says only that such a report "moves its whole session back".
- Got: two sessions, and 14,000 bytes.
- It happens with Acct-Delay-Time too, if the session is shorter than the error. With its Start and an update dated 137 seconds fast, and a true Stop at age 88, the update's bytes counted twice.

**5. A Stop with no age swallows the next session, if it's the logs' first report for its id.** ana has, all with id 1:

    Jan 1 00:00:00  Stop   no Acct-Session-Time, 1,000 bytes
    Jan 1 00:00:02  Start
    Jan 2 00:00:02  Stop   9,000,000,000 bytes, with an age or without

- Right: two sessions, as the program gives if the logs also have the first one's Start, or if she reconnects after 6 seconds. NOTES.md and README.md put a report with no age with those before it, and not those after.
- Got: one session, of 0 seconds and 1,000 bytes.

**6. One day's backlog makes a month take minutes.** 600 subscribers each have a session on Dec 31, and then one with the same id for all of January, with updates every 5 minutes (5.4 million blocks). Those of Jan 11 all reach the log at midnight on Jan 12, with Acct-Delay-Time still 0.

- Right: seconds. `daily` takes 8 s without the backlog, and a smaller run with unique ids was hardly slowed by it.
- Got: the same table, in 284 s. With no dates and updates every minute, it takes 15 s for each subscriber.

### For the owner to decide
These follow from rules in NOTES.md or README.md, but I saw each one change a bill or a credit. README.md's limits leave out or understate all of them.

Credit that's lost:
1. **Ten seconds online during a cut forfeits the rest of it,** even with `--until-back`. In a 48-hour cut of eight, that subscriber got 0.14, and the others 6.45. When four flickered an hour apart, the outage `ended` after 4 hours, though all eight were offline for 44 more.
2. **A neighbor's bad line can cost someone a whole outage.** A router sent an update 2 seconds after each Start, and then one every 30 minutes. Someone who connected 20 minutes before a 10-hour crash got 1.36, but 0.00 once a neighbor had 30 brief sessions, 20 days later.
3. **"A day to spare" misses an outage that began before that day.** A cut from Dec 30 to Jan 4 earned 0.00 with logs from Dec 31, and 9.67 with them all. README.md warns of this only for `--until-back`.

Credit that isn't owed:

4. **Refused logins make an outage, if they're logged as Stops of all zeros.** Five blocked accounts that retried every 2 minutes, and were never online, each got the whole 99.90.
5. **Without updates, a crash is dated from the router's last Start or Stop, however old.** Eight who connected on Jan 1, and again with an Accounting-On on Jan 21, got 64.46 each. README.md doesn't tell routers to send updates.
6. **Routers that share a NAS-IP-Address restart each other,** though their NAS-Identifiers differ. With no updates, one's reboot gave the other's eight subscribers 67.68 each.

Wrong bytes:

7. **Without updates, bytes fall between two months' bills.** A session of 40 GB from Jan 1 to Feb 10 was billed nothing in January and 9 GB in February, each with a day to spare.
8. **A Stop with no age and no counters is final,** though one with zeros for them isn't. One in mid-session cut 9,000,000,000 bytes to 1,000. README.md says that it takes "a Stop that counts time or bytes".
9. **Any Acct-Delay-Time is believed, even if the Event-Timestamp and Timestamp agree against it.** An update of 5,000 bytes with a false delay of 10 days became its own session, so 9,000 came to 14,000.
