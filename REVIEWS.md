# Reviews

## 2027-01-08, at 6b988c2

I read all the source, and ran the built program on:
- Hand-made logs of crashes, shutdowns, overlapping sessions, reused ids, wrong clocks and false ages.
- 45,000 drawn histories with lost, late and repeated reports and rounded ages, against their true bytes. The only wrong totals that I traced were bug 3 and README.md's limit on a reused id with a lost Start. None was too high, and nothing panicked.
- Links, pipes, a log named twice, CRLF, an empty or gzipped log, its own output, a full disk, odd options, odd plans and maintenance files, and periods from year 1 to 9999. All were read properly or reported.
- 1.2 million blocks of reconnections (3 s, or 17 s with `--window 1h`), and 40,000 Stops under one id (4 s).

Below, times are in January 2027 at -03:00, options are the defaults, fees are 99.90, and bills are for all of January. Blocks are from one router, and have Event-Timestamp, Acct-Delay-Time and Gigawords unless it says otherwise. Another router's session makes the logs cover the month where needed. **Every case exits with 0 and no warning.**

### Bugs

**1. Subscribers who are online get an outage for the rest of the month, if their new Start comes before their old Stop.** That's the usual order when a line blips and the old session has yet to time out. On a router that sends no updates, five subscribers each have:

    Jan 1 00:00:00  Start  id a
    Jan 2 00:00:00  Start  id b   (still open when the logs end, on Feb 2)
    Jan 2 00:00:01  Stop   id a, Acct-Session-Time 86401

- Right: no outage, and no credit. Nobody was ever without a session (rule 5), and NOTES.md says that someone with no Stop, restart or later session may still be online, and isn't counted. With the Stop one second earlier, the program agrees.
- Got: an `ongoing` outage of 2,678,399 seconds, and a credit of 96.68 each.
- Add an Accounting-Off on Jan 21 at 00:00, and an Accounting-On and new Starts at 00:10. Those 600 seconds (0.03) come out as 1,642,199 (61.26).
- With updates, it happens only before the new session's first one. With hourly updates, and logs that end 50 minutes after the blip, I got a false `ongoing` outage of 2,970 seconds.

**2. On a busy router, people who cancel on different days make an endless outage.** 1,440 subscribers each have a daily Stop, one minute after the previous subscriber's, and a new Start 70 seconds later. The logs run from Dec 30 to Feb 3. Five others Stop for good at noon, one a day from Jan 2 to Jan 6.

- Right: no outage. README.md says that five have to drop within `--window` and be offline at once. No more than three who dropped within 5 minutes of each other are ever offline together. Without those who cancel, the program finds none.
- Got: one `ongoing` outage from Jan 5 12:00, of 2,462,410 seconds and 1,445 subscribers. All 1,445 get a credit, and those who canceled get 82.18 to 85.40 each.
- It doesn't need even spacing. With 5,000 subscribers at random times of day, the same five turned thousands of brief outages into one of 27 days.

**3. A whole session's bytes are lost if it reuses the id of a very short one, and its age is rounded up.** ana has, all with id 1:

    Jan 1 00:00:00  Start
    Jan 1 00:00:03  Stop   Acct-Session-Time 3, 10 bytes
    Jan 1 00:00:03  Start
    Jan 1 01:00:03  Stop   Acct-Session-Time 3601, 9,000,000,000 bytes

- Right: two sessions, of 10 and 9,000,000,000 bytes, as the program gives when that age is 3600. Both Starts and Stops are there and on time. README.md joins two close Starts only if there's no Stop between them, and NOTES.md allows 5 seconds of disagreement on a start.
- Got: one session, of 3 seconds and 10 bytes. An update with the same rounding doesn't help.

### For the owner to decide
These follow from rules or limits in NOTES.md or README.md, but I saw each one change a bill or a credit. Those marked * aren't among README.md's limits, or do more harm than it says.

Credit that's lost:
1. \* **A router that dies and isn't back by the end of the logs has no outage.** Eight subscribers who fell silent on Jan 1 got 0.00. If five come back and no Accounting-On is logged, the other three have no row in `credits`, even with `--until-back`.
2. \* **One lost update can cost a subscriber a whole outage.** With updates every 30 minutes and a 10-hour crash, the one whose last update was lost got no row, and the other seven got 36,410 seconds each.
3. \* **A Stop of all zeros counts as coming back.** One that's sent for a stale session 7 hours into a 48-hour wait cut `--until-back` from 172,800 seconds to 25,200.
4. \* **A repeat can make the logs cover a period without extending an outage.** Five Stops on Jan 2, and then only a copy of one dated Feb 2, gave an `ongoing` outage of 0 seconds and no warning about coverage.

Credit that isn't owed:

5. \* **A missing day's log can make an outage.** Eight subscribers who reconnected during it got 43,206 seconds (1.62) each.
6. \* **A second `--maintenance` replaces the first,** though a second `--ignore-cause` adds to it. In README.md's bill, adding a file with no windows raised ana's credit from 1.46 to 2.16. `--plans` does the same.

Wrong bytes or days:

7. \* **An age that jumps in a reused id can erase usage,** and not just move it. A 9-day session of 5,000 bytes, a restart, and then one of 3,000 whose age jumped by 3 days came to 3,000 in all.
8. \* **Nameless usage goes to someone who only got its id later.** A nameless session of 7,000 bytes was billed to ana, who got that id 20 days and a restart afterward.
9. \* **A Stop that has bytes and an age of zero counts twice,** even a minute after an update. 5,000 and then 5,100 came to 10,100.
10. \* **Without a Timestamp, a router's clock is believed whatever the heading says.** A session that was logged in January 2027 was dated December 2035. One such block also stretches every `ongoing` outage to its date.
11. \* **A counter that's reset loses usage if it has Gigawords.** 5,000, then 10, then 4,000 came to 5,000.
12. **A reused id whose Start is lost is dropped if it began within 5 minutes of the last Stop.** A session of 5,000 bytes, and an update of 4,000 from one that began 30 seconds after it, came to 5,000.
